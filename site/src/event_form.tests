import json
import test_tabs { BrowserTab, css, open_tab, role, wait }
import ./helpers {
  add_event, board, choose, edit_events, event_names, open_club, rename_event, save_elsewhere,
  save_text_elsewhere, saved_club, show, shown_event,
}
import ./rules/club { Club, Entry }
import ./rules/examples { events_club, on_day, small_club, sprint, three_events }

with test_tabs

fn open_sprint() -> BrowserTab {
  tab = open_club(three_events())
  show(tab, "Sprint")
  tab
}

test "an event that's added is shown, and is one step of Undo" {
  set_time_limit(120s)
  tab = open_club(three_events())
  add_event(tab, " Masters\u{a0} 50 ", "m", "lowest")
  expect event_names(tab) == ["Juniors", "Masters 50", "Seniors", "Sprint"]
  expect shown_event(tab) == "Masters 50" and tab.is_visible("The sky is clear.")
  expect tab.texts(css(".facts")) == ["0 attempts · in m · lowest wins"]
  tab.click("Undo")
  expect saved_club(tab) == three_events() and tab.is_disabled("Undo")
  expect shown_event(tab) == "Juniors"
}

test "a name has 1 to 40 characters, and is no other event's" {
  set_time_limit(120s)
  tab = open_club(three_events())
  edit_events(tab, "Add an event…")
  bad_name = "An event’s name is one line of 1 to 40 characters."
  for (name, problem) in [
    (" \u{200b}", bad_name),
    ("Sen\u{ad}IORS", "Another event has that name."),
    ("å".repeat(41), bad_name),
  ] {
    tab.type("Name", name)
    tab.click("Add")
    expect tab.texts(css("dialog .alert")) == [problem] and saved_club(tab) == three_events()
  }

  tab.type("Name", "🎩".repeat(40))
  tab.click("Add")
  expect shown_event(tab) == "🎩".repeat(40)
}

test "a club takes a fiftieth event, and no more" {
  set_time_limit(120s)
  tab = open_club(events_club(List.filled_by(49, i => "Heat {i}"), []))
  add_event(tab, "Fiftieth", "s", "lowest")
  add_event(tab, "One more", "s", "lowest")
  expect tab.texts(css("dialog .alert")) == ["A club can have up to 50 events."]
  expect saved_club(tab).logbook.events.size == 50
}

test "an event can be respelled, but not renamed to match another" {
  set_time_limit(120s)
  tab = open_sprint()
  rename_event(tab, " SENIORS")
  expect tab.is_visible("Another event has that name.") and saved_club(tab) == three_events()
  tab.type("Name", "SPRINT")
  tab.click("Save")
  expect event_names(tab) == ["Juniors", "Seniors", "SPRINT"] and board(tab) == "Ann 15, Bo 15"
}

test "a new name, unit and direction are one step of Undo, and the event stays on show" {
  set_time_limit(120s)
  tab = open_club(three_events())
  edit_events(tab, "Rename or change this event…")
  tab.type("Name", "Youth")
  tab.type("Unit", "s")
  tab.type("The best score is", "lowest")
  tab.click("Save")
  expect shown_event(tab) == "Youth" and board(tab) == "Bo 30"
  expect tab.texts(css(".facts")) == ["3 attempts · in s · lowest wins"]
  tab.click("Undo")
  expect saved_club(tab) == three_events() and shown_event(tab) == "Juniors"
}

test "deleting an event asks about its attempts, and can be undone" {
  set_time_limit(120s)
  tab = open_sprint()
  for answer in ["Cancel", "Delete"] {
    expect saved_club(tab) == three_events()
    edit_events(tab, "Delete this event…")
    expect tab.is_visible("Delete Sprint?") and tab.is_visible("Its 2 attempts will go too.")
    tab.click(answer)
  }

  expect event_names(tab) == ["Juniors", "Seniors"] and shown_event(tab) == "Juniors"
  expect saved_club(tab).logbook.attempts.size == 5
  tab.click("Undo")
  expect saved_club(tab) == three_events() and shown_event(tab) == "Juniors"
  show(tab, "Sprint")
  expect board(tab) == "Ann 15, Bo 15"
}

test "the last event can't be deleted" {
  set_time_limit(120s)
  tab = open_club(small_club())
  tab.click("Edit events")
  expect event_names(tab) == ["Main"] and tab.is_disabled("Delete this event…")
}

fn without_events(ids: [Int]) -> Club {
  var club = three_events()
  for id in ids { expect club.logbook.remove_event(id) }
  club
}

test "deleting stops if another tab has added to the event, deleted it or left it the last" {
  set_time_limit(3m)
  tab = open_sprint()
  edit_events(tab, "Delete this event…")
  var fuller = three_events()
  expect fuller.logbook.add([Entry { event: sprint, performer: "Fay", date: on_day(5), score: 1 }])
  theirs = each(fuller, without_events([sprint]), without_events([0, 1]))
  save_elsewhere(tab, theirs, is_heard: each(true, false))
  tab.click("Delete")
  expect saved_club(tab) == theirs
  expect tab.is_visible(
    "The club has just changed, perhaps in another tab, so Sprint wasn’t deleted."
  )
}

type Form = add | correct | change | settings

fn fill_in(tab: BrowserTab, form: Form) {
  match form {
    :add => {
      tab.click("Add an attempt")
      tab.type("Performer", "Eve")
    }
    :correct => {
      tab.click(role(:tab, "Logbook"))
      tab.click("Correct Bo, 12.1 s, Jan 16, 2020")
    }
    :change => edit_events(tab, "Rename or change this event…")
    :settings => {
      choose(tab, "Club settings…")
      tab.type("Name", "Runners")
    }
  }

  if form is :add | :correct { tab.type("Score (s)", "7") } else { tab.type("Unit", "ms") }
}

const gone = "The event Sprint has been deleted in another tab, so this can’t be saved."

test "a form whose event another tab has deleted says so, and saves nothing" {
  set_time_limit(5m)
  tab = open_sprint()
  fill_in(tab, Form.all[each(0..Form.all.size)])
  save_elsewhere(tab, without_events([sprint]), is_heard: each(true, false))
  tab.click("Save")
  expect tab.texts(css("dialog .alert")) == [gone] and saved_club(tab) == without_events([sprint])
}

test "a form doesn't take a newer event for its own" {
  set_time_limit(3m)
  tab = open_club(small_club())
  add_event(tab, "Sprint", "s", "lowest")
  fill_in(tab, :add)
  wait(1s)
  other = open_tab("/")
  show(other, "Sprint")
  edit_events(other, "Delete this event…")
  other.click("Delete")
  add_event(other, "Relay", "s", "lowest")
  tab.click("Save")
  expect tab.texts(css("dialog .alert")) == [gone] and saved_club(tab).logbook.attempts.size == 5
}

test "nor does it take the Main of a club that has replaced its own" {
  set_time_limit(3m)
  tab = open_club(three_events())
  tab.click("Add an attempt")
  tab.type("Performer", "Eve")
  tab.type("Score (cm)", "7")
  other = open_tab("/")
  (item, button) = each(("Go back to the sample", "Replace"), ("Start a new club…", "Start"))
  choose(other, item)
  other.click(button)
  theirs = saved_club(other)
  tab.click("Save")
  expect tab.texts(css("dialog .alert")) == [gone.replace("Sprint", "Juniors")]
  expect saved_club(tab) == theirs and other.screen().contains("made-up") == (button == "Replace")
}

test "a form still saves to an event that another tab has renamed, and keeps that name" {
  set_time_limit(5m)
  form = Form.all[each(0..Form.all.size)]
  tab = open_sprint()
  fill_in(tab, form)
  renamed = json.encode(three_events()).replace("Sprint", "Dash")
  save_text_elsewhere(tab, renamed, is_heard: each(true, false))
  tab.click("Save")
  saved = saved_club(tab).logbook
  expect saved.event(sprint)?.name == "Dash" and shown_event(tab) == "Dash"
  if form is :add | :correct {
    expect saved.attempts_of(sprint).count(one => one.score == 7) == 1
  } else {
    expect saved.event(sprint)?.unit == "ms"
  }
}
