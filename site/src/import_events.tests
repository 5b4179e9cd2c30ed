// Imports and downloads, in a club with several events.
import json
import test_tabs { BrowserTab, css }
import ./helpers {
  board, event_names, juniors, open_club, open_import, saved_club, seniors, show, shown_event,
  sprint, three_events,
}

with test_tabs

const replace_box = "Replace the attempts that are there now"

fn paste_sheet(tab: BrowserTab, text: Str) {
  open_import(tab)
  tab.paste("Rows", text)
}

test "repeats are judged within an event" {
  set_time_limit(120s)
  tab = open_club(three_events())
  show(tab, "Sprint")
  sheet = "date,event,performer,score\n2020-01-01,juniors,Bo,200\n2020-01-01,Seniors,Bo,200"
  paste_sheet(tab, sheet)
  expect tab.texts(css(".reading, .losses"))
    == ["2 attempts found. 1 new, and 1 skipped as already in the logbook."]
  tab.click("Import")
  expect event_names(tab) == ["Juniors", "Seniors", "Sprint"] and shown_event(tab) == "Juniors"
  expect saved_club(tab).logbook.attempts_of(seniors).size == 3
  paste_sheet(tab, sheet)
  expect tab.texts(css(".reading"))
    == ["2 attempts found. 0 new, and 2 skipped as already in the logbook."]
  expect tab.is_disabled("Import")
  tab.type("Rows", sheet.replace("Seniors", ""))
  expect tab.texts(css(".reading"))
    == ["Line 3: the event has to be one line of 1 to 40 characters."]
}

test "without an event column, rows go to the shown event" {
  set_time_limit(120s)
  tab = open_club(three_events())
  show(tab, "Seniors")
  paste_sheet(tab, "2020-01-21,Eve,260")
  expect tab.texts(css(".reading"))
    == ["1 attempt found for Seniors. 1 new, and 0 skipped as already in the logbook."]
  tab.click("Import")
  expect shown_event(tab) == "Seniors" and board(tab) == "Ann 20, Eve 10"
}

test "replacing takes the shown event's attempts, or leaves just the events that are named" {
  set_time_limit(120s)
  tab = open_club(three_events())
  paste_sheet(tab, "2020-01-21,Eve,190")
  tab.click(replace_box)
  expect tab.texts(css(".losses")) == ["Juniors’ 3 attempts will go."]
  tab.click("Import")
  expect shown_event(tab) == "Juniors" and board(tab) == "Eve 10"
  (before, after) = (three_events().logbook, saved_club(tab).logbook)
  expect after.events == before.events and after.attempts_of(juniors).size == 1
  expect [seniors, sprint].all(event => after.attempts_of(event) == before.attempts_of(event))
  tab.click("Undo")
  expect saved_club(tab) == three_events()

  paste_sheet(tab, "date,event,performer,score\n2020-01-21,sprint,Eve,13")
  tab.click(replace_box)
  expect tab.texts(css(".losses")) == ["All 7 attempts, Juniors and Seniors will go."]
  tab.click("Import")
  expect event_names(tab) == ["Sprint"] and board(tab) == "Eve 10"
  expect tab.texts(css(".facts")) == ["1 attempt · in s · lowest wins"]
}

test "an import saves nothing if another tab has deleted its event" {
  set_time_limit(3m)
  tab = open_club(three_events())
  paste_sheet(tab, "2020-01-21,Eve,190")
  if each(false, true) { tab.click(replace_box) }
  var theirs = three_events()
  expect theirs.logbook.remove_event(juniors)
  is_heard = each(true, false)
  tab.store(:local, "club", json.encode(theirs), is_heard: is_heard)
  if not is_heard { tab.click("Import") }
  expect tab.texts(css(".reading"))
    == ["The event Juniors has been deleted in another tab, so this can’t be saved."]
  expect tab.is_disabled("Import") and saved_club(tab) == theirs
}

test "an import makes no event that the form didn't list" {
  set_time_limit(120s)
  tab = open_club(three_events())
  paste_sheet(tab, "date,event,performer,score\n2020-01-21,Sprint,Eve,13")
  renamed = json.encode(three_events()).replace("Sprint", "Dash")
  tab.store(:local, "club", renamed, is_heard: false)
  tab.click("Import")
  expect tab.is_visible(
    "The club has just changed, perhaps in another tab, so nothing was imported."
  )
  expect tab.stored(:local, "club") == renamed
}
