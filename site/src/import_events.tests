// Imports and downloads, in a club with several events.
import json
import test_tabs { BrowserTab, css, open_tab }
import ./helpers {
  add_event, board, choose, download, event_names, import_sheet, open_club, open_saved, paste_sheet,
  replace_box, save_elsewhere, save_text_elsewhere, saved_club, saved_text, set_closing, show,
  shown_event,
}
import ./rules/club { Club, Event }
import ./rules/examples {
  club_of, contents, events_club, january_club, juniors, on_day, saved_before_events, scored,
  seniors, small_club, sprint, three_events,
}
import ./rules/sample { sample }

with test_tabs

const meet = """
  date,event,performer,score
  2020-01-01,Juniors,Bo,200
  2020-01-01,Seniors,Ann,250
  2020-01-01,Sprint,Ann,12.5
  2020-01-06,Seniors,Cy,240
  2020-01-11,Juniors,Cy,210
  2020-01-21,Juniors,Di,205
  2020-01-16,Sprint,Bo,12.1
  """

fn start_a_club() -> BrowserTab {
  tab = open_club(small_club())
  choose(tab, "Start a new club…")
  tab.type("Unit", "cm")
  tab.click("Start")
  set_closing(tab, "2020-01-31")
  tab
}

test "a sheet's events take the place of a new club's Main, as they're set in the form" {
  set_time_limit(3m)
  tab = start_a_club()
  before = saved_club(tab)
  paste_sheet(tab, meet)
  expect tab.texts(css(".new-events .title"))
    == ["Juniors: 3 attempts", "Seniors: 2 attempts", "Sprint: 2 attempts"]
  expect tab.texts(css(".losses")) == ["Main will go."] and tab.value("Unit of Sprint") == "cm"
  tab.type("Unit of Sprint", " s ")
  tab.type("Best score in Sprint", "lowest")
  tab.click("Import")
  expect contents(saved_club(tab)) == contents(three_events())
  expect shown_event(tab) == "Juniors" and board(tab) == "Cy 20, Bo 10"
  tab.click("Undo")
  expect saved_club(tab) == before
}

test "with the event column ignored, Main takes every row" {
  set_time_limit(3m)
  tab = start_a_club()
  paste_sheet(tab, if each(false, true) { meet.replace("Juniors", "") } else { meet })
  tab.click("Ignore the event column")
  expect tab.count(css(".new-events, .losses")) == 0
  tab.click("Import")
  expect event_names(tab) == ["Main"] and board(tab) == "Ann 30"
  expect tab.texts(css(".facts")) == ["7 attempts · in cm"]
}

test "a new event starts from the shown one's settings, and the first row's event is then shown" {
  set_time_limit(120s)
  tab = open_club(three_events())
  show(tab, "Sprint")
  paste_sheet(tab, "date,event,name,score\n2020-01-21,Swim,Eve,40\n2020-01-21,Juniors,Eve,1")
  expect tab.texts(css(".new-events .title, .losses")) == ["Swim: 1 attempt"]
  tab.click("Import")
  expect shown_event(tab) == "Swim"
    and tab.texts(css(".facts")) == ["1 attempt · in s · lowest wins"]
}

test "each row goes to its own event, even when the headings change partway" {
  set_time_limit(120s)
  club = events_club(["Kick", "Sprint"], [(0, "Bo", 0, 200), (1, "Ann", 0, 12.5)])
  tab = open_club(scored(club, "s", :lowest, event: 1))
  sheet = """
    date,event,performer,score
    2020-01-21,Swim,Eve,40
    Score,Name,Event,Date
    11.9,Di,SPRINT,2020-01-25
    210,Cy,kick,2020-01-11
    """
  import_sheet(tab, sheet)
  expect shown_event(tab) == "Swim" and board(tab) == "Eve 10"
  show(tab, "Sprint")
  expect board(tab) == "Ann 24, Di 6"
  show(tab, "Kick")
  expect board(tab) == "Cy 20, Bo 10"
}

test "repeats are judged within an event" {
  set_time_limit(120s)
  tab = open_club(three_events())
  show(tab, "Sprint")
  sheet = "date,event,performer,score\n2020-01-01,juniors,Bo,200\n2020-01-01,Seniors,Bo,200"
  paste_sheet(tab, sheet)
  expect tab.texts(css(".reading, .losses"))
    == ["2 attempts found. 1 new, and 1 skipped as already in the logbook."]
  tab.click("Import")
  expect event_names(tab) == ["Juniors", "Seniors", "Sprint"] and shown_event(tab) == "Juniors"
  expect saved_club(tab).logbook.attempts_of(seniors).size == 3
  paste_sheet(tab, sheet)
  expect tab.texts(css(".reading"))
    == ["2 attempts found. 0 new, and 2 skipped as already in the logbook."]
  expect tab.is_disabled("Import")
  tab.type("Rows", sheet.replace("Seniors", ""))
  expect tab.texts(css(".reading"))
    == ["Line 3: the event has to be one line of 1 to 40 characters."]
}

test "without an event column, rows go to the shown event" {
  set_time_limit(120s)
  tab = open_club(three_events())
  show(tab, "Seniors")
  paste_sheet(tab, "2020-01-21,Eve,260")
  expect tab.texts(css(".reading"))
    == ["1 attempt found for Seniors. 1 new, and 0 skipped as already in the logbook."]
  tab.click("Import")
  expect shown_event(tab) == "Seniors" and board(tab) == "Ann 20, Eve 10"
}

test "replacing takes the shown event's attempts, or leaves just the events that are named" {
  set_time_limit(120s)
  tab = open_club(three_events())
  paste_sheet(tab, "2020-01-21,Eve,190")
  tab.click(replace_box)
  expect tab.texts(css(".losses")) == ["Juniors’ 3 attempts will go."]
  tab.click("Import")
  expect shown_event(tab) == "Juniors" and board(tab) == "Eve 10"
  (before, after) = (three_events().logbook, saved_club(tab).logbook)
  expect after.events == before.events and after.attempts_of(juniors).size == 1
  expect [seniors, sprint].all(event => after.attempts_of(event) == before.attempts_of(event))
  tab.click("Undo")
  expect saved_club(tab) == three_events()

  paste_sheet(tab, "date,event,performer,score\n2020-01-21,sprint,Eve,13")
  tab.click(replace_box)
  expect tab.texts(css(".losses")) == ["All 7 attempts, Juniors and Seniors will go."]
  tab.click("Import")
  expect event_names(tab) == ["Sprint"] and board(tab) == "Eve 10"
  expect tab.texts(css(".facts")) == ["1 attempt · in s · lowest wins"]
}

test "an import saves nothing if another tab has deleted its event" {
  set_time_limit(3m)
  tab = open_club(three_events())
  paste_sheet(tab, "2020-01-21,Eve,190")
  if each(false, true) { tab.click(replace_box) }
  var theirs = three_events()
  expect theirs.logbook.remove_event(juniors)
  is_heard = each(true, false)
  save_elsewhere(tab, theirs, is_heard: is_heard)
  if not is_heard { tab.click("Import") }
  expect tab.texts(css(".reading"))
    == ["The event Juniors has been deleted in another tab, so this can’t be saved."]
  expect tab.is_disabled("Import") and saved_club(tab) == theirs
}

test "an import makes no event that the form didn't list" {
  set_time_limit(120s)
  tab = open_club(three_events())
  paste_sheet(tab, "date,event,performer,score\n2020-01-21,Sprint,Eve,13")
  renamed = json.encode(three_events()).replace("Sprint", "Dash")
  save_text_elsewhere(tab, renamed, is_heard: false)
  tab.click("Import")
  expect tab.is_visible(
    "The club has just changed, perhaps in another tab, so nothing was imported."
  )
  expect saved_text(tab) == renamed
}

fn with_veterans() -> Club {
  var club = three_events()
  club.logbook.add_event(Event { id: 3, name: "Veterans", unit: "m", goal: :highest })
  club
}

test "a download has every event, and brings them all to a fresh browser" {
  set_time_limit(3m)
  home = open_club(three_events())
  add_event(home, "Veterans", "m", "highest")
  file = download(home)
  expect file.starts_with("\u{feff}")
  expect file.lines() == [
    "date,performer,score,club name,score unit,best score is,closing date,event",
    "2020-01-01,Bo,200,My club,cm,highest,2020-01-31,Juniors",
    "2020-01-01,Ann,250,My club,cm,highest,2020-01-31,Seniors",
    "2020-01-01,Ann,12.5,My club,s,lowest,2020-01-31,Sprint",
    "2020-01-06,Cy,240,My club,cm,highest,2020-01-31,Seniors",
    "2020-01-11,Cy,210,My club,cm,highest,2020-01-31,Juniors",
    "2020-01-21,Di,205,My club,cm,highest,2020-01-31,Juniors",
    "2020-01-16,Bo,12.1,My club,s,lowest,2020-01-31,Sprint",
    ",,,My club,m,highest,2020-01-31,Veterans",
  ]

  tab = open_tab("/", browser: "fresh")
  paste_sheet(tab, file.replace("12.1,My club,s,lowest", "12.1,My club,s,highest"))
  expect tab.texts(css(".reading"))
    == ["Line 8: the settings of Sprint differ from those in the rows above."]
  tab.type("Rows", "")
  tab.paste("Rows", file)
  expect tab.texts(css(".losses")) == ["All 277 attempts and Main will go."]
  expect tab.texts(css(".new-events li:last-child span"))
    == ["Veterans: 0 attempts", "in m · highest wins"]
  tab.click("Import")
  expect contents(saved_club(tab)) == contents(with_veterans())
  for (event, standings) in [
    ("Juniors", "Cy 20, Bo 10"), ("Seniors", "Ann 30"), ("Sprint", "Ann 15, Bo 15"),
  ] {
    show(tab, event)
    expect board(tab) == standings
  }

  tab.click("Undo")
  expect saved_club(tab) == sample and tab.is_disabled("Undo")
}

test "a club with no attempts has a backup too" {
  set_time_limit(120s)
  ours = events_club(["Kick", "Sprint"], [])
  home = open_club(ours)
  file = download(home)
  home.close()
  tab = open_club(three_events())
  paste_sheet(tab, file)
  tab.click(replace_box)
  tab.click("Import")
  expect contents(saved_club(tab)) == contents(ours)
}

test "a download that's added brings its new events, even empty ones, and changes no other" {
  set_time_limit(120s)
  home = open_club(Club { ..scored(with_veterans(), "in", :lowest), name: "Theirs" })
  file = download(home)
  home.close()
  tab = open_club(three_events())
  paste_sheet(tab, file)
  expect tab.texts(css(".new-events .title, .losses")) == ["Veterans: 0 attempts"]
  tab.click("Import")
  expect contents(saved_club(tab)) == contents(with_veterans())
}

test "a club and its download from before there were events both become Main" {
  set_time_limit(120s)
  old_tab = open_saved(saved_before_events, browser: "old")
  expect event_names(old_tab) == ["Main"]

  tab = open_club(three_events())
  paste_sheet(
    tab,
    "\u{feff}date,performer,score,club name,score unit,best score is,closing date\r\n"
      + "2020-01-01,Ann,12.5,Harriers,s,lowest,2020-01-31\r\n"
      + "2020-01-11,Bo,12.1,Harriers,s,lowest,2020-01-31\r\n",
  )
  tab.click(replace_box)
  expect tab.texts(css(".losses")) == ["All 7 attempts, Juniors, Seniors and Sprint will go."]
  tab.click("Import")
  expect board(tab) == "Bo 20, Ann 10"
    and contents(saved_club(tab)) == contents(saved_club(old_tab))
}

test "a no-break space after the event heading doesn't send a row to the shown event" {
  set_time_limit(120s)
  club = events_club(["Kick", "Sprint"], [(0, "Bo", 0, 200), (1, "Ann", 0, 12.5)])
  tab = open_club(scored(club, "s", :lowest, event: 1))
  paste_sheet(tab, "date,performer,score,event\u{a0}\n2020-01-25,Di,11.9,Sprint")
  tab.click("Import")
  expect shown_event(tab) == "Sprint" and board(tab) == "Ann 24, Di 6"
  expect saved_club(tab).logbook.attempts_of(0).size == 1
}

test "a no-break space hides neither the Performer column nor a second column of scores" {
  set_time_limit(120s)
  tab = open_club(january_club([]))
  paste_sheet(tab, "date,performer,score,score\u{a0}\n2020-01-25,Di,215,1")
  expect tab.texts(css(".reading")) == ["Line 1: more than one column is called “score”."]
  tab.type("Rows", "Date,Name,Performer\u{a0},Score\n2020-01-25,Spring meet,Di,215")
  tab.click("Import")
  expect board(tab) == "Di 6"
}

test "a download restores its club with no-break spaces in its headings" {
  set_time_limit(120s)
  home = open_club(three_events())
  file = download(home)
  home.close()
  (headings, rows) = file.cut('\n')
  tab = open_club(small_club())
  paste_sheet(tab, "{headings.replace(" ", "\u{a0}")}\n{rows else ""}")
  tab.click(replace_box)
  tab.click("Import")
  expect contents(saved_club(tab)) == contents(three_events())
}

test "an event column can be ignored, however its heading is written" {
  set_time_limit(120s)
  tab = open_club(january_club([]))
  heading = each("EVENT\u{a0}", "ev\u{ad}ent", "E\u{200b}vent")
  paste_sheet(tab, "date,performer,score,{heading}\n2020-01-25,Di,215,")
  expect tab.is_disabled("Import")
  tab.click("Ignore the event column")
  tab.click("Import")
  expect board(tab) == "Di 6"
}

// Each of 50 events has 60 attempts, by 60 champions.
fn largest_sheet() -> Text {
  rows = List.filled_by(3000, i => "{on_day(i / 50)},{heat(i % 50)},{"Å".repeat(50)} {i / 50},{i}")
  "date,event,performer,score\n{rows.join("\n")}"
}

fn heat(number: Int) -> Text { "{"Ø".repeat(37)} {number.zero_pad(2)}" }

test "fifty events with 3,000 attempts are imported, and are restored from their download" {
  set_time_limit(5m)
  home = open_club(club_of([]))
  paste_sheet(home, largest_sheet())
  home.type("Best score in {heat(49)}", "lowest")
  home.click("Import")
  show(home, heat(49))
  expect board(home) == "{"Å".repeat(50)} 0 99" and home.count(css(".attempt")) == 60
  (ours, file) = (saved_club(home), download(home))
  expect ours.logbook.events.size == 50 and ours.logbook.attempts.size == 3000

  tab = open_tab("/", browser: "fresh")
  paste_sheet(tab, file)
  tab.click("Import")
  expect contents(saved_club(tab)) == contents(ours)
}
