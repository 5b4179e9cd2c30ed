// Names in Hebrew and Arabic. A browser draws a run of such names from the right, with the commas
// and figures among them, unless each is in a <bdi> or between U+2068 and U+2069.
import json
import test_tabs { BrowserTab, css, role }
import ./helpers {
  add_attempt, choose, download, edit_events, open_club, open_import, open_rename, replace_box,
  save_elsewhere, save_text_elsewhere, saved_club,
}
import ./rules/attempt { Name, Score }
import ./rules/club { Club }
import ./rules/examples { events_club, january_club, scored }

with test_tabs

const avi = "אבי"
const dana = "דנה"
const moshe = "משה"

fn apart(name: Str) -> Text { "\u{2068}{name}\u{2069}" }

test "the rival and the near champion keep their places, and their names are saved as they are" {
  set_time_limit(120s)
  tab = open_club(january_club([(avi, 0, 200), (dana, 10, 210), (moshe, 20, 205)]))
  story = "Without {apart(dana)}, {apart(moshe)} would have reigned for 10 days instead of none."
  expect tab.texts(css(".teaser p, .near:first-child .story")) == [story, story]
  expect tab.texts(css(".verdict")) == [
    "The longest of all. Without {apart(dana)}, {apart(avi)} would have reigned for 20 days instead of 10.",
  ]
  file = download(tab)
  expect file.lines()[1..].map(line => Text(line.split(',').list()[1])) == [avi, dana, moshe]
}

const kick = "ركلة"
const sprint = "عدو"
const swim = "سباحة"
const unit = "سم"
const club_name = "نادي"

fn eastern_club() -> Club {
  rows: List<(Int, Name, Int, Score)> = [
    (0, avi, 0, 200),
    (0, dana, 10, 210),
    (0, moshe, 20, 205),
    (1, avi, 0, 12),
  ]
  Club { ..scored(events_club([kick, sprint], rows), unit, :highest), name: club_name }
}

// Wherever one of the club's names is on the page or in a tip, it's alone or it's set apart.
fn expect_names_apart(tab: BrowserTab) {
  (page, alone) = (tab.texts(css("body"))[0], tab.texts(css("bdi, option:checked")))
  for name in [avi, dana, moshe, kick, sprint, swim, unit, club_name] {
    expect page.count(name) == page.count(apart(name)) + alone.count(text => text == name)
    expect tab.count(css("[data-tip*='{name}']:not([data-tip*='{apart(name)}'])")) == 0
  }
}

fn tour(steps: fn(BrowserTab)) {
  tab = open_club(eastern_club())
  always(
    () => {
      expect_names_apart(tab)
      true
    },
    () => steps(tab),
  )
}

test "every name is set apart in the picture, the standings and the books" {
  set_time_limit(3m)
  tour(tab => {
    for book in ["Stairs", "Logbook", "Record board"] { tab.click(role(:tab, book)) }
    tab.click(role(:tab, "Stairs"))
    for name in [dana, moshe, avi] { tab.click("Sit out {name}") }
  })
}

test "every name is set apart as attempts and performers are changed" {
  set_time_limit(3m)
  tour(tab => {
    add_attempt(tab, moshe, "2020-01-25", "220")
    tab.click(role(:tab, "Logbook"))
    tab.click(css("tbody tr:first-child [data-tip=Delete]"))
    open_rename(tab, dana)
    tab.type("New name", avi)
    tab.click("Save")
    open_rename(tab, moshe)
    save_elsewhere(tab, january_club([("Bo", 0, 1)]))
    expect tab.has_text(css("dialog"), "is gone")
  })
}

test "every name is set apart as the club and its events are changed" {
  set_time_limit(3m)
  tour(tab => {
    for item in ["Club settings…", "Start a new club…", "Go back to the sample"] {
      choose(tab, item)
      tab.click("Cancel")
    }

    edit_events(tab, "Delete this event…")
    tab.click("Delete")
    tab.click("Put it back")
    edit_events(tab, "Delete this event…")
    save_text_elsewhere(tab, json.encode(saved_club(tab)).replace("12.000", "13.000"))
    tab.click("Delete")
    expect tab.has_text(css(".toasts"), "wasn’t deleted")
    tab.click("Add an attempt")
    var theirs = eastern_club()
    expect theirs.logbook.remove_event(1)
    save_elsewhere(tab, theirs)
    expect tab.has_text(css("dialog"), "has been deleted")
  })
}

test "every name is set apart in what an import says" {
  set_time_limit(3m)
  backup = "date,name,score,club name,score unit,best score is,closing date,event"
  row = "2020-01-01,Bo,1,{club_name},{unit},lowest,,{swim}"
  heats = List.filled_by(50, i => "\n2020-01-01,Bo,1,{i}").join("")
  tour(tab => {
    open_import(tab)
    tab.click(replace_box)
    for sheet in [
      "2020-01-01,Bo,1",
      "{avi},Bo,1",
      "2020-01-01,Bo,{avi}",
      "{backup}\n{row}",
      "{backup}\n{row.replace("lowest", avi)}",
      "{backup}\n{row}\n{row.replace("lowest", "highest")}",
      "date,name,score,event{heats}\n2020-01-01,Bo,1,{swim}",
    ] {
      tab.type("Rows", "")
      tab.paste("Rows", sheet)
    }
  })
}
