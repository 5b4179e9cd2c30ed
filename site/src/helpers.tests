// A small club whose figures can be worked out by hand, for the page tests.
import json
import test_tabs { BrowserTab, css, open_blank_tab, role, wait }
import time
import ./rules/attempt { Attempt, Goal, Name, Score }
import ./rules/club { Club, Entry, Event, Logbook, main_event }

// Days count from January 1, 2020, and the club closes on day 99, which is April 9.
//
//   Terrace 1: Ann 10 on day 0, Bo 20 on day 10
//   Terrace 2: Cy 15 on day 20, Di 20 on day 70, which ties with Bo
//   Terrace 3: Ann 12 on day 50
pub fn small_club() -> Club {
  club_of([("Di", 70, 20), ("Ann", 0, 10), ("Bo", 10, 20), ("Cy", 20, 15), ("Ann", 50, 12)])
}

pub fn club_of(rows: [(Name, Int, Int)]) -> Club {
  var logbook = Logbook(main_event(0, "cm", :highest))
  expect logbook.add(rows.map(((performer, day, score)) => Entry {
    event: 0,
    performer,
    date: on_day(day),
    score: Score.units(score * 1000),
  }))

  Club { name: "Small club", closing: on_day(99), logbook }
}

// This one closes on day 30, which is January 31.
pub fn january_club(rows: [(Name, Int, Int)]) -> Club {
  Club { ..club_of(rows), closing: on_day(30) }
}

// Cy has 20 days and Bo 10. Without Cy, Di would have 10.
pub fn three_kicks() -> Club {
  january_club([("Bo", 0, 200), ("Cy", 10, 210), ("Di", 20, 205)])
}

// The events' ids count from 0, and each is in cm with highest wins. A row is an event's id, a
// performer, a day and a score. The club closes on January 31.
pub fn events_club(names: [Text], rows: [(Int, Name, Int, Score)]) -> Club {
  var logbook = Logbook(Event { id: 0, name: names[0], unit: "cm", goal: :highest })
  for id in 1..names.size {
    logbook.add_event(Event { id, name: names[id], unit: "cm", goal: :highest })
  }

  expect logbook.add(rows.map(((event, performer, day, score)) => Entry {
    event,
    performer,
    date: on_day(day),
    score,
  }))

  Club { name: "My club", closing: on_day(30), logbook }
}

pub const juniors = 0
pub const seniors = 1
pub const sprint = 2

pub fn three_events() -> Club {
  var club = events_club(
    ["Juniors", "Seniors", "Sprint"],
    [
      (juniors, "Bo", 0, 200),
      (seniors, "Ann", 0, 250),
      (sprint, "Ann", 0, 12.5),
      (seniors, "Cy", 5, 240),
      (juniors, "Cy", 10, 210),
      (juniors, "Di", 20, 205),
      (sprint, "Bo", 15, 12.1),
    ],
  )
  club.logbook.change_event(Event { id: sprint, name: "Sprint", unit: "s", goal: :lowest })
  club
}

// Bo is in both events, and his last kick comes after the closing date.
pub fn kick_and_sprint() -> Club {
  var club = events_club(
    ["Kick", "Sprint"],
    [
      (0, "Bo", 0, 200),
      (0, "Cy", 10, 210),
      (0, "Di", 20, 205),
      (0, "Bo", 35, 220),
      (1, "Ann", 0, 12.5),
      (1, "Bo", 15, 12.1),
      (1, "Eve", 15, 12.1),
    ],
  )
  club.logbook.change_event(Event { id: 1, name: "Sprint", unit: "s", goal: :lowest })
  club
}

// Changes the unit and the direction of a club's first event.
pub fn scored(take club: Club, unit: Str, goal: Goal) -> Club {
  club.logbook.change_event(Event { ..club.logbook.events[0], unit, goal })
  club
}

// All that's in a club, except for its events' ids and their order, which nobody sees.
pub data Contents {
  name: Text,
  closing: time.Date?,
  events: List<Event>,
  attempts: List<(Text, Attempt)>,
}

pub fn contents(club: Club) -> Contents {
  Contents {
    name: club.name,
    closing: club.closing,
    events: club.logbook.events.map(event => Event { ..event, id: 0 }).sorted_by(one => one.name),
    attempts: club.logbook.attempts.map(
      one => (
        club.logbook.event(one.event)?.name else panic("no such event"),
        Attempt { ..one, event: 0 },
      )
    ),
  }
}

pub fn on_day(day: Int) -> time.Date {
  time.Date { year: 2020, month: 1, day: 1 }.plus_days(day) else panic("not a date")
}

// A club as the page saved it before there were events.
pub const saved_before_events = `{"name":"Harriers","unit":"s","goal":"lowest","closing":"2020-01-31","logbook":{"attempts":[{"id":1,"performer":"Ann","date":"2020-01-01","score":12.500},{"id":2,"performer":"Bo","date":"2020-01-11","score":12.100}]}}`

// In this window, day d is at x = 46 + 10d, and the scores from 10 to 20 go from y = 426 up to 56.
pub fn open_club(club: Club, has_touch: Bool = false) -> BrowserTab {
  tab = open_blank_tab()
  if has_touch { tab.add_touch_screen() }
  tab.resize(1434, 900)
  tab.store(:local, "club", json.encode(club))
  tab.visit("/")
  tab
}

pub fn saved_club(tab: BrowserTab) -> Club {
  json.decode<Club>(tab.stored(:local, "club") else panic("nothing was saved"))
}

// The standings, as in "Bo 89, Ann 10".
pub fn board(tab: BrowserTab) -> Text {
  tab.texts(css(".standings .name, .standings .days"))
    .chunks(2)
    .map(pair => pair.join(" "))
    .join(", ")
}

// The first few cells of each row of the table that's showing.
pub fn rows(tab: BrowserTab, columns: Int) -> List<Text> {
  tab.texts(css("tbody tr > :nth-child(-n+{columns})")).chunks(columns).map(row => row.join(" | "))
}

// The tip that shows once the pointer has rested at this point of the picture.
pub fn tip_at(tab: BrowserTab, x: F64, y: F64) -> Text {
  tab.point_at(css(".scene"), x, y)
  wait(300ms)
  tab.texts(role(:tooltip)).join("")
}

pub fn add_attempt(tab: BrowserTab, performer: Str, date: Str, score: Str) {
  tab.click("Add an attempt")
  tab.type(css("dialog [role=combobox]"), performer)
  tab.type(css("dialog [type=date]"), date)
  tab.type(css("dialog [inputmode=decimal]"), score)
  tab.click("Save")
}

pub fn set_closing(tab: BrowserTab, date: Str) {
  tab.click(css(".caption button"))
  tab.type("Reigns stop on", date)
  tab.click("Set the date")
}

pub fn event_names(tab: BrowserTab) -> List<Text> { tab.texts(css(".event-bar option")) }

pub fn shown_event(tab: BrowserTab) -> Text {
  tab.texts(css(`.event-bar option[value="` + tab.value(css(".event-bar select")) + `"]`))[0]
}

pub fn show(tab: BrowserTab, event: Str) { tab.type(css(".event-bar select"), event) }

pub fn edit_events(tab: BrowserTab, item: Str) {
  tab.click("Edit events")
  tab.click(item)
}

pub fn add_event(tab: BrowserTab, name: Str, unit: Str, goal: Str) {
  edit_events(tab, "Add an event…")
  tab.type("Name", name)
  tab.type("Unit", unit)
  tab.type("The best score is", goal)
  tab.click("Add")
}

pub fn open_import(tab: BrowserTab) {
  tab.click("Your own scores")
  tab.click("Import from a spreadsheet…")
}

pub fn open_rename(tab: BrowserTab, performer: Str) {
  tab.click("Your own scores")
  tab.click("Rename a performer…")
  tab.type(css("dialog select"), performer)
}

pub fn rename(tab: BrowserTab, performer: Str, name: Str) {
  open_rename(tab, performer)
  tab.type("New name", name)
  tab.click("Save")
}

pub fn download(tab: BrowserTab) -> Text {
  tab.click("Your own scores")
  tab.click("Download the logbook")
  tab.downloads()[0].body.utf8_lossy()
}
