import messages
import time
import ./attempt { Goal }
import ./club { Entry, EventName, Scoring, read_event_name }
import ./examples { empty_club }
import ./names { read_name }
import ./sheet_reading { Settings, SheetEvent, SheetRow, read_rows }

with Intl = messages.English {}

fn with_entries(take club: Club, entries: [Entry]) -> Club {
  expect club.logbook.add(entries)
  club
}

const may_17 = time.Date { year: 2024, month: 5, day: 17 }

test "a name or a unit can't run as a formula" {
  entry = Entry { event: 0, performer: "=1+1", date: may_17, score: -3 }
  expect write_rows(with_entries(empty_club("=2+2", "@m"), [entry]))
    == "\u{feff}date,performer,score,club name,score unit,best score is,closing date,event\r\n"
      + `"2024-05-17","'=1+1","-3","'=2+2","'@m","highest","","Main"`
      + "\r\n"
}

test "what's written reads back" (typed: List<Entry>, goal: Goal, closing: time.Date?) {
  entries =
    typed.filter_map(one => Entry { ..one, event: 0, performer: try read_name(one.performer) })

  expect_to_read_back(empty_club("Ours", "", goal: goal, closing: closing), entries)
}

fn expect_to_read_back(settings: Club, entries: [Entry]) {
  club = with_entries(settings, entries)
  sheet = read_rows(write_rows(club))
  expect sheet.rows == club.logbook.attempts.map(one => SheetRow {
    event_at: 0,
    performer: one.performer,
    date: one.date,
    score: one.score,
  })

  main = settings.logbook.events[0]
  expect sheet.settings == Settings { name: settings.name, closing: settings.closing }
  expect sheet.events == [
    SheetEvent { name: main.name, line: 2, scoring: Scoring { unit: main.unit, goal: main.goal } },
  ]
}

const awkward: List<Text> = [
  "å",
  " ",
  ",",
  ";",
  "\t",
  "|",
  "\"",
  "'",
  "=",
  "-",
  "+",
  "@",
  "1",
  "\u{a0}",
  "\u{feff}",
  "🎩",
]

type Pick = Int where 0 <= it < 16
type Picks = List<Pick> where it.size <= 12

fn as_typed(picks: [Pick]) -> Text { picks.map(at => awkward[at]).join("").trim() }

test "any name and unit that can be typed read back" (name: Picks, unit: Picks, who: Picks) {
  club_name: Text = if as_typed(name).is_empty() { "My club" } else { as_typed(name) }
  entry = Entry {
    event: 0,
    performer: read_name(as_typed(who)) else "Bo",
    date: may_17,
    score: 1.5,
  }

  expect_to_read_back(empty_club(club_name, as_typed(unit)), List.filled(each(1, 2, 25), entry))
}

test "a downloaded row isn't taken for a heading" {
  entry = Entry { event: 0, performer: "Name", date: may_17, score: 1 }
  expect_to_read_back(empty_club("Date", "score"), [entry])
}

fn with_event_name(take club: Club, name: EventName) -> Club {
  club.logbook.change_event(Event { ..club.logbook.events[0], name })
  club
}

test "nor is the row of an empty event" {
  expect_to_read_back(with_event_name(empty_club("Date", "score"), "Name"), [])
}

test "any event's name that can be typed reads back" (name: Picks) {
  club = with_event_name(empty_club("Ours", "s"), read_event_name(as_typed(name)) else "Run")
  entry = Entry { event: 0, performer: "Bo", date: may_17, score: 1.5 }
  expect_to_read_back(club, List.filled(each(0, 1, 25), entry))
}
