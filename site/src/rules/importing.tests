// Compares imports with a slow model, in which a club is just two lists and events go by name.
import messages
import ./attempt { Goal, Score }
import ./examples { contents, empty_club, on_day, sprint }
import ./sheet_reading { read_rows }
import ./sheet_writing { write_rows }

with Intl = messages.English {}

type Race = main | kick | sprint | relay
data Row { race: Race, is_ann: Bool, is_higher: Bool }
type Rows = List<Row> where it.size <= 5
type Races = List<Race> where 1 <= it.size <= 3

data Plain { name: Text, units: List<(Race, Text)>, rows: List<Row> }
data Upload { rows: Rows, has_column: Bool, is_download: Bool, replaces: Bool }

fn Row.performer(self) -> Text {
  if @is_ann { "Ann" } else { "Bo" }
}

// Each event's direction goes with its unit, so that the model need only follow one.
fn goal_of(unit: Str) -> Goal {
  if unit.starts_with("theirs") { :lowest } else { :highest }
}

fn distinct(races: [Race]) -> List<Race> { Race.all.filter(race => races.has(race)) }

fn Plain.club(self) -> Club {
  events = @units.map(((race, unit)) => Event {
    id: Int(race),
    name: race.name,
    unit,
    goal: goal_of(unit),
  })

  var logbook = Logbook(events[0])
  for event in events[1..] { logbook.add_event(event) }
  expect logbook.add(@rows.map(row => Entry {
    event: Int(row.race),
    performer: row.performer(),
    date: on_day(0),
    score: Score.units(Int(row.is_higher) * 1000),
  }))

  Club { name: @name, logbook }
}

fn race_of(event: Event) -> Race {
  Race.from_name(event.name.lower_ascii()) else panic("no such race")
}

fn plain(club: Club) -> Plain {
  events = club.logbook.events
  expect events.all(event => event.goal == goal_of(event.unit))
  Plain {
    name: club.name,
    units: events.map(event => (race_of(event), event.unit)).sorted_by(pair => Int(pair.0)),
    rows: club.logbook.attempts.map(one => Row {
      race: race_of(club.logbook.event(one.event) else panic("no such event")),
      is_ann: one.performer == "Ann",
      is_higher: one.score == 1,
    }),
  }
}

fn Upload.their_unit(self, race: Race) -> Text {
  if @has_column { "theirs{Int(race)}" } else { "theirs" }
}

fn Upload.text(self) -> Text {
  var text = "date,performer,score"
  if @is_download { text.add(",club name,score unit,best score is,closing date") }
  if @has_column { text.add(",event") }
  for row in @rows {
    text.add("\n{on_day(0)},{row.performer()},{Int(row.is_higher)}")
    if @is_download { text.add(",Theirs,{@their_unit(row.race)},lowest,") }
    if @has_column { text.add(",{row.race.name.upper_ascii()}") }
  }

  text
}

fn imported_by_hand(before: Plain, shown: Race, upload: Upload) -> Plain {
  if upload.rows.is_empty() { return before }
  is_whole = upload.is_download and (upload.replaces or before.rows.is_empty())
  otherwise = if is_whole { Race.main } else { shown }
  rows =
    upload.rows.map(row => if upload.has_column { row } else { Row { ..row, race: otherwise } })
  named = distinct(rows.map(row => row.race))
  if is_whole {
    return Plain { name: "Theirs", units: named.map(race => (race, upload.their_unit(race))), rows }
  }

  ours = before.units.map(pair => pair.0)
  gives_way = ours.size == 1 and before.rows.is_empty() and not named.has(ours[0])
  keeps_ours = not gives_way and not (upload.replaces and upload.has_column)
  units = (if keeps_ours { distinct(ours + named) } else { named }).map(race => {
    unit = if ours.has(race) {
      "ours{Int(race)}"
    } else if upload.is_download {
      upload.their_unit(race)
    } else {
      "ours{Int(shown)}"
    }

    (race, unit)
  })

  kept =
    before.rows.filter(row => not upload.replaces or (not upload.has_column and row.race != shown))
  var fresh = copy rows
  for row in kept {
    if fresh.find(row) is some(at) { _ = fresh.remove(at) }
  }

  Plain { name: before.name, units, rows: kept + fresh }
}

test "an import does what the model does" (races: Races, logged: Rows, rows: Rows) {
  before = Plain {
    name: "Ours",
    units: distinct(races).map(race => (race, "ours{Int(race)}")),
    rows: logged.filter(row => races.has(row.race)),
  }

  club = before.club()
  shown = club.logbook.event(Int(races[0])) else panic("no such event")
  for kind in 0..8 {
    upload = Upload {
      rows,
      has_column: kind % 2 == 1,
      is_download: kind / 2 % 2 == 1,
      replaces: kind >= 4,
    }

    sheet = read_rows(upload.text())
    outcome = Import { sheet, scope: scope_of(club, sheet, upload.replaces), shown }.apply(club, 0)
    expect plain(outcome.club) == imported_by_hand(before, races[0], upload)
  }
}

fn imported(club: Club, text: Str, replaces: Bool) -> Club {
  sheet = read_rows(text)
  wanted = Import { sheet, scope: scope_of(club, sheet, replaces), shown: club.logbook.events[0] }
  wanted.apply(club, 0).club
}

fn heats(count: Int) -> Text {
  "date,name,score,event" + List.filled_by(count, i => "\n2020-01-01,Bo,1,Heat {i}").join("")
}

test "the 51st event is refused by its line, and those that will go don't count" {
  empty = empty_club("Ours", "cm")
  filled = imported(empty, "2020-01-01,Bo,1", false)
  for (club, replaces, room) in [(empty, false, 50), (filled, false, 49), (filled, true, 50)] {
    expect imported(club, heats(room), replaces).logbook.events.size == 50
    _ = imported(club, heats(60), replaces) catch Refusal(refusal) {
      expect refusal is :bad_row(bad) and bad.line == room + 2
      continue
    }

    panic("it wasn't refused")
  }
}

test "the attempts of other events need room too, and lend their spellings" {
  club = imported(empty_club("Ours", "cm"), heats(2), false)
  expect imported(club, "2020-01-01,Ann,1\n".repeat(3000), true) fails Refusal.no_room(3000, 2999)
  full = imported(club, "2020-01-01,BO,1\n".repeat(2999), true)
  expect full.logbook.attempts.count(one => one.performer == "Bo") == 3000
}

test "an older download and a newer one in one sheet have to agree about Main" {
  headings = "date,performer,score,club name,score unit,best score is,closing date"
  text = "{headings}\n2020-01-01,Bo,1,Ours,s,lowest,\n{headings},event\n2020-01-01,Cy,1,Ours,m,lowest,,main"
  club = empty_club("Ours", "cm")
  expect imported(club, text, true) fails Refusal.bad_row(BadRow { line: 4, .. })
  expect imported(club, text.replace(",m,", ",s,"), true).logbook.events.size == 1
}

data Drawn { events: Races, rows: Rows, is_theirs: Bool }

fn Drawn.club(self) -> Club {
  whose = if @is_theirs { "theirs" } else { "ours" }
  units = distinct(@events).map(race => (race, "{whose}{Int(race)}"))
  club = Plain { name: whose, units, rows: @rows.filter(row => @events.has(row.race)) }.club()
  Club { ..club, closing: if @is_theirs { on_day(9) } else { none } }
}

test "a download gives back every event, in place of any club" (ours: Drawn, other: Drawn) {
  expect contents(imported(other.club(), write_rows(ours.club()), true)) == contents(ours.club())
}
