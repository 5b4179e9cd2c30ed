// The histories and clubs that the tests share. Their figures can be worked out by hand.
import time
import ./attempt { Attempt, Goal, Name, Score }
import ./club { Club, Entry, Event, Logbook }

// Few performers, days and scores, so that generated attempts often tie or share a day.
pub type Who = ann | bo | cy | di
pub type Small = Int where 0 <= it <= 12
pub data Try { who: Who, day: Small, score: Small }

// Each row is a performer, a `time.DayNumber` and a whole score. They stay in their order of entry.
pub fn history(rows: [(Str, Int, Int)]) -> List<Attempt> {
  var attempts = List<Attempt>()
  for id, (performer, day, score) in rows {
    attempts.push(Attempt {
      id,
      event: 0,
      performer,
      date: time.Date.from_day_number(day),
      score: Score.units(score * 1000),
    })
  }

  attempts
}

pub fn generated(tries: [Try]) -> List<Attempt> {
  history(tries.map(one => (one.who.name, Int(one.day), Int(one.score))))
}

// A club's days count from January 1, 2020.
pub fn on_day(day: Int) -> time.Date {
  time.Date { year: 2020, month: 1, day: 1 }.plus_days(day) else panic("not a date")
}

// The events' ids count from 0, and each is in cm with highest wins. A row is an event's id, a
// performer, a day and a score. The club closes on day 30, which is January 31.
pub fn events_club(names: [Text], rows: [(Int, Name, Int, Score)]) -> Club {
  var logbook = Logbook(Event { id: 0, name: names[0], unit: "cm", goal: :highest })
  for id in 1..names.size {
    logbook.add_event(Event { id, name: names[id], unit: "cm", goal: :highest })
  }

  expect logbook.add(rows.map(((event, performer, day, score)) => Entry {
    event,
    performer,
    date: on_day(day),
    score,
  }))

  Club { name: "My club", closing: on_day(30), logbook }
}

// The same with only Main, so a row is a performer, a day and a whole score.
pub fn january_club(rows: [(Name, Int, Int)]) -> Club {
  events_club(["Main"], rows.map(((who, day, score)) => (0, who, day, Score.units(score * 1000))))
}

// This one closes on day 99, which is April 9.
pub fn club_of(rows: [(Name, Int, Int)]) -> Club {
  Club { ..january_club(rows), name: "Small club", closing: on_day(99) }
}

// A club with no attempts, whose one event has the id 0.
pub fn empty_club(name: Str, unit: Str, goal: Goal = :highest, closing: time.Date? = none) -> Club {
  Club { ..scored(january_club([]), unit, goal), name, closing }
}

// Changes the unit and the direction of one of a club's events.
pub fn scored(take club: Club, unit: Str, goal: Goal, event: Size = 0) -> Club {
  club.logbook.change_event(Event { ..club.logbook.events[event], unit, goal })
  club
}

// Terrace 1: Ann 10 on day 0, Bo 20 on day 10
// Terrace 2: Cy 15 on day 20, Di 20 on day 70, which ties with Bo
// Terrace 3: Ann 12 on day 50
pub fn small_club() -> Club {
  club_of([("Di", 70, 20), ("Ann", 0, 10), ("Bo", 10, 20), ("Cy", 20, 15), ("Ann", 50, 12)])
}

// Cy has 20 days and Bo 10. Without Cy, Di would have 10.
pub fn three_kicks() -> Club {
  january_club([("Bo", 0, 200), ("Cy", 10, 210), ("Di", 20, 205)])
}

// Bo has 74 days and Ann 25, and there are 60 terraces.
pub fn full_club() -> Club {
  club_of(List.filled_by(3000, i => (if i % 2 == 0 { "Ann" } else { "Bo" }, i % 50, i % 50)))
}

pub const juniors = 0
pub const seniors = 1
pub const sprint = 2

pub fn three_events() -> Club {
  club = events_club(
    ["Juniors", "Seniors", "Sprint"],
    [
      (juniors, "Bo", 0, 200),
      (seniors, "Ann", 0, 250),
      (sprint, "Ann", 0, 12.5),
      (seniors, "Cy", 5, 240),
      (juniors, "Cy", 10, 210),
      (juniors, "Di", 20, 205),
      (sprint, "Bo", 15, 12.1),
    ],
  )
  scored(club, "s", :lowest, event: sprint)
}

// Bo is in both events, and his last kick comes after the closing date.
pub fn kick_and_sprint() -> Club {
  club = events_club(
    ["Kick", "Sprint"],
    [
      (0, "Bo", 0, 200),
      (0, "Cy", 10, 210),
      (0, "Di", 20, 205),
      (0, "Bo", 35, 220),
      (1, "Ann", 0, 12.5),
      (1, "Bo", 15, 12.1),
      (1, "Eve", 15, 12.1),
    ],
  )
  scored(club, "s", :lowest, event: 1)
}

// A club as the page saved it before there were events.
pub const saved_before_events = `{"name":"Harriers","unit":"s","goal":"lowest","closing":"2020-01-31","logbook":{"attempts":[{"id":1,"performer":"Ann","date":"2020-01-01","score":12.500},{"id":2,"performer":"Bo","date":"2020-01-11","score":12.100}]}}`

// All that's in a club, except for its events' ids and their order, which nobody sees.
pub data Contents {
  name: Text,
  closing: time.Date?,
  events: List<Event>,
  attempts: List<(Text, Attempt)>,
}

pub fn contents(club: Club) -> Contents {
  Contents {
    name: club.name,
    closing: club.closing,
    events: club.logbook.events.map(event => Event { ..event, id: 0 }).sorted_by(one => one.name),
    attempts: club.logbook.attempts.map(
      one => (
        club.logbook.event(one.event)?.name else panic("no such event"),
        Attempt { ..one, event: 0 },
      )
    ),
  }
}

// What can come along with a pasted name or heading, and not show.
pub table Unseen     | mark: Str {
  nothing            | ""
  soft_hyphen        | "\u{ad}"
  zero_width_space   | "\u{200b}"
  left_to_right_mark | "\u{200e}"
  end_of_direction   | "\u{202c}"
  word_joiner        | "\u{2060}"
  variation_selector | "\u{fe0f}"
  byte_order_mark    | "\u{feff}"
}
