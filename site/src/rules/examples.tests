// Small histories for the tests of the rules.
import time
import ./attempt { Attempt, Goal, Score }
import ./club { Club, Logbook, main_event }

// Few performers, days and scores, so that generated attempts often tie or share a day.
pub type Who = ann | bo | cy | di
pub type Small = Int where 0 <= it <= 12
pub data Try { who: Who, day: Small, score: Small }

pub fn on_day(day: time.DayNumber) -> time.Date { time.Date.from_day_number(day) }

// Each row is a performer, a day and a whole score. They stay in their order of entry.
pub fn history(rows: [(Str, Int, Int)]) -> List<Attempt> {
  var attempts = List<Attempt>()
  for id, (performer, day, score) in rows {
    attempts.push(Attempt {
      id,
      event: 0,
      performer,
      date: on_day(day),
      score: Score.units(score * 1000),
    })
  }

  attempts
}

pub fn generated(tries: [Try]) -> List<Attempt> {
  history(tries.map(one => (one.who.name, Int(one.day), Int(one.score))))
}

// A club with no attempts, whose one event has the id 0.
pub fn empty_club(name: Str, unit: Str, goal: Goal = :highest, closing: time.Date? = none) -> Club {
  Club { name, closing, logbook: Logbook(main_event(0, unit, goal)) }
}
