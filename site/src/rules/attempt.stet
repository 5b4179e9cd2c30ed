// An attempt, and what it takes for one to beat another.
import json { Json }
import time

pub const max_name_bytes = 120

pub type Name = Text where 1 <= it.size <= max_name_bytes

// Scores are exact, so that a tie is always seen as one.
pub type Score = Decimal(3)

// Ids count up in the order in which attempts were entered.
pub data Attempt { key id: Int, performer: Name, date: time.Date, score: Score }
pub Attempt is Json

// Whether the highest score wins, as in a hat kick, or the lowest, as in a race.
pub type Goal = highest | lowest
pub Goal is Json

pub fn Goal.beats(self, score: Score, other: Score) -> Bool {
  // A tie beats nothing.
  claim if score == other { not result }

  // The other claims rely on this function, so these say which way it goes.
  claim if score.units > other.units { result == (self == :highest) }
  claim if score.units < other.units { result == (self == :lowest) }

  match self {
    :highest => score > other
    :lowest => score < other
  }
}

pub fn Attempt.day(self) -> time.DayNumber {
  claim time.Date.from_day_number(result) == @date

  @date.day_number()
}

// Puts attempts in the order in which they happened. On one day, that's the order of entry.
pub fn in_order(attempts: [Attempt]) -> List<Attempt> {
  claim is_permutation(result, attempts)
  claim is_in_order(result)
  claim every i in 1..result.size {
    result[i - 1].day() < result[i].day() or result[i - 1].id <= result[i].id
  }

  attempts.sorted_by(attempt => (attempt.day(), attempt.id))
}

pub spec fn is_in_order(attempts: [Attempt]) -> Bool {
  every later in 0..attempts.size {
    every earlier in 0..later { attempts[earlier].day() <= attempts[later].day() }
  }
}
