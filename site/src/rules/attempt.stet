// An attempt, and what it takes for one to beat another.
import fields
import json { Json }
import time

pub const max_name_bytes = 120

pub type Name = Text where 1 <= it.size <= max_name_bytes

// Scores are exact, so that a tie is always seen as one.
pub type Score = Decimal(3)

// Ids count up in the order in which attempts were entered, whatever their event.
pub data Attempt { key id: Int, event: Int, performer: Name, date: time.Date, score: Score }
pub Attempt is Json
pub Attempt is fields.Fields

// Whether the highest score wins, as in a hat kick, or the lowest, as in a race.
pub type Goal = highest | lowest
pub Goal is Json

pub fn Goal.beats(self, score: Score, other: Score) -> Bool {
  // A tie beats nothing.
  claim if score == other { not result }

  // The other claims rely on this function, so these say which way it goes.
  claim if score.units > other.units { result == (self == :highest) }
  claim if score.units < other.units { result == (self == :lowest) }

  match self {
    :highest => score > other
    :lowest => score < other
  }
}

pub fn Attempt.day(self) -> time.DayNumber {
  claim time.Date.from_day_number(result) == @date

  @date.day_number()
}

// On one day, better scores count as earlier, and equal ones go by their order of entry.
pub spec fn Attempt.is_before(self, other: Attempt, goal: Goal) -> Bool {
  if @day() != other.day() { return @day() < other.day() }
  if @score != other.score { goal.beats(@score, other.score) } else { @id < other.id }
}

// Sorts attempts as `is_before` does.
pub fn Attempt.order_key(self, goal: Goal) -> (Int, Int, Int) {
  // Plain negation would overflow at the lowest score there is.
  (@day(), if goal == :highest { -1 - @score.units } else { @score.units }, @id)
}

// The brief's first rule: a record strictly beats everything earlier.
pub spec fn Attempt.is_record(self, attempts: [Attempt], goal: Goal) -> Bool {
  every other in attempts {
    not other.is_before(self, goal) or goal.beats(@score, other.score)
  }
}

// Whether this came no later than the other, and is at least as good.
pub spec fn Attempt.hides(self, other: Attempt, goal: Goal) -> Bool {
  not other.is_before(self, goal) and not goal.beats(other.score, @score)
}

// Whether these are in the order in which they count, and each beats all that are before it.
pub spec fn climbs(attempts: [Attempt], goal: Goal) -> Bool {
  every later in 0..attempts.size {
    every earlier in 0..later {
      not attempts[later].is_before(attempts[earlier], goal)
        and goal.beats(attempts[later].score, attempts[earlier].score)
    }
  }
}

// Without this, it wouldn't be clear which of two equal scores on one day came first.
pub spec fn have_own_ids(attempts: [Attempt]) -> Bool {
  every one in attempts {
    every other in attempts { one.id != other.id or one == other }
  }
}

// Puts attempts in the order in which they count.
pub fn in_order(attempts: [Attempt], goal: Goal) -> List<Attempt> {
  claim is_permutation(result, attempts)
  claim is_in_order(result)
  claim every later in 0..result.size {
    every earlier in 0..later { not result[later].is_before(result[earlier], goal) }
  }

  attempts.sorted_by(attempt => attempt.order_key(goal))
}

pub spec fn is_in_order(attempts: [Attempt]) -> Bool {
  every later in 0..attempts.size {
    every earlier in 0..later { attempts[earlier].day() <= attempts[later].day() }
  }
}
