// The records that some attempts set, and the one that still stands.
import time { DayNumber }
import ./attempt { Attempt, Goal, climbs, have_own_ids }
import ./peel { Layer, is_terraced, layer_at, peel, shares_out }
import ./reigns { Stair, run_on_to, staircase }

part proofs/records

// Returns the top terrace's stairs, up to the closing day.
pub fn records(attempts: [Attempt], goal: Goal, closing: DayNumber) -> List<Stair> {
  claim if have_own_ids(attempts) { are_the_records(result, attempts, goal, closing) }
  claim run_on_to(result, closing)

  // Nobody does better than the record of their day and goes unrecognized.
  claim every attempt in attempts {
    attempt.day() > closing or any stair in result { stair.attempt.hides(attempt, goal) }
  }

  mountain = peel(attempts, goal)
  top = layer_at(mountain, 0)
  proof the_top_layer_has_the_records(mountain, top.attempts, attempts, goal)
  stairs = staircase(top, closing)
  prove every i, attempt in top.attempts {
    attempt.day() > closing or stairs.map(stair => stair.attempt)[i] == attempt
  }

  stairs
}

// Returns the record that stands on the closing day.
pub fn standing_record(attempts: [Attempt], goal: Goal, closing: DayNumber) -> Stair? {
  proved require have_own_ids(attempts)
  claim (result is none) == every attempt in attempts { attempt.day() > closing }
  claim if result is some(top) {
    attempts.has(top.attempt) and top.attempt.is_record(attempts, goal) and top.until == closing
  }

  // Nobody who had done better by then is passed over.
  claim if result is some(top) {
    every attempt in attempts {
      attempt.day() > closing or not goal.beats(attempt.score, top.attempt.score)
    }
  }

  records(attempts, goal, closing).last()
}

// There's a stair for each record that was set by the closing day, in order, and no other stair.
pub spec fn are_the_records(
  stairs: [Stair],
  attempts: [Attempt],
  goal: Goal,
  closing: DayNumber,
) -> Bool {
  held = stairs.map(stair => stair.attempt)
  has_only_records = every attempt in held {
    attempts.has(attempt) and attempt.day() <= closing and attempt.is_record(attempts, goal)
  }

  has_all = every attempt in attempts {
    if attempt.day() <= closing and attempt.is_record(attempts, goal) { held.has(attempt) }
  }

  has_only_records and has_all and climbs(held, goal)
}
