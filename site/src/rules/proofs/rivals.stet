// The lemmas that the claims in rivals.stet need.
part of rivals

// If the `rest` of the attempts still include every record, they have the same staircase.
proof fn the_records_stay(
  real: [Stair],
  imagined: [Stair],
  attempts: [Attempt],
  rest: [Attempt],
  goal: Goal,
  closing: DayNumber,
) {
  require have_own_ids(attempts), every attempt in rest { attempts.has(attempt) }
  require every stair in real { rest.has(stair.attempt) }
  require are_the_records(real, attempts, goal, closing), run_on_to(real, closing)
  require are_the_records(imagined, rest, goal, closing), run_on_to(imagined, closing)
  require every attempt in attempts {
    attempt.day() > closing or any stair in real { stair.attempt.hides(attempt, goal) }
  }

  claim imagined == real

  (held, kept) = (real.map(stair => stair.attempt), imagined.map(stair => stair.attempt))
  prove every attempt in held { rest.has(attempt) and attempt.day() <= closing }
  prove every attempt in held { attempt.is_record(rest, goal) }
  prove every attempt in held { kept.has(attempt) }

  // Whatever hides an attempt is a record, so it's still there, and can only be that attempt.
  prove every attempt in kept { attempts.has(attempt) and attempt.day() <= closing }
  prove every attempt in kept {
    any holder in held { holder.hides(attempt, goal) }
  }

  prove every attempt in kept {
    every holder in held { holder == attempt or not holder.hides(attempt, goal) }
  }

  prove every attempt in kept { held.has(attempt) }
  there_is_one_way_up(held, kept, goal)
  prove every i in 0..real.size {
    held[i] == kept[i] and imagined[i].attempt == real[i].attempt
  }
}

proof fn there_is_one_way_up(a: [Attempt], b: [Attempt], goal: Goal) {
  require climbs(a, goal), climbs(b, goal)
  require every attempt in a { b.has(attempt) }
  require every attempt in b { a.has(attempt) }
  claim a == b
}
