// The lemma that the claims in records.stet need.
part of records

proof fn the_top_layer_has_the_records(
  mountain: [Layer],
  top: [Attempt],
  attempts: [Attempt],
  goal: Goal,
) {
  require shares_out(mountain, attempts), is_terraced(mountain, goal)
  require if mountain.is_empty() { top.is_empty() } else { top == mountain[0].attempts }
  claim climbs(top, goal)
  claim every attempt in top { attempts.has(attempt) and attempt.is_record(attempts, goal) }
  claim every attempt in attempts {
    any holder in top { holder.hides(attempt, goal) }
  }

  claim if have_own_ids(attempts) {
    every attempt in attempts { top.has(attempt) or not attempt.is_record(attempts, goal) }
  }
}
