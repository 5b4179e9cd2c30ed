// Names have no say in which terrace an attempt is on, so a rename moves nothing on the mountain.
import ../attempt { Attempt, Goal, have_own_ids }
import ../club { Logbook, differ_only_in_names }
import ../peel { Layer, is_terraced, peel, shares_out }

// `Logbook.rename` claims that the logbooks differ only in names.
pub proof fn names_move_no_attempt(
  before: Logbook,
  after: Logbook,
  goal: Goal,
  at: Size,
  depth: Size,
) {
  require differ_only_in_names(after.attempts, before.attempts), at < before.attempts.size

  spec event = before.attempts[at].event

  require peel(before.attempts_of(event), goal) returns _
  require peel(after.attempts_of(event), goal) returns _

  spec was = peel(before.attempts_of(event), goal)
  spec now = peel(after.attempts_of(event), goal)
  claim if is_in(was, depth, before.attempts[at]) { is_in(now, depth, after.attempts[at]) }

  (earlier, later) = (before.attempts_of(event), after.attempts_of(event))
  (attempt, twin) = (before.attempts[at], after.attempts[at])

  // The argument runs both ways, so the attempt can neither rise nor sink.
  have_twins_in_event(before, after, event)
  have_twins_in_event(after, before, event)
  if is_in(was, depth, attempt) {
    prove later.has(twin)
    twin_depth = depth_in(now, twin)
    none_rises(was, now, earlier, later, goal, attempt, depth, twin, twin_depth)
    none_rises(now, was, later, earlier, goal, twin, twin_depth, attempt, depth)
  }
}

spec fn is_in(mountain: [Layer], depth: Int, attempt: Attempt) -> Bool {
  0 <= depth < mountain.size and mountain[depth].attempts.has(attempt)
}

spec fn depth_in(mountain: [Layer], attempt: Attempt) -> Int {
  mountain.find_where(layer => layer.attempts.has(attempt)) else -1
}

spec fn are_twins(one: Attempt, other: Attempt) -> Bool {
  one.id == other.id and one.date == other.date and one.score == other.score
}

spec fn have_twins(attempts: [Attempt], twins: [Attempt]) -> Bool {
  every attempt in attempts {
    attempts.count_of(attempt) == 1 and any twin in twins { are_twins(attempt, twin) }
  }
}

proof fn have_twins_in_event(one: Logbook, other: Logbook, event: Int) {
  require differ_only_in_names(other.attempts, one.attempts)
  claim have_twins(one.attempts_of(event), other.attempts_of(event))
}

// Whatever hides an attempt from the layer above has a twin that hides the attempt's twin.
proof fn none_rises(
  mountain: [Layer],
  other: [Layer],
  attempts: [Attempt],
  twins: [Attempt],
  goal: Goal,
  attempt: Attempt,
  depth: Int,
  twin: Attempt,
  twin_depth: Int,
) {
  require shares_out(mountain, attempts), is_terraced(mountain, goal)
  require shares_out(other, twins), is_terraced(other, goal)
  require have_own_ids(attempts), have_twins(attempts, twins)
  require is_in(mountain, depth, attempt), is_in(other, twin_depth, twin), are_twins(attempt, twin)
  claim depth <= twin_depth

  if depth == 0 { return }
  holder = mountain[depth - 1].attempts.first_where(one => one.hides(attempt, goal)) else attempt
  prove is_in(mountain, depth - 1, holder) and holder.hides(attempt, goal)
  prove holder != attempt
  prove attempts.has(holder) and attempts.has(attempt)
  holder_twin = twins.first_where(one => are_twins(holder, one)) else twin
  above = depth_in(other, holder_twin)
  none_rises(mountain, other, attempts, twins, goal, holder, depth - 1, holder_twin, above)
  prove holder_twin.is_before(twin, goal) and not goal.beats(twin.score, holder_twin.score)
  prove not twin.is_record(other[above].attempts, goal)
}
