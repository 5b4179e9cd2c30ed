// Who's sitting out, and how they stay out when they're renamed.
import ./attempt { Attempt }
import ./club
import ./names { name_key }

pub data Absence {
  // This is the performer's key, so someone stays out when their name is respelled.
  key: Text,
  // One of their attempts from before each time that they were joined to somebody else. If Undo
  // brings it back, it tells which of the two had been sitting out.
  before_joins: List<Attempt> = [],
}

// Returns who's out once a rename, or the undoing of one, has turned `before` into `after`.
pub fn follow_renames(absences: [Absence], before: [Attempt], after: [Attempt]) -> List<Absence> {
  if absences.is_empty() { return [] }
  moves = moves_between(before, after)
  absences.filter_map(absence => absence.follow(moves))
}

// An attempt that's the same after a change, except perhaps for whose it is.
type Move { was: Attempt, now: Attempt, from: Text, to: Text }

fn moves_between(before: [Attempt], after: [Attempt]) -> List<Move> {
  by_id = Map.of(after, attempt => (attempt.id, attempt))
  before.filter_map(was => {
    now = try by_id.get(was.id)
    if now != (Attempt { ..was, performer: now.performer }) { return none }
    Move { was, now, from: name_key(was.performer), to: name_key(now.performer) }
  })
}

fn Absence.follow(self, moves: [Move]) -> Absence? {
  theirs = moves.filter(move => move.from == @key)

  // Someone who has no attempts left doesn't pass their absence on with their name.
  first = theirs.first() else return if moves.any(move => move.to == @key) { none } else { self }

  // A rename takes all of their attempts to one name, and is a join if somebody had that already.
  if first.to != @key and theirs.all(move => move.to == first.to) {
    is_join = moves.any(move => move.from == first.to)
    return if is_join { @joined(first) } else { Absence { ..self, key: first.to } }
  }

  // Undoing a join parts the two. The one who was out is the one whose attempt was kept for this.
  way_back = theirs.first_where(move => move.to != @key and @before_joins.last() == move.now)
  if way_back is some(move) { @parted(move) } else { self }
}

fn Absence.joined(self, move: Move) -> Absence {
  Absence { key: move.to, before_joins: @before_joins + [move.was] }
}

fn Absence.parted(self, move: Move) -> Absence {
  Absence { key: move.to, before_joins: @before_joins[..@before_joins.size - 1] }
}
