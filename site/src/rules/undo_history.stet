// The earlier and later versions of the club, for Undo and Redo.
import extra/undo
import ./club { Club }

const max_steps = 100

// A correction can leave the same club as a rename, but only a rename takes along who's sitting
// out. So the history keeps each change's kind.
pub type ChangeKind = rename | other

// The club that Undo or Redo leads to, and the kind of change that it undoes or redoes.
pub data UndoStep { club: Club, kind: ChangeKind }

type Version { club: Club, made_by: ChangeKind }

// The current club is in the store, so this has only the kind of change that made it.
pub type History { others: undo.History<Version>, made_by: ChangeKind = :other }

pub fn History.new() -> History {
  History { others: undo.History<Version>.new(max_steps: max_steps) }
}

pub fn History.can_undo(self) -> Bool { @others.can_undo() }
pub fn History.can_redo(self) -> Bool { @others.can_redo() }
pub fn History.clear(edit self) { @others.clear() }

pub fn History.record(edit self, take before: Club, kind: ChangeKind) {
  @others.record(Version { club: before, made_by: @made_by })
  @made_by = kind
}

// Undo takes back the change that made the version that it leaves.
pub fn History.undo(edit self, take current: Club) -> UndoStep? {
  undone = copy @made_by
  var version = Version { club: current, made_by: undone }
  if not @others.undo(edit version) { return none }
  @made_by = version.made_by
  UndoStep { club: version.club, kind: undone }
}

// Redo repeats the change that made the version that it comes to.
pub fn History.redo(edit self, take current: Club) -> UndoStep? {
  var version = Version { club: current, made_by: @made_by }
  if not @others.redo(edit version) { return none }
  @made_by = version.made_by
  UndoStep { club: version.club, kind: version.made_by }
}
