import ./examples { empty_club }

fn version(number: Int) -> Club { empty_club("Version {number}", "cm") }

type Kinds = List<ChangeKind> where it.size <= 6

test "undoing a change and redoing it each give that change's kind" (kinds: Kinds) {
  var history = History()
  for at, kind in kinds { history.record(version(at), kind) }
  for _ in 0..2 {
    for at, kind in reverse kinds {
      expect history.undo(version(at + 1)) == UndoStep { club: version(at), kind }
    }

    expect history.undo(version(0)) is none
    for at, kind in kinds {
      expect history.redo(version(at)) == UndoStep { club: version(at + 1), kind }
    }

    expect history.redo(version(kinds.size)) is none
  }
}
