// The club that's saved in the browser, and the three ways to save it: a change, Undo and Redo.
// The changes themselves are in edits.stet.
import storage
import widgets/toasts
import ./bench
import ./calendar
import ./rules/club { Club, read_club }
import ./rules/sample { has_sample_attempts, sample }
import ./rules/undo_history { ChangeKind, History, UndoStep }

pub const storage_key = "club"

live slot = storage.slot(storage_key, sample, from_text: read_club, on.outside_change: catch_up())
var history = History()

pub live club = @slot.value
pub live attempts = @club.logbook.attempts
pub live closing = @club.closing else calendar.today

pub live is_sample = has_sample_attempts(@club)
pub live has_own_attempts = not @is_sample and not @attempts.is_empty()
pub live is_unreadable = @slot.is_unreadable
pub live can_undo = @history.can_undo()
pub live can_redo = @history.can_redo()

// The slot doesn't say what it had before another tab's change, so this is kept for `update_bench`.
var previous_attempts = @attempts

// Changes the newest saved club as one step of Undo, and returns the closure's result.
pub fn change<R: Owned, E>(
  make_change: pure fn(edit Club) -> R fails E,
  kind: ChangeKind = :other,
) -> R fails E {
  (before, answer) = @slot.change(saved => (copy saved, make_change(edit saved)))
  if before != @club {
    update_bench(kind)
    @history.record(before, kind)
  }

  offer_undo.stop()
  answer
}

pub fn step_back() {
  if @history.undo(@club) is some(step) { restore(step) }
  offer_undo.stop()
}

pub fn step_forward() {
  if @history.redo(@club) is some(step) { restore(step) }
}

// A tab that was frozen may not have heard of another's change. If so, it only catches up.
fn restore(step: UndoStep) {
  seen = copy @club
  if @slot.change(saved => saved.replace_if_unchanged(seen, step.club)) { update_bench(step.kind) }
}

fn catch_up() {
  // Another tab doesn't say what it did, so whatever looks like a rename is taken for one.
  update_bench(:rename)

  // Undo puts back a whole club, so it would now erase that tab's change.
  @history.clear()
  offer_undo.stop()
}

// Every change comes through here, so that whoever is sitting out stays out if it renamed them.
fn update_bench(kind: ChangeKind) {
  if kind == :rename { bench.follow_renames(@previous_attempts, @attempts) }
  @previous_attempts = @attempts
}

// Any other change stops this, since the button would then undo that instead.
pub action offer_undo(news: Text) {
  restart if running

  if await toasts.show_with_button(news, "Put it back") { step_back() }
}
