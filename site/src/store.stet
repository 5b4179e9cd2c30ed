// The club, which is saved in the browser.
import storage
import time
import widgets/toasts
import ./bench
import ./calendar
import ./rules/attempt { Attempt, Goal, Name }
import ./rules/club { Club, Entry, Event, EventName, EventRefusal, read_club }
import ./rules/direction { isolated }
import ./rules/importing { Import, Outcome }
import ./rules/sample { has_sample_attempts, sample }
import ./rules/undo_history { ChangeKind, History, UndoStep }

pub const storage_key = "club"

// Undo puts back a whole club, so after another tab's change it would erase that.
live slot = storage.slot(storage_key, sample, from_text: read_club, on.outside_change: catch_up())
var history = History()

pub live club = @slot.value
pub live attempts = @club.logbook.attempts
pub live closing = @club.closing else calendar.today

pub live is_sample = has_sample_attempts(@club)
pub live has_own_attempts = not @is_sample and not @attempts.is_empty()
pub live is_unreadable = @slot.is_unreadable
pub live can_undo = @history.can_undo()
pub live can_redo = @history.can_redo()

// Returns false if there isn't room for them all, or an event has gone.
pub fn add(entries: [Entry]) -> Bool { change(saved => saved.logbook.add(entries)) }

// Saves an import, or says that it can't and returns none. One that adds goes on top of whatever is
// saved by now, if the events have the same names. One that replaces saves just what the form
// previewed, if the saved club is still the one `seen`, which someone agreed to give up.
pub fn import_sheet(wanted: Import, seen: Club) -> Outcome? {
  (only_adds, previewed, now_ms) = (wanted.only_adds(), copy @club, Clock.now().ms())
  imported = change(saved => {
    is_agreed = if only_adds { event_names(saved) == event_names(previewed) } else { saved == seen }
    if not is_agreed { return none }
    outcome = wanted.apply(if only_adds { saved } else { previewed }, now_ms) catch _ {
      return none
    }

    saved = outcome.club
    some(outcome)
  })

  if imported is none {
    warn_of_change(if only_adds { "nothing was imported" } else { "it wasn’t replaced" })
  }

  imported
}

fn event_names(one: Club) -> List<EventName> { one.logbook.events.map(event => event.name) }

// Returns false if the attempt is no longer as it was, or the entry's event has gone.
pub fn correct(attempt: Attempt, entry: Entry) -> Bool {
  change(saved => saved.logbook.correct(attempt, entry))
}

// Returns false if nobody has the old name by now, or if the new one is somebody's whom this tab
// hadn't heard of, so that the form couldn't say that the two would be joined.
pub fn rename(performer: Name, name: Name) -> Bool {
  is_join_expected = @club.logbook.namesake(performer, name) is not none
  change(saved => {
    if not is_join_expected and saved.logbook.namesake(performer, name) is not none { return false }
    saved.logbook.rename(performer, name)
  }, kind: :rename)
}

pub fn remove(attempt: Attempt) {
  if change(saved => saved.logbook.remove(attempt)) {
    offer_undo("Deleted {isolated(attempt.performer)}’s attempt.")
  } else {
    toasts.show("This attempt has been changed in another tab.", kind: :warning)
  }
}

pub fn set_closing(date: time.Date?) { change(saved => saved.closing = date) }

// Saves just the details that differ from those `seen`, since another tab may have set the others.
pub fn set_details(seen_name: Str, name: Str, seen: Event, wanted: Event) fails EventRefusal {
  change(saved => {
    revise_event(edit saved, seen, wanted)
    if name != seen_name { saved.name = name }
  })
}

// Returns the new event's id.
pub fn add_event(name: EventName, unit: Str, goal: Goal) -> Int fails EventRefusal {
  now_ms = Clock.now().ms()
  change(saved => {
    id = saved.logbook.unused_id(now_ms)
    saved.logbook.add_event(Event { id, name, unit, goal })
    id
  })
}

pub fn change_event(seen: Event, wanted: Event) fails EventRefusal {
  change(saved => revise_event(edit saved, seen, wanted))
}

// `seen` are the attempts that someone agreed to give up with the event.
pub fn remove_event(event: Event, seen: [Attempt]) {
  is_removed = change(
    saved => saved.logbook.attempts_of(event.id) == seen and saved.logbook.remove_event(event.id)
  )
  if is_removed {
    offer_undo("Deleted {isolated(event.name)}.")
  } else {
    warn_of_change("{isolated(event.name)} wasn’t deleted")
  }
}

fn revise_event(edit saved: Club, seen: Event, wanted: Event) {
  var event = saved.logbook.event(seen.id) else fail EventRefusal.gone
  if wanted.name != seen.name { event.name = wanted.name }
  if wanted.unit != seen.unit { event.unit = wanted.unit }
  if wanted.goal != seen.goal { event.goal = wanted.goal }
  saved.logbook.change_event(event)
}

pub fn unused_event_id() -> Int { @club.logbook.unused_id(Clock.now().ms()) }

// `seen` is the club that someone agreed to give up. If another is saved by now, this keeps that,
// tells them so and returns false.
pub fn replace_club(seen: Club, other: Club) -> Bool {
  is_replaced = change(saved => replace_if_unchanged(edit saved, seen, other))
  if not is_replaced { warn_of_change("it wasn’t replaced") }
  is_replaced
}

fn warn_of_change(consequence: Str) {
  toasts.show(
    "The club has just changed, perhaps in another tab, so {consequence}.",
    kind: :warning,
  )
}

fn replace_if_unchanged(edit saved: Club, seen: Club, other: Club) -> Bool {
  if saved != seen { return false }
  saved = other
  true
}

// Any other change stops this, since the button would then undo that instead.
action offer_undo(news: Text) {
  restart if running

  if await toasts.show_with_button(news, "Put it back") { step_back() }
}

pub fn step_back() {
  if @history.undo(@club) is some(step) { restore(step) }
  offer_undo.stop()
}

pub fn step_forward() {
  if @history.redo(@club) is some(step) { restore(step) }
}

// A tab that was frozen may not have heard of another's change. If so, it only catches up.
fn restore(step: UndoStep) {
  seen = copy @club
  if @slot.change(saved => replace_if_unchanged(edit saved, seen, step.club)) {
    update_bench(step.kind)
  }
}

// Another tab doesn't say what it did, so whatever looks like a rename is taken for one.
fn catch_up() {
  update_bench(:rename)
  @history.clear()
  offer_undo.stop()
}

fn change<R: Owned, E>(make_change: pure fn(edit Club) -> R fails E, kind: ChangeKind = :other) -> R
    fails E {
  (before, answer) = @slot.change(saved => (copy saved, make_change(edit saved)))
  if before != @club {
    update_bench(kind)
    @history.record(before, kind)
  }

  offer_undo.stop()
  answer
}

// The slot doesn't say what it had before another tab's change, so this is kept for `update_bench`.
var previous_attempts = @attempts

// Every change ends here, so that whoever is sitting out stays out if it renamed them.
fn update_bench(kind: ChangeKind) {
  if kind == :rename { bench.follow_renames(@previous_attempts, @attempts) }
  @previous_attempts = @attempts
}
