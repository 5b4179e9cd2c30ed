// Each change that a visitor can make to the club. Another tab may have saved since their form
// opened, so each is made to whatever is saved by now, or else is refused.
import time
import widgets/toasts
import ./rules/attempt { Attempt, Name }
import ./rules/club { Club, Entry, Event, EventName, EventRefusal, Scoring }
import ./rules/importing { Import, Outcome }
import ./rules/right_to_left { isolated }
import ./store

// Returns false if there isn't room for them all, or an event has gone.
pub fn add(entries: [Entry]) -> Bool { store.change(saved => saved.logbook.add(entries)) }

// Returns false if the attempt is no longer as it was, or the entry's event has gone.
pub fn correct(attempt: Attempt, entry: Entry) -> Bool {
  store.change(saved => saved.logbook.correct(attempt, entry))
}

// Returns false if nobody has the old name by now, or if the new one is somebody's whom this tab
// hadn't heard of, so that the form couldn't say that the two would be joined.
pub fn rename(performer: Name, name: Name) -> Bool {
  is_join_expected = store.club.logbook.namesake(performer, name) is not none
  store.change(saved => {
    if not is_join_expected and saved.logbook.namesake(performer, name) is not none { return false }
    saved.logbook.rename(performer, name)
  }, kind: :rename)
}

pub fn remove(attempt: Attempt) {
  if store.change(saved => saved.logbook.remove(attempt)) {
    store.offer_undo("Deleted {isolated(attempt.performer)}’s attempt.")
  } else {
    toasts.show("This attempt has been changed in another tab.", kind: :warning)
  }
}

pub fn set_closing(date: time.Date?) { store.change(saved => saved.closing = date) }

// Saves just the details that differ from those `seen`, since another tab may have set the others.
pub fn set_details(seen_name: Str, name: Str, seen: Event, wanted: Event) fails EventRefusal {
  store.change(saved => {
    revise_event(edit saved, seen, wanted)
    if name != seen_name { saved.name = name }
  })
}

// Returns the new event's id.
pub fn add_event(name: EventName, scoring: Scoring) -> Int fails EventRefusal {
  now_ms = Clock.now().ms()
  store.change(saved => {
    id = saved.logbook.unused_id(now_ms)
    saved.logbook.add_event(Event(id, name, scoring))
    id
  })
}

pub fn change_event(seen: Event, wanted: Event) fails EventRefusal {
  store.change(saved => revise_event(edit saved, seen, wanted))
}

// `seen` are the attempts that someone agreed to give up with the event.
pub fn remove_event(event: Event, seen: [Attempt]) {
  is_removed = store.change(
    saved => saved.logbook.attempts_of(event.id) == seen and saved.logbook.remove_event(event.id)
  )
  if is_removed {
    store.offer_undo("Deleted {isolated(event.name)}.")
  } else {
    warn_of_change("{isolated(event.name)} wasn’t deleted")
  }
}

fn revise_event(edit saved: Club, seen: Event, wanted: Event) {
  var event = saved.logbook.event(seen.id) else fail EventRefusal.gone
  if wanted.name != seen.name { event.name = wanted.name }
  if wanted.unit != seen.unit { event.unit = wanted.unit }
  if wanted.goal != seen.goal { event.goal = wanted.goal }
  saved.logbook.change_event(event)
}

pub fn unused_event_id() -> Int { store.club.logbook.unused_id(Clock.now().ms()) }

// `seen` is the club that someone agreed to give up. If another is saved by now, this keeps that,
// tells them so and returns false.
pub fn replace_club(seen: Club, other: Club) -> Bool {
  is_replaced = store.change(saved => saved.replace_if_unchanged(seen, other))
  if not is_replaced { warn_of_change("it wasn’t replaced") }
  is_replaced
}

// Saves an import, or says that it can't and returns none. One that adds goes on top of whatever is
// saved by now, if the events have the same names. One that replaces saves just what the form
// previewed, if the saved club is still the one `seen`, which someone agreed to give up.
pub fn import_sheet(wanted: Import, seen: Club) -> Outcome? {
  (only_adds, previewed, now_ms) = (wanted.only_adds(), copy store.club, Clock.now().ms())
  imported = store.change(saved => {
    is_agreed = if only_adds { event_names(saved) == event_names(previewed) } else { saved == seen }
    if not is_agreed { return none }
    outcome = wanted.apply(if only_adds { saved } else { previewed }, now_ms) catch _ {
      return none
    }

    saved = outcome.club
    some(outcome)
  })

  if imported is none {
    warn_of_change(if only_adds { "nothing was imported" } else { "it wasn’t replaced" })
  }

  imported
}

fn event_names(one: Club) -> List<EventName> { one.logbook.events.map(event => event.name) }

fn warn_of_change(consequence: Str) {
  toasts.show(
    "The club has just changed, perhaps in another tab, so {consequence}.",
    kind: :warning,
  )
}
