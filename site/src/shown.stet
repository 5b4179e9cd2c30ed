// The event that's on show, which most of the page follows.
import ./store

pub live event = store.club.logbook.events[0]
pub live attempts = store.club.logbook.attempts_of(@event.id)
