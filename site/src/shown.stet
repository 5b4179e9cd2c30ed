// The event that's on show, which most of the page follows.
import ./store

var chosen: Int? = none

pub live events = store.club.logbook.alphabetical_events()
pub live event = @events.first_where(one => @chosen == one.id) else @events[0]
pub live attempts = store.club.logbook.attempts_of(@event.id)

// The first event stands in when the page opens, and when the chosen one has disappeared.
pub live is_standing_in = @chosen != @event.id

// Views call `explore.show_event`, which also starts the picture afresh.
pub fn choose(id: Int) { @chosen = id }
