// A club's events. Each has its own unit, its own direction and its own mountain.
part of club

pub const max_events = 50
pub const max_event_name_chars = 40

pub type EventName = Text where 1 <= it.char_count() <= max_event_name_chars

// The id stays when an event is renamed, so its attempts and any open form still find it.
pub data Event { key id: Int, name: EventName, unit: Text, goal: Goal }
pub Event is Json

// An event's unit and direction, which forms and sheets give together.
pub data Scoring { unit: Text, goal: Goal }

// Makes an event with a scoring that was typed, so its unit may have stray spaces.
pub fn Event.new(id: Int, name: EventName, scoring: Scoring) -> Event {
  Event { id, name, unit: scoring.unit.trim(), goal: scoring.goal }
}

pub fn Event.scoring(self) -> Scoring { Scoring { unit: @unit, goal: @goal } }

pub type EventRefusal = gone | name_taken | too_many

pub spec fn have_own_names(events: [Event]) -> Bool {
  events.all_distinct(event => name_key(event.name))
}

fn names_differ(events: [Event]) -> Bool {
  claim result == have_own_names(events)

  var keys = Set<Text>()
  for at, event in events {
    invariant every key in keys {
      any i in 0..at { name_key(events[i].name) == key }
    }

    if not keys.add(name_key(event.name)) { return false }
  }

  true
}

// Reads a name as a performer's is read. It's none if it's blank, too long or on several lines.
pub fn read_event_name(typed: Str) -> EventName? {
  line = typed.trim()
  if looks_blank(line) or line.has('\n') or line.has('\r') { return none }
  EventName.of(single_spaced(line))
}

pub const main_name: EventName = "Main"

// The event that a club begins with.
pub fn main_event(id: Int, unit: Str, goal: Goal) -> Event {
  Event { id, name: main_name, unit, goal }
}

pub fn Logbook.event(self, id: Int) -> Event? { @events.first_where(event => event.id == id) }

pub fn Logbook.event_named(self, name: Str) -> Event? {
  key = name_key(name)
  @events.first_where(event => name_key(event.name) == key)
}

pub fn Logbook.has_event(self, id: Int) -> Bool { @events.any(event => event.id == id) }

pub fn Logbook.alphabetical_events(self) -> List<Event> {
  var sorted = copy @events
  locale.sort_by(edit sorted, event => event.name)
  sorted
}

// All that an event's mountain is made from.
pub fn Logbook.attempts_of(self, event: Int) -> List<Attempt> {
  claim every attempt in result { attempt.event == event and @attempts.has(attempt) }
  claim every attempt in @attempts { attempt.event != event or result.count_of(attempt) == 1 }
  claim have_own_ids(result)

  @attempts.filter(attempt => attempt.event == event)
}

// Returns an id that's above those here. Given the time, it's above those of deleted events too, so
// that a form in another tab can't take a new event for its own.
pub fn Logbook.unused_id(self, now_ms: Int) -> Int {
  claim result >= now_ms and every event in @events { event.id < result }

  max(now_ms, (@events.map(event => event.id).max() else 0) + 1)
}

pub fn Logbook.add_event(edit self, event: Event) fails EventRefusal {
  require not @has_event(event.id)
  spec is_taken = any other in old @events { names_match(other.name, event.name) }
  claim succeeds == (old @events.size < max_events and not is_taken)
  claim @attempts == old @attempts
  claim if fails { @events == old @events } else { @events == old @events + [event] }
  claim if have_own_names(old @events) { have_own_names(@events) }

  if @events.size == max_events { fail EventRefusal.too_many }
  if @events.any(other => names_match(other.name, event.name)) { fail EventRefusal.name_taken }

  @events.push(event)
}

// Gives the event that has this id the name, the unit and the direction.
pub fn Logbook.change_event(edit self, changed: Event) fails EventRefusal {
  spec is_taken = any other in old @events {
    other.id != changed.id and names_match(other.name, changed.name)
  }

  claim succeeds == ((old self).has_event(changed.id) and not is_taken)
  claim @attempts == old @attempts and @events.size == old @events.size
  claim every i, event in old @events {
    @events[i] == if succeeds and event.id == changed.id { changed } else { event }
  }

  claim if have_own_names(old @events) { have_own_names(@events) }

  at = @events.find_where(event => event.id == changed.id) else fail EventRefusal.gone
  if @events.any(other => other.id != changed.id and names_match(other.name, changed.name)) {
    fail EventRefusal.name_taken
  }

  @events[at] = changed
}

// Removes all of an event's attempts.
pub fn Logbook.clear_event(edit self, id: Int) {
  claim @attempts == (old @attempts).filter(attempt => attempt.event != id)
  claim @events == old @events

  @attempts = @attempts.filter(attempt => attempt.event != id)
}

// Removes an event with its attempts. Returns false if it isn't there, or is the last.
pub fn Logbook.remove_event(edit self, id: Int) -> Bool {
  claim result == ((old self).has_event(id) and old @events.size > 1)
  claim result or self == old self
  claim if result {
    @events == (old @events).filter(event => event.id != id)
      and @attempts == (old @attempts).filter(attempt => attempt.event != id)
  }

  claim if have_own_names(old @events) { have_own_names(@events) }

  at = @events.find_where(event => event.id == id) else return false
  if @events.size == 1 { return false }
  @clear_event(id)
  _ = @events.remove(at)
  true
}
