// What an import does to a club.
import ./club {
  Club, Entry, Event, Logbook, Scoring, default_club_name, have_own_names, main_name, max_attempts,
  max_events,
}
import ./names { name_key }
import ./right_to_left { isolated }
import ./sample { is_untouched_sample }
import ./sheet_reading { BadRow, Sheet, SheetEvent, settings_differ }

// What makes way for a sheet.
pub type Scope = nothing | shown_attempts | attempts_and_other_events | whole_club

pub fn scope_of(club: Club, sheet: Sheet, replaces: Bool) -> Scope {
  // No attempt goes unless someone has asked for that.
  claim result == :nothing or replaces or club.logbook.attempts.is_empty()

  if sheet.events.is_empty() { return :nothing }
  logbook = club.logbook
  if sheet.settings is not none and (replaces or logbook.attempts.is_empty()) { return :whole_club }
  if replaces {
    names_events = sheet.events.any(event => event.name is not none)
    return if names_events { :attempts_and_other_events } else { :shown_attempts }
  }

  gives_way = logbook.events.size == 1
    and logbook.attempts.is_empty()
    and sheet.events.all(event => event.name is some(name) and logbook.event_named(name) is none)
  if gives_way { :attempts_and_other_events } else { :nothing }
}

// `chosen` has what was set in the form for new events, by their names' keys.
pub data Import { sheet: Sheet, scope: Scope, shown: Event, chosen: Map<Text, Scoring> = Map() }

pub fn Import.only_adds(self) -> Bool { @scope == :nothing }

// `event_ids` says where each of the sheet's events went, and `added` counts the new attempts.
pub data Outcome { club: Club, event_ids: List<Int>, added: Size }

pub type Refusal = bad_row(BadRow) | no_room(new_count: Size, room: Int) | event_gone

// Returns the club as the import leaves it. The form previews this, and the same is then saved.
pub fn Import.apply(self, club: Club, now_ms: Int) -> Outcome fails Refusal {
  require @scope == :nothing or not @sheet.events.is_empty()

  // Only a download that replaces the whole club moves the day on which reigns stop.
  claim if succeeds and @scope != :whole_club { result.club.closing == club.closing }

  // The claims of `merge_into` hold for this too, unless it replaces the untouched sample.
  claim if succeeds and (@only_adds() or not is_untouched_sample(club)) {
    @merge_into(club, now_ms) returns result
  }

  @merge_into(@without_sample(club), now_ms)
}

// When the sample is replaced, its name goes with its attempts. So does its unit, unless the sheet
// names events.
fn Import.without_sample(self, club: Club) -> Club {
  if @only_adds() or not is_untouched_sample(club) { return club }
  main = club.logbook.events[0]
  unit = if @scope == :shown_attempts { "" } else { main.unit }
  Club { ..club, name: default_club_name, logbook: Logbook(Event { ..main, unit }) }
}

// Takes away what the scope says, and then adds the events and the rows that are new.
fn Import.merge_into(self, club: Club, now_ms: Int) -> Outcome fails Refusal {
  require @scope == :nothing or not @sheet.events.is_empty()

  // An import that only adds leaves every event's settings, and every attempt, as they were.
  claim if succeeds and @scope == :nothing {
    has_events = every event in club.logbook.events { result.club.logbook.events.has(event) }
    has_events and every one in club.logbook.attempts { result.club.logbook.attempts.has(one) }
  }

  // One that replaces the shown event's attempts does the same for all else.
  claim if succeeds and @scope == :shown_attempts {
    has_events = every event in club.logbook.events { result.club.logbook.events.has(event) }
    has_events and every one in club.logbook.attempts {
      one.event == @shown.id or result.club.logbook.attempts.has(one)
    }
  }

  claim if succeeds and @scope != :whole_club {
    result.club.name == club.name and result.club.closing == club.closing
  }

  // Unless the whole club goes, an event that's named again is still the same one.
  claim if succeeds and @scope != :whole_club {
    every event in result.club.logbook.events {
      club.logbook.events.has(event) or club.logbook.event_named(event.name) is none
    }
  }

  claim if succeeds and have_own_names(club.logbook.events) {
    have_own_names(result.club.logbook.events)
  }

  first_id = club.logbook.unused_id(now_ms)
  var logbook = @what_stays(club, first_id), event_ids = List<Int>()
  for at, listed in @sheet.events {
    event_ids.push(find_or_add(edit logbook, @event_for(listed, club, first_id + at), listed.line))
  }

  entries = @sheet.rows.map(row => Entry {
    event: event_ids[row.event_at],
    performer: row.performer,
    date: row.date,
    score: row.score,
  })

  added = logbook.add_new(entries)
    else fail Refusal.no_room(logbook.new_among(entries).size, max_attempts - logbook.attempts.size)
  if @scope == :whole_club and @sheet.settings is some(settings) {
    Outcome {
      club: Club { name: settings.name, closing: settings.closing, logbook },
      event_ids,
      added,
    }
  } else {
    Outcome { club: Club { ..club, logbook }, event_ids, added }
  }
}

fn Import.what_stays(self, club: Club, first_id: Int) -> Logbook {
  if @scope is :attempts_and_other_events | :whole_club {
    return Logbook(@event_for(@sheet.events[0], club, first_id))
  }

  var logbook = copy club.logbook
  if @scope == :shown_attempts { logbook.clear_event(@shown.id) }
  logbook
}

// Returns the club's own event if that's the one, and otherwise makes one with this id.
fn Import.event_for(self, listed: SheetEvent, club: Club, id: Int) -> Event {
  if @scope != :whole_club {
    name = listed.name else return club.logbook.event(@shown.id) else fail Refusal.event_gone
    if club.logbook.event_named(name) is some(event) { return event }
  }

  name = listed.name else main_name
  scoring = listed.scoring else (@chosen.get(name_key(name)) else @shown.scoring())
  Event(id, name, scoring)
}

fn find_or_add(edit logbook: Logbook, event: Event, line: Int) -> Int {
  if logbook.event_named(event.name) is some(found) {
    // An older download that's pasted above a newer one can disagree with it about Main.
    if found.scoring() == event.scoring() { return found.id }
    fail Refusal.bad_row(settings_differ(event.name, line))
  }

  logbook.add_event(event) catch _ {
    reason =
      "a club can have up to {max_events} events, and “{isolated(event.name)}” would be one more"
    fail Refusal.bad_row(BadRow { line, reason })
  }

  event.id
}
