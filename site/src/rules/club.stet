// A club's logbook and its settings, which are all that the page saves.
import json { Json }
import locale
import time
import ./attempt { Attempt, Goal, Name, Score, have_own_ids }
import ./names { looks_blank, name_key, names_match, single_spaced }

part before_events
part events
part performers
part proofs/club

// Every attempt is drawn, and past this many the page is no longer quick.
pub const max_attempts = 3000

pub const max_club_name_chars = 60
pub const max_unit_chars = 12
pub const default_club_name = "My club"

pub data Club {
  name: Text,
  // With no closing date, reigns run to today.
  closing: time.Date? = none,
  logbook: Logbook,
}

pub Club is Json {
  is_saved = true
  version = 2
  fn upgrade(take old: ClubV1) -> Club { old.upgraded() }
}

// Reads a club that was saved, perhaps by a version of the page that told more names apart.
pub fn read_club(text: Str) -> Club? {
  claim (result is not none)
    == (json.try_decode<Club>(text) is some(saved) and have_own_names(saved.logbook.events))
  claim if result is some(club) { nobody_is_split(club.logbook.attempts) }
  claim if result is some(club) and json.try_decode<Club>(text) is some(saved) {
    Club { ..club, logbook: saved.logbook } == saved
      and club.logbook.events == saved.logbook.events
      and are_respelled(club.logbook.attempts, saved.logbook.attempts)
  }

  var club = try json.try_decode<Club>(text)
  if not names_differ(club.logbook.events) { return none }
  club.logbook.unite_spellings()
  club
}

// Returns false, and changes nothing, unless this is still the club that was `seen`.
pub fn Club.replace_if_unchanged(edit self, seen: Club, other: Club) -> Bool {
  if self != seen { return false }
  self = other
  true
}

// An attempt as someone typed it, before it has a place in the logbook.
pub data Entry { event: Int, performer: Name, date: time.Date, score: Score }

// What a row of a sheet and an attempt have in common if one is a copy of the other.
type Likeness { event: Int, performer: Text, date: time.Date, score: Score }

fn Entry.likeness(self) -> Likeness {
  Likeness { event: @event, performer: name_key(@performer), date: @date, score: @score }
}

fn likeness_of(attempt: Attempt) -> Likeness {
  Attempt { event, performer, date, score, .. } = attempt
  Entry { event, performer, date, score }.likeness()
}

spec fn Likeness.fits(self, event: Int, performer: Str, date: time.Date, score: Score) -> Bool {
  event == @event and name_key(performer) == @performer and date == @date and score == @score
}

spec fn Likeness.rows_in(self, entries: [Entry]) -> Int {
  entries.count(one => @fits(one.event, one.performer, one.date, one.score))
}

spec fn Likeness.attempts_in(self, attempts: [Attempt]) -> Int {
  attempts.count(one => @fits(one.event, one.performer, one.date, one.score))
}

// The event, date and score are stored as given. So is the name, unless one of the `others` is
// by the same performer, and then it's spelled as it is there.
spec fn Entry.is_stored_as(self, stored: Attempt, others: [Attempt]) -> Bool {
  key = name_key(@performer)
  is_known = any other in others { name_key(other.performer) == key }
  is_spelled_right = if is_known {
    any other in others { other.performer == stored.performer }
  } else {
    stored.performer == @performer
  }

  stored.event == @event
    and stored.date == @date
    and stored.score == @score
    and name_key(stored.performer) == key
    and is_spelled_right
}

// Reigns are added up by name, so a second spelling would split someone's days in two.
spec fn nobody_is_split(attempts: [Attempt]) -> Bool {
  every one in attempts {
    every other in attempts {
      name_key(one.performer) != name_key(other.performer) or one.performer == other.performer
    }
  }
}

// Whether nothing has changed but how names are spelled, and no spelling is new.
spec fn are_respelled(attempts: [Attempt], before: [Attempt]) -> Bool {
  attempts.size == before.size and every i, one in attempts {
    one == Attempt { ..before[i], performer: one.performer }
      and name_key(one.performer) == name_key(before[i].performer)
      and any other in before { other.performer == one.performer }
  }
}

pub type Logbook { pub readonly events: List<Event>, pub readonly attempts: List<Attempt> = [] }
  claim 1 <= @events.size <= max_events
  // No two events share an id, so every attempt is in exactly one.
  // allow(slow-guard): There are at most 50 events.
  claim every i in 0..@events.size {
    every j in 0..i { @events[i].id != @events[j].id }
  }
  // allow(slow-guard): There are at most 50 events.
  claim every attempt in @attempts {
    any event in @events { event.id == attempt.event }
  }
  claim @attempts.size <= max_attempts
  // No two attempts share an id, so it's always clear which of them was entered first.
  claim every i in 1..@attempts.size { @attempts[i - 1].id < @attempts[i].id }

pub Logbook is Json

// The claims about records suppose this of their attempts.
pub proof fn a_logbook_has_its_own_ids(logbook: Logbook) { claim have_own_ids(logbook.attempts) }

pub fn Logbook.new(first: Event) -> Logbook { Logbook { events: [first] } }

fn Logbook.has_events_for(self, entries: [Entry]) -> Bool {
  entries.all(entry => @has_event(entry.event))
}

// Adds all of the entries, or returns false and adds none if there isn't room or an event has gone.
pub fn Logbook.add(edit self, entries: [Entry]) -> Bool {
  spec before = old @attempts
  claim result
    == (before.size + entries.size <= max_attempts and (old self).has_events_for(entries))
  claim @events == old @events
  claim @attempts.size == before.size + if result { entries.size } else { 0 }
  claim every i in 0..before.size { @attempts[i] == before[i] }
  claim if result {
    every at in before.size..@attempts.size {
      entries[at - before.size].is_stored_as(@attempts[at], @attempts[..at])
    }
  }

  claim if nobody_is_split(before) { nobody_is_split(@attempts) }

  if @attempts.size + entries.size > max_attempts or not @has_events_for(entries) { return false }
  var spellings = spellings_in(@attempts)
  for done, entry in entries {
    invariant @attempts.size == before.size + done and are_the_spellings(spellings, @attempts)

    // Each entry so far took its spelling from the attempts before it, even those of this batch.
    invariant every at in before.size..@attempts.size {
      entries[at - before.size].is_stored_as(@attempts[at], @attempts[..at])
    }

    invariant if nobody_is_split(before) { nobody_is_split(@attempts) }

    id = (@attempts.last()?.id else 0) + 1
    performer = spellings.get_or_insert(name_key(entry.performer), entry.performer)
    @attempts.push(Attempt {
      id,
      event: entry.event,
      performer,
      date: entry.date,
      score: entry.score,
    })
  }

  true
}

// Returns the entries that aren't here yet. Each attempt accounts for one copy, from the first on.
pub fn Logbook.new_among(self, entries: [Entry]) -> List<Entry> {
  claim every like: Likeness {
    like.rows_in(result) == max(like.rows_in(entries) - like.attempts_in(@attempts), 0)
  }

  claim every entry in result { entries.has(entry) }
  claim result.is_empty()
    or any like: Likeness { like.rows_in(entries) > like.attempts_in(@attempts) }

  var unmatched = Map<Likeness, Int>(), found = List<Entry>()
  for at, attempt in @attempts {
    invariant every like: Likeness {
      (unmatched.get(like) else 0) == like.attempts_in(@attempts[..at])
    }

    unmatched.get_or_insert(likeness_of(attempt), 0) += 1
  }

  for at, entry in entries {
    invariant every like: Likeness {
      left = like.attempts_in(@attempts) - like.rows_in(entries[..at])
      (unmatched.get(like) else 0) == left and like.rows_in(found) == max(-left, 0)
    }

    edit copies = unmatched.get_or_insert(entry.likeness(), 0)
    copies -= 1
    if copies < 0 { found.push(entry) }
  }

  found
}

// Adds the entries that aren't here yet, and returns how many. If they don't all fit, or an event
// has gone, it adds nothing and returns none.
pub fn Logbook.add_new(edit self, entries: [Entry]) -> Size? {
  spec before = old @attempts
  spec fits = before.size + (old self).new_among(entries).size <= max_attempts
  claim (result is not none) == (fits and (old self).has_events_for(entries))
  claim @events == old @events
  claim @attempts.size == before.size + (result else 0)
  claim every i in 0..before.size { @attempts[i] == before[i] }

  // No row is lost, and none is doubled.
  claim result is none or every like: Likeness {
    like.attempts_in(@attempts) == max(like.attempts_in(before), like.rows_in(entries))
  }

  // The same sheet would add nothing a second time.
  claim result is none or @new_among(entries).is_empty()

  if not @has_events_for(entries) { return none }
  fresh = @new_among(entries)
  if not @add(fresh) { return none }
  prove every like: Likeness {
    like.attempts_in(@attempts) == like.attempts_in(before) + like.rows_in(fresh)
  } by {
    copies_add_up(like, @attempts, before, fresh)
  }

  fresh.size
}

// Returns false if the attempt is no longer there as it was, or the entry's event has gone. It
// keeps its place in the order of entry.
pub fn Logbook.correct(edit self, attempt: Attempt, entry: Entry) -> Bool {
  claim result == (old @attempts.has(attempt) and (old self).has_event(entry.event))
  claim @attempts.size == old @attempts.size and @events == old @events
  claim result or @attempts == old @attempts

  // Only somebody else's spelling can overrule the one that was typed.
  claim if result and (old @attempts).find(attempt) is some(at) {
    @attempts[at].id == attempt.id
      and entry.is_stored_as(
        @attempts[at],
        (old @attempts).filter(other => not names_match(other.performer, attempt.performer)),
      )
  }

  // If it's still the same performer's, their other attempts follow its spelling. Nothing else
  // changes.
  claim every i, other in old @attempts {
    follows = result
      and names_match(attempt.performer, entry.performer)
      and names_match(other.performer, entry.performer)
    other == attempt
      or @attempts[i]
        == if follows { Attempt { ..other, performer: entry.performer } } else { other }
  }

  claim if nobody_is_split(old @attempts) { nobody_is_split(@attempts) }

  at = @attempts.find(attempt) else return false
  if not @has_event(entry.event) { return false }
  others = @attempts.filter(other => not names_match(other.performer, attempt.performer))
  spellings = spellings_in(others)
  performer = spellings.get(name_key(entry.performer)) else entry.performer
  if names_match(attempt.performer, performer) {
    @attempts = @attempts.map(one => if names_match(one.performer, performer) {
      Attempt { ..one, performer }
    } else {
      one
    })
  }

  @attempts[at] = Attempt {
    id: attempt.id,
    event: entry.event,
    performer,
    date: entry.date,
    score: entry.score,
  }

  true
}

// Returns false if the attempt is no longer there as it was.
pub fn Logbook.remove(edit self, attempt: Attempt) -> Bool {
  claim result == old @attempts.has(attempt)
  claim @attempts == (old @attempts).filter(other => other != attempt) and @events == old @events

  at = @attempts.find(attempt) else return false
  _ = @attempts.remove(at)
  true
}

fn Logbook.unite_spellings(edit self) {
  claim nobody_is_split(@attempts) and are_respelled(@attempts, old @attempts)
  claim @events == old @events

  spellings = spellings_in(@attempts)
  @attempts = @attempts.map(one => Attempt { ..one, performer: spellings[name_key(one.performer)] })
}

// Someone who types "åse" means the Åse who's already in the logbook, so a name keeps its spelling.
pub fn spellings_in(attempts: [Attempt]) -> Map<Text, Name> {
  claim are_the_spellings(result, attempts)

  Map.of(attempts, attempt => (name_key(attempt.performer), attempt.performer))
}

spec fn are_the_spellings(spellings: Map<Text, Name>, attempts: [Attempt]) -> Bool {
  has_all = every attempt in attempts { spellings.has(name_key(attempt.performer)) }
  has_all and every key, name in spellings {
    name_key(name) == key and any attempt in attempts { attempt.performer == name }
  }
}
