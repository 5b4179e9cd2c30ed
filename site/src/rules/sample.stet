// The made-up club that a first visit shows. In the halling, a dancer kicks a hat off a raised
// stick.
import random
import time
import ./attempt { Attempt, Name, Score }
import ./club { Club, Entry, Event, Logbook, main_event }

// A dancer's best possible kick grows from `start` to `peak` centimeters over their years in the
// club.
table Dancer | full_name: Name  | from: Int | to: Int | start: Int | peak: Int {
  olav       | "Olav Brekke"    | 2008      | 2014    | 222        | 246
  kari       | "Kari Moen"      | 2008      | 2016    | 212        | 258
  nils       | "Nils Tveit"     | 2009      | 2013    | 228        | 253
  liv        | "Liv Dahl"       | 2009      | 2022    | 208        | 250
  ingrid     | "Ingrid Solheim" | 2012      | 2019    | 244        | 274
  jon        | "Jon Vik"        | 2015      | 2022    | 236        | 280
  aase       | "Åse Lie"        | 2016      | 2025    | 238        | 278
  sunniva    | "Sunniva Berg"   | 2018      | 2026    | 240        | 284
  amir       | "Amir Haddad"    | 2020      | 2026    | 234        | 286
  per        | "Per Rustad"     | 2017      | 2026    | 216        | 252
  tuva       | "Tuva Eide"      | 2023      | 2026    | 220        | 258
}

pub const sample = Club { name: "Fjellbygda Hat Kickers", logbook: sample_logbook() }

// The sample, with another id for its event.
pub fn sample_with(event: Int) -> Club {
  var logbook = Logbook(Event { ..sample.logbook.events[0], id: event })
  entries = sample.logbook.attempts.map(one => Entry {
    event,
    performer: one.performer,
    date: one.date,
    score: one.score,
  })

  if not logbook.add(entries) { panic("the sample is too large") }
  Club { ..sample, logbook }
}

// Whether the club has one event with just these attempts, whatever its settings.
pub fn has_sample_attempts(club: Club) -> Bool {
  club.logbook.events.size == 1
    and club.logbook.attempts.map(one => Attempt { ..one, event: 0 }) == sample.logbook.attempts
}

// Whether it has the sample's settings too, except perhaps for the closing date.
pub fn is_untouched_sample(club: Club) -> Bool {
  club.name == sample.name
    and Event { ..club.logbook.events[0], id: 0 } == sample.logbook.events[0]
    and has_sample_attempts(club)
}

fn sample_logbook() -> Logbook {
  // A guest kicks once, at midsummer. Eight years on that's tied, and it takes ten to beat.
  var kicks: List<Entry> = [
    kick("Torleif Haugen", 2013, 6, 23, 281),
    kick("Åse Lie", 2021, 10, 9, 281),
    kick("Sunniva Berg", 2023, 5, 17, 285),
    kick("Amir Haddad", 2025, 3, 15, 291),
  ]

  var rng = random.new(7)
  for dancer in Dancer.all { kicks.append(career(dancer, edit rng)) }

  var logbook = Logbook(main_event(0, "cm", :highest))
  if not logbook.add(kicks.sorted_by(entry => entry.date)) { panic("the sample is too large") }
  logbook
}

// Each year has a spring, a summer and an autumn meet.
fn career(dancer: Dancer, edit rng: random.Rng) -> List<Entry> {
  meets = (dancer.to - dancer.from + 1) * 3
  var kicks = List<Entry>()
  for meet in 0..meets {
    best = dancer.start + (dancer.peak - dancer.start) * meet / (meets - 1)
    height = best - min(rng.below(22), rng.below(22))
    month = meet % 3 * 4 + rng.between(1, 4)
    kicks.push(kick(dancer.full_name, dancer.from + meet / 3, month, rng.between(1, 28), height))
  }

  kicks
}

fn kick(performer: Name, year: Int, month: Int, day: Int, height: Int) -> Entry {
  date = time.Date.of(year, month, day) else panic("the sample has a date that doesn't exist")
  Entry { event: 0, performer, date, score: Score.units(height * 1000) }
}
