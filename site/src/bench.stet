// Who's sitting out. This isn't saved, and it knows people only by the keys of their names.
import ./rules/absence { Absence }
import ./rules/attempt { Attempt }
import ./rules/club
import ./rules/names { name_key }

var absences = List<Absence>()

// Two who were both out are one once they've been joined.
pub live absent_keys = Set.of(@absences.map(one => one.key))

pub fn sit_out(performer: Str) {
  key = name_key(performer)
  if not @absent_keys.has(key) { @absences.push(Absence { key }) }
}

pub fn bring_back(performer: Str) { @absences.retain(one => one.key != name_key(performer)) }

pub fn bring_everyone_back() { @absences.clear() }

// The store calls this as the names change, so that nobody comes back even for a frame.
pub fn follow_renames(before: [Attempt], after: [Attempt]) {
  @absences = absence.follow_renames(@absences, before, after)
}
