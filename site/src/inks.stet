// Each performer's color. style.css has a class for each, from ink-0 up.
import ./explore
import ./rules/attempt { Attempt }
import ./rules/peel { layer_at }
import ./shown

const ink_count = 12

live inks = dealt(shown.attempts, layer_at(explore.real_mountain, 0).attempts)

pub fn of(performer: Str) -> Int { @inks.get(performer) else 0 }

// Colors are dealt in the order of entry, so that a newcomer doesn't change anyone else's.
fn dealt(attempts: [Attempt], records: [Attempt]) -> Map<Text, Int> {
  var found = Map<Text, Int>()
  for attempt in attempts {
    if not found.has(attempt.performer) { found[attempt.performer] = found.size % ink_count }
  }

  // While colors last, a champion who'd share one with an earlier champion takes the next that's
  // free.
  var taken = Set<Int>()
  for champion in Set.of(records.map(record => record.performer)) {
    if taken.size == ink_count { break }
    edit ink = found[champion]
    while not taken.add(ink) { ink = (ink + 1) % ink_count }
  }

  found
}

pub view Performer(name: Str) {
  <span class="performer ink-{of(name)}"><bdi>{name}</bdi></span>
}
