// Each performer's color. style.css has a class for each, from ink-0 up.
import ./rules/attempt { Attempt }
import ./store

const ink_count = 12

live inks = dealt(store.attempts)

pub fn of(performer: Str) -> Int { @inks.get(performer) else 0 }

// Colors are dealt in the order of entry, so that a newcomer doesn't change anyone else's.
fn dealt(attempts: [Attempt]) -> Map<Text, Int> {
  var found = Map<Text, Int>()
  for attempt in attempts {
    if not found.has(attempt.performer) { found[attempt.performer] = found.size % ink_count }
  }

  found
}

pub view Performer(name: Str) {
  <span class="performer ink-{of(name)}">{name}</span>
}
