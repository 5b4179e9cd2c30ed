// What the visitor is looking at. None of this is saved, and none of it changes the logbook.
import ./rules/peel { layer_at, peel }
import ./rules/reigns { staircase }
import ./rules/rivals { without }
import ./store
import ./words

// This is enough to look like a mountain, and leaves some mist round its foot.
const terraces_at_first = 5

var wanted_terraces: Size = terraces_at_first
var wanted_depth: Size = 0
var sitting_out = List<Text>()

// Someone whose attempts have all been deleted is no longer missed.
pub live absent = @sitting_out.filter(name => store.attempts.any(one => one.performer == name))
pub live is_imagined = not @absent.is_empty()
pub live premise = if @is_imagined { "Without {words.people(@absent)}" } else { "As it happened" }

pub live real_mountain = peel(store.attempts, store.club.goal)
pub live mountain = peel(without(store.attempts, @absent), store.club.goal)

// The day up to which the picture is drawn.
pub live day = store.closing.day_number()

// How many layers had begun by the closing date, and how many of those are out of the mist.
pub live layer_count =
  @mountain.count(layer => layer.attempts.any(one => one.date <= store.closing))

pub live raised = min(@wanted_terraces, @layer_count)

// The layer whose stairs are named and counted.
pub live depth: Size = min(@wanted_depth, max(@raised, 1) - 1)

pub live staircases = @mountain[..@raised].map(layer => staircase(layer, @day))
pub live stairs = staircase(layer_at(@mountain, @depth), @day)
pub live real_stairs = staircase(layer_at(@real_mountain, @depth), @day)

// The first staircase that's still hidden. The mist begins beneath it.
pub live next_staircase = staircase(layer_at(@mountain, @raised), @day)

pub fn sit_out(performer: Str) {
  if not @sitting_out.has(performer) { @sitting_out.push(performer) }
}

pub fn bring_back(performer: Str) { @sitting_out.retain(name => name != performer) }

pub fn bring_everyone_back() { @sitting_out.clear() }
