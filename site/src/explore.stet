// What the visitor is looking at. None of this is saved, and none of it changes the logbook.
import ./bench
import ./replay
import ./rules/club { max_attempts, spellings_in }
import ./rules/peel { layer_at, peel }
import ./rules/reigns { staircase }
import ./rules/rivals { without }
import ./shown
import ./store
import ./words

// This is enough to look like a mountain, and leaves some mist round its foot.
const terraces_at_first = 5

var wanted_terraces: Size = terraces_at_first
var wanted_depth: Size = 0

live spellings = spellings_in(shown.attempts)

// Someone whose attempts have all been deleted is no longer missed.
pub live absent = bench.absent_keys.keys().filter_map(key => @spellings.get(key))
pub live is_imagined = not @absent.is_empty()
pub live premise = if @is_imagined { "Without {words.people(@absent)}" } else { "As it happened" }

// With this many attempts, animation would only stutter.
pub live is_crowded = shown.attempts.size > 600

pub live real_mountain = peel(shown.attempts, shown.event.goal)
pub live mountain = peel(without(shown.attempts, @absent), shown.event.goal)

// How many layers had begun by the closing date, and how many of those are out of the mist.
pub live layer_count =
  @mountain.count(layer => layer.attempts.any(one => one.date <= store.closing))

pub live raised = min(@wanted_terraces, @layer_count)
pub live is_whole = @raised == @layer_count

// How many layers have been peeled off. The next one has its stairs named and counted.
pub live depth: Size = min(@wanted_depth, max(@raised, 1) - 1)
pub live can_peel = @depth + 1 < @layer_count

pub live staircases = @mountain[..@raised].map(layer => staircase(layer, replay.day))
pub live stairs = staircase(layer_at(@mountain, @depth), replay.day)
pub live real_stairs = staircase(layer_at(@real_mountain, @depth), replay.day)

// The first staircase that's still hidden. The mist begins beneath it.
pub live next_staircase = staircase(layer_at(@mountain, @raised), replay.day)

pub fn peel_one() {
  @wanted_depth = @depth + 1
  @wanted_terraces = max(@wanted_terraces, @wanted_depth + 1)
}

pub fn put_one_back() { @wanted_depth = max(@depth, 1) - 1 }

pub fn raise_to(count: Size) {
  raise_all.stop()
  @wanted_terraces = count

  // What has sunk into the mist isn't peeled again when it comes back out.
  @wanted_depth = @depth
}

// Puts back what was peeled, and raises the rest. A tall mountain comes several terraces at a time.
pub action raise_all() {
  skip if running

  @wanted_depth = 0
  while not @is_whole and not @is_crowded {
    @wanted_terraces = @raised + @layer_count.ceil_div(25)
    await sleep(110ms)
  }

  // It stays whole if more layers appear.
  @wanted_terraces = max_attempts
}

// Shows the records up to the closing date, with only this rival left out.
pub fn show_without(rival: Str) {
  bench.bring_everyone_back()
  bench.sit_out(rival)
  @wanted_depth = 0
  replay.finish()
  Window.scroll_into_view("picture")
}

pub fn show_event(id: Int) {
  shown.choose(id)
  bench.bring_everyone_back()
  @wanted_depth = 0
  replay.finish()
}

// Once the page has gone to the first event it stays there, even if another comes to be first.
task settle_on_an_event {
  restart on shown.is_standing_in

  if shown.is_standing_in { show_event(shown.event.id) }
}

pub fn start_over() {
  show_event(shown.event.id)
  raise_to(terraces_at_first)
}
