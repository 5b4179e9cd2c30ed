// Peeling takes away the records, then the records of what's left, and so on until nothing is.
// Layer 0 is the first to go.
import ./attempt { Attempt, Goal, climbs, in_order, is_in_order }

part proofs/peel

pub type Layer { pub readonly attempts: List<Attempt> = [] }
  claim is_in_order(@attempts)
  // Two attempts from one day would make a champion of someone who lost on that day.
  claim @attempts.all_distinct(attempt => attempt.day())

// Returns every layer, from the top down. The attempts may come in any order.
pub fn peel(attempts: [Attempt], goal: Goal) -> List<Layer> {
  spec history = in_order(attempts, goal)
  claim result.map(layer => layer.attempts)
    == layers(history, goal).map(layer => layer.map(at => history[at]))
  claim shares_out(result, attempts)
  claim is_terraced(result, goal)

  ordered = in_order(attempts, goal)
  places = layers(ordered, goal)

  mountain = places.map(layer => Layer { attempts: layer.map(at => ordered[at]) })
  proof peeling_shares_out(mountain, places, ordered, attempts)
  proof peeling_makes_terraces(mountain, places, depths(ordered, goal), ordered, goal)
  mountain
}

// No attempt is lost, repeated or made up, and no layer is empty.
pub spec fn shares_out(mountain: [Layer], attempts: [Attempt]) -> Bool {
  is_each_once = every attempt: Attempt {
    mountain.sum(layer => layer.attempts.count_of(attempt)) == attempts.count_of(attempt)
  }

  has_all = every attempt in attempts {
    any layer in mountain { layer.attempts.has(attempt) }
  }

  has_no_other = every layer in mountain {
    every attempt in layer.attempts { attempts.has(attempt) }
  }

  is_each_once
    and has_all
    and has_no_other
    and every layer in mountain { not layer.attempts.is_empty() }
}

// Each layer has the records of what's left once those above it have gone, and nothing else.
pub spec fn is_terraced(mountain: [Layer], goal: Goal) -> Bool {
  has_only_records = every lower in 0..mountain.size {
    every upper in 0..=lower {
      every attempt in mountain[upper].attempts {
        attempt.is_record(mountain[lower].attempts, goal)
      }
    }
  }

  hides_the_rest = every lower in 0..mountain.size {
    every upper in 0..lower {
      every attempt in mountain[lower].attempts {
        any holder in mountain[upper].attempts { holder.hides(attempt, goal) }
      }
    }
  }

  has_only_records and hides_the_rest and every layer in mountain { climbs(layer.attempts, goal) }
}

// Returns the layer at this depth, which is empty if the mountain doesn't go down so far.
pub fn layer_at(mountain: [Layer], depth: Size) -> Layer {
  claim if depth < mountain.size { result == mountain[depth] } else { result.attempts.is_empty() }

  mountain.get(depth) else Layer {}
}

// Whether the attempt at `at` strictly beats every earlier one that's still there once `peeled`
// layers have gone.
spec fn beats_the_rest(
  attempts: [Attempt],
  goal: Goal,
  depths: [Size],
  at: Int,
  peeled: Int,
) -> Bool {
  require 0 <= at < attempts.size and depths.size == attempts.size

  every earlier in 0..at {
    depths[earlier] < peeled or goal.beats(attempts[at].score, attempts[earlier].score)
  }
}

// Returns the number of each attempt's layer. They have to be in the order in which they count.
//
// One pass is enough, since an attempt lands in the first layer whose holder it beats. No holder
// beats the one above, so a binary search finds that layer.
fn depths(attempts: [Attempt], goal: Goal) -> List<Size> {
  claim result.size == attempts.size

  // An attempt is a record once the layers above its own have gone, and no sooner.
  claim every at in 0..attempts.size { beats_the_rest(attempts, goal, result, at, result[at]) }
  claim every at in 0..attempts.size {
    every peeled in 0..result[at] { not beats_the_rest(attempts, goal, result, at, peeled) }
  }

  // Each layer above an attempt's own has an earlier one that it didn't beat.
  claim every at in 0..attempts.size {
    every above in 0..result[at] {
      any earlier in 0..at {
        result[earlier] == above and not goal.beats(attempts[at].score, attempts[earlier].score)
      }
    }
  }

  // Nobody is ever unseated by an equal score.
  claim every later in 0..attempts.size {
    every earlier in 0..later {
      attempts[later].score != attempts[earlier].score or result[later] > result[earlier]
    }
  }

  var found = List<Size>(), holders = List<Size>()
  for at, attempt in attempts {
    invariant every d in 0..holders.size { holders[d] < at and found[holders[d]] == d }
    invariant every i in 0..at { found[i] < holders.size }

    // No attempt beats the holder of its own layer, or of one above.
    invariant every i in 0..at {
      every d in 0..=found[i] {
        not goal.beats(attempts[i].score, attempts[holders[d]].score)
      }
    }

    // Each attempt beats the earlier ones in its own layer and below.
    invariant every i in 0..at {
      every j in 0..i {
        found[j] < found[i] or goal.beats(attempts[i].score, attempts[j].score)
      }
    }

    // Each attempt was held down by one in every layer above.
    invariant every i in 0..at {
      every d in 0..found[i] {
        any j in 0..i {
          found[j] == d and not goal.beats(attempts[i].score, attempts[j].score)
        }
      }
    }

    depth = holders.partition_point(holder => not goal.beats(attempt.score, attempts[holder].score))
    if depth == holders.size { holders.push(at) } else { holders[depth] = at }
    found.push(depth)
  }

  found
}

// Returns each layer's attempts, as their positions.
fn layers(attempts: [Attempt], goal: Goal) -> List<List<Size>> {
  spec depth_of = depths(attempts, goal)

  // Every attempt is in its own layer, just once, and is in no other.
  claim every at in 0..attempts.size { depth_of[at] < result.size and result[depth_of[at]].has(at) }
  claim every depth in 0..result.size {
    every at in result[depth] { at < attempts.size and depth_of[at] == depth }
  }

  claim every layer in result { not layer.is_empty() }
  claim every layer in result {
    every later in 0..layer.size {
      every earlier in 0..later { layer[earlier] < layer[later] }
    }
  }

  claim every attempt: Attempt {
    result.sum(layer => layer.count(at => attempts.get(at) == attempt))
      == attempts.count_of(attempt)
  }

  var found = List<List<Size>>()
  for at, depth in depths(attempts, goal) {
    invariant every attempt: Attempt {
      found.sum(layer => layer.count(i => attempts.get(i) == attempt))
        == attempts[..at].count_of(attempt)
    }

    if depth == found.size { found.push([]) }
    found[depth].push(at)
  }

  found
}
