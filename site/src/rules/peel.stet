// Peeling takes away the records, then the records of what's left, and so on until nothing is.
// Layer 0 is the first to go.
import ./attempt { Attempt, Goal, in_order, is_in_order }

pub type Layer { pub readonly attempts: List<Attempt> = [] }
  claim is_in_order(@attempts)

// Returns every layer, from the top down. The attempts may come in any order.
pub fn peel(attempts: [Attempt], goal: Goal) -> List<Layer> {
  spec history = in_order(attempts)
  claim result.map(layer => layer.attempts)
    == layers(history, goal).map(layer => layer.map(at => history[at]))

  ordered = in_order(attempts)
  layers(ordered, goal).map(layer => Layer { attempts: layer.map(at => ordered[at]) })
}

// Returns the layer at this depth, which is empty if the mountain doesn't go down so far.
pub fn layer_at(mountain: [Layer], depth: Size) -> Layer {
  claim if depth < mountain.size { result == mountain[depth] } else { result.attempts.is_empty() }

  mountain.get(depth) else Layer {}
}

// Whether the attempt at `at` strictly beats every earlier one that's still there once `peeled`
// layers have gone.
spec fn beats_the_rest(
  attempts: [Attempt],
  goal: Goal,
  depths: [Size],
  at: Int,
  peeled: Int,
) -> Bool {
  require 0 <= at < attempts.size and depths.size == attempts.size

  every earlier in 0..at {
    depths[earlier] < peeled or goal.beats(attempts[at].score, attempts[earlier].score)
  }
}

// Returns the number of each attempt's layer. They have to be in the order in which they happened.
//
// One pass is enough, since an attempt lands in the first layer whose holder it beats. No holder
// beats the one above, so a binary search finds that layer.
fn depths(attempts: [Attempt], goal: Goal) -> List<Size> {
  claim result.size == attempts.size

  // An attempt is a record once the layers above its own have gone, and no sooner.
  claim every at in 0..attempts.size { beats_the_rest(attempts, goal, result, at, result[at]) }
  claim every at in 0..attempts.size {
    every peeled in 0..result[at] { not beats_the_rest(attempts, goal, result, at, peeled) }
  }

  // Nobody is ever unseated by an equal score.
  claim every later in 0..attempts.size {
    every earlier in 0..later {
      attempts[later].score != attempts[earlier].score or result[later] > result[earlier]
    }
  }

  var found = List<Size>(), holders = List<Size>()
  for at, attempt in attempts {
    invariant found.size == at
    invariant every d in 0..holders.size { holders[d] < at and found[holders[d]] == d }
    invariant every i in 0..at { found[i] < holders.size }

    // No attempt beats the holder of its own layer, or of one above.
    invariant every i in 0..at {
      every d in 0..=found[i] {
        not goal.beats(attempts[i].score, attempts[holders[d]].score)
      }
    }

    // Each attempt beats the earlier ones in its own layer and below.
    invariant every i in 0..at {
      every j in 0..i {
        found[j] < found[i] or goal.beats(attempts[i].score, attempts[j].score)
      }
    }

    // Each attempt was held down by one in the layer just above.
    invariant every i in 0..at {
      found[i] == 0 or any j in 0..i {
        found[j] == found[i] - 1 and not goal.beats(attempts[i].score, attempts[j].score)
      }
    }

    depth = holders.partition_point(holder => not goal.beats(attempt.score, attempts[holder].score))
    if depth == holders.size { holders.push(at) } else { holders[depth] = at }
    found.push(depth)
  }

  found
}

// Returns each layer's attempts, as their positions.
fn layers(attempts: [Attempt], goal: Goal) -> List<List<Size>> {
  spec depth_of = depths(attempts, goal)

  // Every attempt is in its own layer, just once, and is in no other.
  claim every at in 0..attempts.size { depth_of[at] < result.size and result[depth_of[at]].has(at) }
  claim every depth in 0..result.size {
    every at in result[depth] { at < attempts.size and depth_of[at] == depth }
  }

  claim every layer in result {
    every i in 1..layer.size { layer[i - 1] < layer[i] }
  }

  var found = List<List<Size>>()
  for at, depth in depths(attempts, goal) {
    if depth == found.size { found.push([]) }
    found[depth].push(at)
  }

  found
}
