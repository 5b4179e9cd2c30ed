// The lemmas that the claims in peel.stet need.
part of peel

// Whether each layer has the attempts that are at its places in the history.
spec fn is_laid_out(mountain: [Layer], places: [List<Size>], history: [Attempt]) -> Bool {
  mountain.size == places.size and every depth, layer in mountain {
    layer.attempts.size == places[depth].size
      and every i, at in places[depth] { at < history.size and layer.attempts[i] == history[at] }
  }
}

proof fn peeling_shares_out(
  mountain: [Layer],
  places: [List<Size>],
  history: [Attempt],
  attempts: [Attempt],
) {
  require is_laid_out(mountain, places, history), is_permutation(history, attempts)
  require every layer in places { not layer.is_empty() }
  require every at in 0..history.size {
    any layer in places { layer.has(at) }
  }

  require every attempt: Attempt {
    places.sum(layer => layer.count(at => history.get(at) == attempt)) == history.count_of(attempt)
  }

  claim shares_out(mountain, attempts)

  prove every attempt: Attempt {
    mountain.sum(layer => layer.attempts.count_of(attempt)) == attempts.count_of(attempt)
  } by {
    counted_by_place(mountain, places, history, attempt)
  }
}

// An attempt is in the layers as often as their positions point at it.
proof fn counted_by_place(
  mountain: [Layer],
  places: [List<Size>],
  history: [Attempt],
  attempt: Attempt,
) {
  require is_laid_out(mountain, places, history)
  claim mountain.sum(layer => layer.attempts.count_of(attempt))
    == places.sum(layer => layer.count(at => history.get(at) == attempt))

  if mountain.size > 0 {
    counted_by_place(mountain[1..], places[1..], history, attempt)
  }
}

// Turns what `depths` and `layers` claim of positions into a fact about the attempts themselves.
proof fn peeling_makes_terraces(
  mountain: [Layer],
  places: [List<Size>],
  depth_of: [Size],
  history: [Attempt],
  goal: Goal,
) {
  require is_laid_out(mountain, places, history)
  require depths(history, goal) returns _, depths(history, goal) == depth_of
  require layers(history, goal) returns _, layers(history, goal) == places
  require every later in 0..history.size {
    every earlier in 0..later { not history[later].is_before(history[earlier], goal) }
  }

  claim is_terraced(mountain, goal)

  prove every at in 0..history.size {
    every upper in 0..depth_of[at] {
      any earlier in 0..at {
        depth_of[earlier] == upper and history[earlier].hides(history[at], goal)
      }
    }
  }
}
