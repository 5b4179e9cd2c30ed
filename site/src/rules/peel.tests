import ./attempt { Score }
import ./examples { Try, generated, history }

fn layers_of(scores: [Int], goal: Goal = :highest) -> List<List<Size>> {
  layers(history(List.filled_by(scores.size, day => ("Ann", day, scores[day]))), goal)
}

expect layers_of([]).is_empty()
expect layers_of([5, 9, 6, 7, 4, 10]) == [[0, 1, 5], [2, 3], [4]]
expect layers_of([5, 9, 6, 7, 4, 10], :lowest) == [[0, 4], [1, 2], [3], [5]]

test "each tie sinks one layer further" { expect layers_of([7, 7, 7]) == [[0], [1], [2]] }

test "attempts count by date, then from the best, then by their order of entry" {
  attempts = history([("Cy", 9, 7), ("Eve", 2, 4), ("Bo", 2, 5), ("Ann", 2, 5), ("Di", 2, 6)])
  expect in_order(attempts, :highest).map(one => one.performer) == ["Di", "Bo", "Ann", "Eve", "Cy"]
  expect in_order(attempts, :lowest).map(one => one.performer) == ["Eve", "Bo", "Ann", "Di", "Cy"]
}

test "the lowest and highest scores there are can share a day" {
  middle = history([("Ann", 0, 0)])[0]
  low = Attempt { ..middle, id: 1, score: Score.units(Int.min_value()) }
  high = Attempt { ..middle, id: 2, score: Score.units(Int.max_value()) }
  expect in_order([middle, low, high], :highest) == [high, middle, low]
  expect in_order([middle, low, high], :lowest) == [low, middle, high]
}

test "one pass gives what peeling by hand does" (tries: List<Try>, goal: Goal) {
  sign = if goal == :highest { 1 } else { -1 }
  var left = generated(tries), peeled = List<List<Attempt>>()
  while not left.is_empty() {
    records = left.filter(one => left.all(other => {
      lead = sign * (one.score.units - other.score.units)
      is_earlier_that_day = lead < 0 or (lead == 0 and other.id < one.id)
      is_earlier = other.date < one.date or (other.date == one.date and is_earlier_that_day)
      not is_earlier or lead > 0
    }))

    left.retain(one => not records.has(one))
    peeled.push(records.sorted_by(one => one.date))
  }

  expect peel(generated(tries), goal).map(layer => layer.attempts) == peeled
}
