import ./examples { Try, generated, history }

fn layers_of(scores: [Int], goal: Goal = :highest) -> List<List<Size>> {
  layers(history(scores.map(score => ("Ann", 0, score))), goal)
}

expect layers_of([]).is_empty()
expect layers_of([5, 9, 6, 7, 4, 10]) == [[0, 1, 5], [2, 3], [4]]
expect layers_of([5, 9, 6, 7, 4, 10], :lowest) == [[0, 4], [1, 2], [3], [5]]

test "each tie sinks one layer further" { expect layers_of([7, 7, 7]) == [[0], [1], [2]] }

test "attempts count by date, and on one day by their order of entry" {
  attempts = history([("Cy", 9, 1), ("Bo", 2, 5), ("Ann", 2, 5)])
  expect attempts.map(attempt => attempt.performer) == ["Bo", "Ann", "Cy"]
}

test "one pass gives what peeling by hand does" (tries: List<Try>, goal: Goal) {
  attempts = generated(tries)
  heights = attempts.map(one => if goal == :highest { one.score.units } else { -one.score.units })
  var left = List.filled_by(attempts.size, at => Size(at)), peeled = List<List<Size>>()
  while not left.is_empty() {
    records = left.filter(at => left.all(other => other >= at or heights[other] < heights[at]))
    left.retain(at => not records.has(at))
    peeled.push(records)
  }

  expect layers(attempts, goal) == peeled
}
