import ../rules/examples { history }
import ../rules/peel { peel }
import ../rules/reigns { staircase }

// At this width the days are spread over 1,000 pixels, and the scores over 370.
fn frame_of(attempts: [Attempt], closing: DayNumber, goal: Goal = :highest) -> Frame {
  Frame.around(attempts, goal, closing, 1064.0)
}

fn labels(ticks: [Tick]) -> Text { ticks.map(tick => tick.label).join(", ") }

test "a staircase climbs from the first day to the end of the last" {
  attempts = history([("Ann", 0, 10), ("Bo", 25, 15), ("Cy", 50, 20)])
  stairs = staircase(peel(attempts, :highest)[0], 99)
  expect frame_of(attempts, 99).rock(stairs) == "M46 426H296V241H546V56H1046V470H46Z"
}

test "when the lowest score wins, it's at the top" {
  frame = frame_of(history([("Ann", 0, 10), ("Bo", 1, 20)]), 9, :lowest)
  expect (frame.y(10), frame.y(20)) == (56.0, 426.0)
}

test "one attempt on the closing day fills the width, halfway up" {
  attempts = history([("Ann", 5, 10)])
  expect frame_of(attempts, 5).outline(staircase(peel(attempts, :highest)[0], 5)) == "M46 241H1046"
}

test "scores are marked at round numbers" {
  expect labels(frame_of(history([("A", 0, 203), ("B", 1, 291)]), 9).score_ticks())
    == "220, 240, 260, 280"
  expect labels(frame_of(history([("A", 0, -1), ("B", 1, 1)]), 9).score_ticks())
    == "-1.0, -0.5, 0.0, 0.5, 1.0"
  expect labels(frame_of(history([("A", 0, 0), ("B", 1, 1_500_000)]), 9).score_ticks())
    == "0, 500K, 1M, 1.5M"
}

test "dates are marked by day, month or year" {
  attempts = history([("Ann", 10, 1)])
  expect labels(frame_of(attempts, 12).date_ticks()) == "Jan 11, Jan 12, Jan 13"
  expect labels(frame_of(attempts, 100).date_ticks()) == "Feb 1970, Mar 1970, Apr 1970"
  expect labels(frame_of(attempts, 1200).date_ticks()) == "1971, 1972, 1973"
}

test "any attempts fit in the picture" (attempts: List<Attempt>, goal: Goal) {
  frame = frame_of(attempts, attempts.map(one => one.day()).max() else 0, goal)
  expect attempts.all(
    one => 46.0 <= frame.x(one.day()) <= 1046.0 and 56.0 <= frame.y(one.score) <= 426.0
  )
  expect 1 <= frame.date_ticks().size <= 13 and frame.score_ticks().size <= 7
}

test "a mark says the score at its height, briefly" (low: Score, spread: u32, goal: Goal) {
  high = low.checked_add(Score.units(spread)) else low
  attempt = history([("Ann", 0, 0)])[0]
  frame = frame_of([Attempt { ..attempt, score: low }, Attempt { ..attempt, score: high }], 9, goal)
  per_pixel = (frame.best - frame.worst) / 370.0
  for tick in frame.score_ticks() {
    said = tick.label.replace("K", "e3").replace("M", "e6").replace("B", "e9").to_float()
      else panic("a mark isn't a number")

    // A float has about 15 digits, which for the very largest scores is more than a pixel.
    error = said - (frame.best - (tick.at - 56.0) * per_pixel)
    expect error.abs() <= per_pixel.abs() + said.abs() * 1e-15
    expect tick.label.size <= said.to_fixed(3).size
  }
}
