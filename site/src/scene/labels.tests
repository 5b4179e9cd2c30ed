import messages
import time
import ../rules/examples { history }
import ../rules/peel { peel }
import ../rules/reigns { staircase }
import ../rules/rivals { without }
import ../rules/sample { sample }

with Intl = messages.English {}

fn named(rows: [(Str, Int, Int)]) -> List<Text> {
  attempts = history(rows)
  stairs = staircase(peel(attempts, :highest)[0], 99)
  frame = Frame.around(attempts, :highest, 99, 1064.0)
  labels(stairs, frame).map(label => {
    is_above = label.y < frame.y(attempts[label.id].score)
    if is_above { label.text } else { "{label.text} beneath" }
  })
}

test "where two names would collide, the longer reign keeps its place" {
  rows = [("Ann", 0, 0), ("Bo", 50, 50), ("Cy", 51, 51), ("Di", 53, 100)]
  expect named(rows) == ["Ann 0", "Di 100", "Cy 51", "Bo 50 beneath"]
}

test "a name stays out of the margin" {
  expect named([("Ann", 0, 0), ("Bo", 1, 50)]) == ["Bo 50", "Ann 0 beneath"]
}

test "someone is named again when they win the record back, and not when they beat their own" {
  rows = [("Ann", 0, 0), ("Ann", 40, 10), ("Bo", 60, 20), ("Ann", 85, 30)]
  expect named(rows) == ["Ann 0", "Bo 20", "10", "Ann 30"]
}

test "without Torleif, Åse's stair has her name at any width" {
  closing = time.Date { year: 2027, month: each(1, 12), day: 8 }.day_number()
  attempts = sample.logbook.attempts
  stairs = staircase(peel(without(attempts, ["Torleif Haugen"]), :highest)[0], closing)
  for width in 280..=1070 by 10 {
    found = labels(stairs, Frame.around(attempts, :highest, closing, F64(width)))
    expect found.any(label => label.text == "Åse Lie 281")
    expect 1 <= found.count(label => label.text.starts_with("Ingrid")) <= 2
    expect found.all(one => found.all(other => one == other or not overlap(one, other)))
  }
}
