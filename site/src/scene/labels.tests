import messages
import ../rules/examples { history }
import ../rules/peel { peel }
import ../rules/reigns { staircase }

with Intl = messages.English {}

fn named(rows: [(Str, Int, Int)]) -> List<Text> {
  attempts = history(rows)
  stairs = staircase(peel(attempts, :highest)[0], 99)
  labels(stairs, Frame.around(attempts, :highest, 99, 1064.0)).map(label => label.text)
}

test "where two names would collide, the longer reign keeps its own" {
  rows = [("Ann", 0, 0), ("Bo", 50, 50), ("Cy", 51, 51), ("Di", 53, 100)]
  expect named(rows) == ["Ann 0", "Di 100", "Cy 51"]
}

test "a name stays out of the margin" { expect named([("Ann", 0, 0), ("Bo", 1, 50)]) == ["Bo 50"] }
