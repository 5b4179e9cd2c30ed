import time
import ./examples { history }
import ./peel { layer_at, peel }

fn reigns(rows: [(Str, Int, Int)], closing: DayNumber) -> List<Text> {
  stairs = staircase(layer_at(peel(history(rows), :highest), 0), closing)
  stairs.map(stair => "{stair.attempt.performer} {stair.days()}")
}

expect reigns([], 10).is_empty()

test "a tie leaves the holder in place" {
  expect reigns([("Ann", 0, 5), ("Bo", 3, 5), ("Cy", 7, 6)], 10) == ["Ann 7", "Cy 3"]
}

test "a score that's beaten on its own day never reigns" {
  expect reigns([("Ann", 2, 5), ("Bo", 2, 6)], 10) == ["Bo 8"]
}

test "reigns stop at the closing day" {
  rows = [("Ann", 2, 5), ("Bo", 8, 6)]
  expect reigns(rows, 8) == ["Ann 6", "Bo 0"]
  expect reigns(rows, 7) == ["Ann 5"]
  expect reigns(rows, 1).is_empty()
}

test "a leap day counts, and so do the ends of the calendar" {
  expect reigns([("Ann", day("2024-02-28"), 1)], day("2024-03-01")) == ["Ann 2"]
  expect reigns([("Ann", day("0000-01-01"), 1)], day("9999-12-31")) == ["Ann 3652424"]
}

fn day(text: Str) -> DayNumber {
  (time.Date.parse(text) else panic("not a date")).day_number()
}
