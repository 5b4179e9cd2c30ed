import ./examples { Small, Try, Who, generated, history }
import ./peel { peel }

fn summary(what_if: WhatIf) -> Text {
  "{what_if.standing.performer} {what_if.standing.days} without {what_if.rival}"
}

test "one great result hides two near champions" {
  attempts = history([("Ann", 0, 5), ("Bo", 10, 9), ("Cy", 15, 6), ("Di", 70, 7), ("Cy", 90, 8)])
  found = rivalries(attempts, :highest, 100)
  expect found.map(one => "{one.rival.performer} {one.rival.days}") == ["Bo 90", "Ann 10"]
  expect longest_reign(found, :highest).map(summary) == "Bo 90 without Ann"
  expect near_champions(found).map(summary) == ["Cy 65 without Bo", "Di 20 without Bo"]
}

test "a near champion comes once, with the rival who cost them most" {
  attempts = history([("Ann", 0, 5), ("Cy", 1, 4), ("Bo", 50, 9), ("Cy", 90, 8)])
  expect near_champions(rivalries(attempts, :highest, 101)).map(summary) == ["Cy 49 without Ann"]
}

test "a brief reign doesn't stop someone from being a near champion" {
  attempts = history([("Ann", 0, 5), ("Bo", 10, 9)])
  expect near_champions(rivalries(attempts, :highest, 20)).is_empty()
  expect near_champions(rivalries(attempts, :highest, 21)).map(summary) == ["Ann 21 without Bo"]
}

test "of two level reigns, the one that gains more is named" {
  attempts = history([("Ann", 0, 5), ("Bo", 4, 9), ("Cy", 4, 8)])
  expect longest_reign(rivalries(attempts, :highest, 10), :highest).map(summary)
    == "Cy 6 without Bo"
}

// Cy would have 15 days without Di, who ranks above Bo. Ann and Cy would each gain 5.
test "if they gain alike too, the earlier holder is named, whoever their rival is" {
  attempts = history([
    ("Ann", 0, 10), ("Bo", 10, 20), ("Cy", 15, 30), ("Fay", 15, 25), ("Di", 25, 40),
    ("Eve", 30, 35),
  ])
  expect longest_reign(rivalries(attempts, :highest, 31), :highest).map(summary)
    == "Ann 15 without Bo"
}

// Each really has 5 days, and would have 10 without the other.
test "if their first records are on one day too, the better one is named" {
  (goal, sign) = each((Goal.highest, 1), (Goal.lowest, -1))
  attempts = history([("Ann", 0, sign), ("Bo", 0, 2 * sign), ("Ann", 5, 3 * sign)])
  expect longest_reign(rivalries(attempts, goal, 10), goal).map(summary) == "Bo 10 without Ann"
}

test "level champions stand in the order of their first records" {
  attempts = history([("Cy", 0, 1), ("Bo", 1, 2), ("Ann", 3, 3), ("Cy", 5, 4)])
  expect rivalries(attempts, :highest, 6).map(one => one.rival.performer) == ["Cy", "Bo", "Ann"]
}

test "a lone performer has no rival" {
  expect longest_reign(rivalries(history([("Ann", 0, 5)]), :highest, 9), :highest) is none
  expect longest_reign(rivalries([], :highest, 9), :highest) is none
}

// Asks who holds the record at the end of each day before the closing one.
fn days_by_calendar(attempts: [Attempt], goal: Goal, closing: Int, performer: Str) -> Int {
  sign = if goal == :highest { -1 } else { 1 }
  var days = 0
  for day in 0..closing {
    so_far = attempts.filter(one => one.day() <= day)
    best = so_far.min_by(one => (sign * one.score.units, one.day(), one.id)) else continue
    if best.performer == performer { days += 1 }
  }

  days
}

test "reigns match a walk through the calendar" (tries: List<Try>, goal: Goal, closing: Small) {
  attempts = generated(tries).reversed()
  for one in rivalries(attempts, goal, closing) {
    expect one.rival.days == days_by_calendar(attempts, goal, closing, one.rival.performer)
    rest = attempts.filter(attempt => attempt.performer != one.rival.performer)
    for who in Who.all {
      days = one.others.filter(other => other.performer == who.name).sum(other => other.days)
      expect days == days_by_calendar(rest, goal, closing, who.name)
    }
  }
}

test "near champions match the calendar too" (tries: List<Try>, goal: Goal, closing: Small) {
  attempts = generated(tries).reversed()
  found = near_champions(rivalries(attempts, goal, closing))
  for who in Who.all {
    real = days_by_calendar(attempts, goal, closing, who.name)

    // This leaves out everyone in turn, and not just the champions.
    var lost = 0
    for rival in Who.all {
      rest = attempts.filter(attempt => attempt.performer != rival.name)
      lost = max(lost, days_by_calendar(rest, goal, closing, who.name) - real)
    }

    listed = found.filter(one => one.standing.performer == who.name)
    expected: List<Int> = if lost > real { [real + lost] } else { [] }
    expect listed.map(one => one.standing.days) == expected
  }
}

test "only a champion's absence changes the records" (tries: List<Try>, goal: Goal, who: Who) {
  attempts = generated(tries)
  real = records(attempts, goal, 20)
  is_champion = real.any(stair => stair.attempt.performer == who.name)
  expect (records(without(attempts, [who.name]), goal, 20) != real) == is_champion
}

// All that the rules say of a history, apart from its ids.
fn verdicts(tries: [Try], goal: Goal, closing: Int) -> List<Text> {
  attempts = generated(tries)
  found = rivalries(attempts, goal, closing)
  terraces = peel(attempts, goal)
    .map(layer => layer.attempts.map(one => "{one.performer} {one.date} {one.score}").join(", "))
  terraces
    + found.map(one => "{one.rival.performer} {one.rival.days}")
    + what_ifs(found).map(summary)
    + near_champions(found).map(summary)
    + [longest_reign(found, goal).map(summary) else "nobody"]
}

test "the order of entry matters only between equal scores on one day" (
  tries: List<Try>,
  goal: Goal,
  closing: Small,
) {
  // Sorts are stable, so these leave each day's ties in their order.
  sign = each(1, -1)
  reentered = tries.sorted_by(one => (sign * one.score, one.day))
  expect verdicts(reentered, goal, closing) == verdicts(tries, goal, closing)
}
