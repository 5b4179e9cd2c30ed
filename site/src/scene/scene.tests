import random
import test_tabs { css }
import time
import ../helpers { board, open_club, tip_at }
import ../rules/attempt { Name, Score }
import ../rules/club { Club }
import ../rules/examples { club_of, january_club, on_day, small_club }
import ../rules/sample { sample }

with test_tabs

test "each layer is drawn as a staircase" {
  tab = open_club(small_club())
  expect tab.count(css(".terrace")) == 3
  expect tab.attribute(css(".grid + .terrace .edge"), "d") == "M46 426H146V56H1046"
  expect tab.attribute(css(".grid + * + .terrace .edge"), "d") == "M246 241H746V56H1046"
  expect tab.attribute(css(".grid + * + * + .terrace .rock"), "d") == "M546 352H1046V470H546Z"
  expect tab.texts(css(".scores text")) == ["10", "12", "14", "16", "18", "20"]
  expect tab.texts(css(".dates text")) == ["Jan 2020", "Feb 2020", "Mar 2020", "Apr 2020"]
}

test "each attempt is drawn once, at its date and score" {
  set_time_limit(120s)
  tab = open_club(small_club())
  expect tab.count(css(".attempt")) == 5
  expect tab.count(css(`.attempt[transform="translate(246 241)"] circle`)) == 1
  expect tip_at(tab, 246.0, 241.0) == "Cy, 15 cm, Jan 21, 2020 · terrace 2"
}

test "the hat stands at the end of the highest stair" {
  tab = open_club(small_club())
  expect tab.attribute(css(".hat"), "transform") == "translate(1044 53)"
}

test "large scores that are close together can be read off the axis" {
  set_time_limit(120s)
  tab = open_club(club_of([("Ann", 0, 100_001), ("Bo", 1, 100_002)]))
  expect tab.texts(css(".scores text"))
    == ["100001.0", "100001.2", "100001.4", "100001.6", "100001.8", "100002.0"]
  edge = tab.bounding_box(css(".scene")).x
  expect tab.bounding_boxes(css(".scores text")).all(label => label.x >= edge)
}

test "after a peel, the ribbons name their terrace" {
  tab = open_club(small_club())
  tab.click("Peel a layer")
  expect tab.texts(css(".ribbon text")) == ["Terrace 2 · As it happened"]
  tab.click("Sit out Di")
  expect tab.texts(css(".ribbon text")) == ["Terrace 2 · As it happened", "Terrace 2 · Without Di"]
  tab.click("Put one back")
  expect tab.texts(css(".ribbon text")) == ["As it happened", "Without Di"]
}

test "a dot that's close to another names its own performer" {
  set_time_limit(120s)
  tab = open_club(january_club([("Bo", 0, 100), ("Ann", 0, 300), ("Cy", 20, 200), ("Di", 20, 198)]))
  expect tip_at(tab, 691.2, 241.0) == "Cy, 200 cm, Jan 21, 2020 · terrace 2"
  expect tip_at(tab, 691.2, 244.7) == "Di, 198 cm, Jan 21, 2020 · terrace 3"
}

const sample_closing = time.Date { year: 2027, month: 1, day: 8 }

fn middle_in_sample(date: Str, score: Score) -> (F64, F64) {
  picture = Frame.around(sample.logbook.attempts, :highest, sample_closing.day_number(), 1064.0)
  (picture.x(time.Date.parse(date)?.day_number() else panic("not a date")), picture.y(score))
}

test "so does one on a stair, and away from it the stair is still its holder's" {
  set_time_limit(3m)
  tab = open_club(Club { ..sample, closing: sample_closing })
  amir = middle_in_sample("2026-05-09", 280)
  expect tip_at(tab, amir.0, amir.1) == "Amir Haddad, 280 cm, May 9, 2026 · terrace 3"
  (x, y) = middle_in_sample("2021-10-09", 281)
  expect tip_at(tab, x, y) == "Åse Lie, 281 cm, Oct 9, 2021 · terrace 2"
  expect tip_at(tab, x + 5.0, y) == "Torleif Haugen, 281 cm, Jun 23, 2013 · 3,615 days"
  tab.pointer_down()
  tab.pointer_up()
  expect tab.is_visible("Bring back Torleif Haugen")
}

test "a dot on somebody else's stair sits nobody out, and keeps its tip when it's wound back" {
  set_time_limit(120s)
  tab = open_club(january_club([("Ann", 0, 300), ("Bo", 0, 100), ("Cy", 20, 300), ("Di", 35, 400)]))
  tip = "Cy, 300 cm, Jan 21, 2020 · terrace 2"
  expect tab.count(css(".attempt")) == 3 and tip_at(tab, 691.2, 56.0) == tip
  tab.pointer_down()
  tab.pointer_up()
  expect board(tab) == "Ann 30"
  tab.hover(css("h1"))
  tab.type("Day shown", "{on_day(9).day_number()}")
  expect board(tab) == "Ann 9" and tip_at(tab, 691.2, 56.0) == tip
}

// Here day d is at x = 46 + d, and score s at y = 426 - s. The rows' dots and stairs overlap, and
// some are on one spot.
fn huddle(seed: Int) -> List<(Name, Int, Int)> {
  var rng = random.new(seed), rows: List<(Name, Int, Int)> = [("Low", 0, 0), ("High", 900, 370)]
  for i in 0..24 {
    rows.push(("No. {i}", 500 + rng.below(14), 180 + rng.below(14)))
  }

  rows
}

test "anywhere on a dot, the tip is of the attempt whose middle is nearest" {
  set_time_limit(3m)
  (seed, first_step) = each((1, none), (2, some("Peel a layer")), (3, some("Sit out Low")))
  rows = huddle(seed)
  tab = open_club(Club { ..club_of(rows), closing: on_day(999) })
  if first_step is some(button) { tab.click(button) }
  for (_, day, score) in rows[2..] {
    for (across, up) in [(0.0, 0.0), (1.3, 0.6), (-0.7, -1.4)] {
      (x, y) = (F64(day) + across, F64(score) + up)
      distances = rows.map(row => (F64(row.1) - x).hypot(F64(row.2) - y))
      least = distances.min() else 0.0
      tip = tip_at(tab, 46.0 + x, 426.0 - y)
      named = rows.find_where(row => tip.starts_with("{row.0}, {row.2} cm, "))
        else panic("the tip names nobody: {tip}")
      expect distances[named] < least + 0.001
    }
  }
}

test "on its own stair, a record's dot leaves the tip and the click to the stair" {
  set_time_limit(120s)
  tab = open_club(small_club())
  expect tip_at(tab, 143.0, 56.0) == "Bo, 20 cm, Jan 11, 2020 · terrace 1"
  expect tip_at(tab, 147.0, 56.0) == "Bo, 20 cm, Jan 11, 2020 · 89 days"
  tab.pointer_down()
  tab.pointer_up()
  expect tab.is_visible("Bring back Bo")
  expect tip_at(tab, 143.0, 56.0) == ""
}
