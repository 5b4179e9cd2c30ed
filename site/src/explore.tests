// The proofs stop at the rules. This checks that the page asks them the right questions, by
// comparing it with a slow model that calls none of them.
import test_tabs { BrowserTab, css, role }
import ./helpers { board, open_club, saved_text }
import ./rules/attempt { Goal }
import ./rules/club { Club }
import ./rules/examples { Small, Try, Who, club_of, on_day, scored }

with test_tabs

// Tries go up to day 12, so some are on the closing day and some are after it.
const closing = 10

type Tries = List<Try> where it.size <= 9
type Move = sit_out_leader | bring_back | peel | put_back | wind_to(Small)
type Moves = List<Move> where it.size <= 6

// What the visitor has chosen to look at.
type Sight { absent: List<Who> = [], peeled: Int = 0, depth: Int = 0, day: Int = closing }

type Held { who: Who, days: Int }

fn peeled_by_hand(tries: [Try], goal: Goal) -> List<List<Try>> {
  sign = if goal == :highest { 1 } else { -1 }
  var left = tries.sorted_by(one => (one.day, -sign * one.score)), layers = List<List<Try>>()
  while not left.is_empty() {
    var records = List<Try>(), rest = List<Try>()
    for at, one in left {
      is_record = left[..at].all(earlier => sign * one.score > sign * earlier.score)
      if is_record { records.push(one) } else { rest.push(one) }
    }

    layers.push(records)
    left = rest
  }

  layers
}

fn terraces(tries: [Try], goal: Goal, absent: [Who]) -> List<List<Try>> {
  peeled_by_hand(tries.filter(one => one.day <= closing and not absent.has(one.who)), goal)
}

fn reigns(tries: [Try], goal: Goal, sight: Sight) -> List<Held> {
  layer = terraces(tries, goal, sight.absent).get(sight.depth) else return []
  shown = layer.filter(one => one.day <= sight.day)
  List.filled_by(shown.size, at => Held {
    who: shown[at].who,
    days: (shown.get(at + 1).map(next => Int(next.day)) else sight.day) - shown[at].day,
  })
}

fn days_of(held: [Held], who: Who) -> Int {
  held.filter(one => one.who == who).sum(one => one.days)
}

fn ranked(held: [Held]) -> List<Who> {
  var holders = List<Who>()
  for one in held {
    if not holders.has(one.who) { holders.push(one.who) }
  }

  holders.sorted_by(who => -days_of(held, who))
}

fn expect_to_see(tab: BrowserTab, tries: [Try], goal: Goal, sight: Sight) {
  held = reigns(tries, goal, sight)
  real = reigns(tries, goal, Sight { ..sight, absent: [] })
  expect board(tab) == ranked(held).map(who => "{who.name} {days_of(held, who)}").join(", ")

  gains = ranked(held).map(who => days_of(held, who) - days_of(real, who)).filter(gain => gain != 0)
  expect tab.texts(css(".standings .gain"))
    == gains.map(gain => if gain > 0 { "+{gain}" } else { "−{-gain}" })

  expect tab.texts(css("tbody .performer")) == held.map(one => "{one.who.name}")
  expect tab.texts(css("tbody tr > :nth-child(5)")) == held.map(one => "{one.days}")

  layers = terraces(tries, goal, sight.absent)
  expect tab.count(css(".attempt")) == layers.sum(layer => layer.size)
  expect tab.has_text(css(".raised"), " of {layers.size} terrace")
  for depth, layer in layers {
    expect tab.count(css(".attempts > :nth-child({depth + 1}) .attempt")) == layer.size
  }
}

fn compare_with_the_model(tries: [Try], goal: Goal, moves: [Move]) {
  club = club_of(tries.map(one => (one.who.name, Int(one.day), Int(one.score))))
  tab = open_club(Club { ..scored(club, "cm", goal), closing: on_day(closing) })
  first_day = tries.map(one => Int(one.day)).filter(day => day <= closing).min() else {
    expect tab.is_visible("The sky is clear.")
    return
  }

  tab.click(role(:tab, "Stairs"))
  (near_champions, saved) = (tab.texts(css(".near .story")), saved_text(tab))
  var sight = Sight {}
  expect_to_see(tab, tries, goal, sight)
  for move in moves {
    match move {
      :sit_out_leader => if ranked(reigns(tries, goal, sight)).first() is some(who) {
        tab.click("Sit out {who.name}")
        sight.absent.push(who)
      }
      :bring_back => if sight.absent.pop() is some(who) { tab.click("Bring back {who.name}") }
      :peel => if sight.depth + 1 < terraces(tries, goal, sight.absent).size {
        tab.click("Peel a layer")
        sight.depth += 1
        sight.peeled = sight.depth
      }
      :put_back => if sight.depth > 0 {
        tab.click("Put one back")
        sight.depth -= 1
        sight.peeled = sight.depth
      }
      :wind_to(day) => if first_day < closing {
        sight.day = Int(day).clamp(first_day, closing)
        tab.type("Day shown", "{on_day(sight.day).day_number()}")
      }
    }

    // A mountain that's too low for what was peeled shows its last terrace.
    sight.depth = min(sight.peeled, max(terraces(tries, goal, sight.absent).size - 1, 0))
    expect_to_see(tab, tries, goal, sight)
    expect tab.texts(css(".near .story")) == near_champions
    expect saved_text(tab) == saved
  }
}

test "the page agrees with peeling by hand" (tries: Tries, goal: Goal, moves: Moves) {
  set_time_limit(8m)
  compare_with_the_model(tries, goal, moves)
}

test "it agrees on a tour of ties, a shared day and the closing day" {
  set_time_limit(120s)
  rows: List<(Who, Small, Small)> = [
    (:ann, 0, 5), (:bo, 2, 9), (:cy, 2, 6), (:di, 3, 3), (:cy, 5, 9), (:ann, 6, 3), (:di, 7, 7),
    (:bo, 10, 6), (:cy, 11, 12),
  ]
  compare_with_the_model(
    rows.map(((who, day, score)) => Try { who, day, score }),
    each(Goal.highest, Goal.lowest),
    [
      :sit_out_leader, :wind_to(6), :peel, :wind_to(10), :sit_out_leader, :bring_back, :bring_back,
      :put_back,
    ],
  )
}
