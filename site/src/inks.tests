import test_tabs { css }
import ./helpers { open_club }
import ./rules/examples { club_of, history }

type Dancer = Int where 0 <= it < 30

test "the first twelve champions of thirty performers all differ" (holders: List<Dancer>) {
  names = List.filled_by(30, i => "Dancer {i}")
  attempts = history(names.map(name => (name[..], 0, 0)))
  colors = dealt(attempts, holders.map(at => attempts[at]))
  var champions = List<Text>()
  for at in holders {
    if champions.size < 12 and not champions.has(names[at]) { champions.push(names[at]) }
  }

  expect Set.of(champions.map(name => colors[name])).size == champions.size
  expect colors.all((_, ink) => 0 <= ink < 12)
}

test "champions who were entered twelve apart have colors of their own" with test_tabs {
  tab = open_club(
    club_of(List.filled_by(30, i => ("Dancer {i}", i, if i % 12 < 3 { i } else { 0 })))
  )
  expect tab.count(css(".standings li")) == 9
  for ink in 0..9 { expect tab.count(css(".standings .ink-{ink}")) == 1 }
}
