import test_tabs { BrowserTab, css, role }
import ./helpers { board, open_club, rows }
import ./rules/club { Club }
import ./rules/examples { club_of, january_club, scored, small_club }

with test_tabs

test "the standings count each champion's days, and a tie wins none" {
  tab = open_club(small_club())
  expect board(tab) == "Bo 89, Ann 10"
  expect tab.texts(css(".board hgroup p")) == ["As it happened, up to Apr 9, 2020"]
  expect tab.texts(css(".holder")) == ["Bo 20", "Ann 10"]
  expect tab.attribute(css(".standings li:last-child .bar"), "style") is some(style)
    and style.contains("11%")
}

test "sitting a champion out shows the staircase beneath, beside the real one" {
  tab = open_club(small_club())
  tab.click("Sit out Bo")
  expect board(tab) == "Cy 50, Di 29, Ann 20"
  expect tab.texts(css(".standings .gain")) == ["+50", "+29", "+10"]
  expect tab.attribute(css(".grid + .terrace .edge"), "d") == "M46 426H246V241H746V56H1046"
  expect tab.attribute(css(".ghost-line"), "d") == "M46 426H146V56H1046"
  expect tab.attribute(css(`.scene .tread[x="246"][y="238"]`), "width") == "500"
  expect tab.attribute(css(`.ribbon[aria-label="Without Bo"] .tread[x="246"]`), "width") == "500"
  expect tab.attribute(css(`.ribbon[aria-label="As it happened"] .tread[x="146"]`), "width")
    == "900"

  tab.click("Bring back Bo")
  expect board(tab) == "Bo 89, Ann 10"
  expect tab.count(css(".ghost-line")) == 0
}

test "a click on a stair sits its holder out" {
  tab = open_club(small_club())
  tab.click(css(`.scene .reign[data-tip="Bo, 20 cm, Jan 11, 2020 · 89 days"]`))
  expect board(tab) == "Cy 50, Di 29, Ann 20"
}

test "everyone can be sat out, and brought back" {
  tab = open_club(small_club())
  for name in ["Bo", "Cy", "Di", "Ann"] { tab.click("Sit out {name}") }
  expect tab.is_visible("Nobody holds a record.")
  expect tab.count(css(".terrace")) == 0
  tab.click("Bring back everyone")
  expect board(tab) == "Bo 89, Ann 10"
}

test "a double click sits out one champion, and not their successor too" {
  set_time_limit(120s)
  tab = open_club(small_club())
  tab.click("Sit out Ann")
  tab.click("Sit out Bo")
  tab.double_click("Sit out Cy")
  expect board(tab) == "Di 29"
}

test "a stair has its holder's color" {
  tab = open_club(small_club())
  expect tab.texts(css(".standings .ink-2 .name")) == ["Bo"]
  expect tab.attribute(css(".scene .reign.ink-2"), "data-tip")
    == "Bo, 20 cm, Jan 11, 2020 · 89 days"
}

test "a double click on a stair leaves the one that appears in its place" {
  set_time_limit(120s)
  tab = open_club(club_of([("Ann", 0, 10), ("Bo", 1, 10)]))
  tab.double_click(css(".scene .reign"))
  expect board(tab) == "Bo 98"
}

fn meet() -> Club {
  january_club([("Ann", 0, 10), ("Bo", 0, 30), ("Cy", 0, 30), ("Di", 0, 20), ("Ann", 10, 25)])
}

// Peels the whole mountain, and reads each terrace's stairs.
fn terraces(tab: BrowserTab) -> List<Text> {
  tab.click(role(:tab, "Stairs"))
  var found = List<Text>()
  loop {
    found.push(rows(tab, 2).join(", "))
    if tab.is_disabled("Peel a layer") { return found }
    tab.click("Peel a layer")
  }
}

test "only a meet's best score is a record, and the first entered wins a tie" {
  tab = open_club(meet())
  expect board(tab) == "Bo 30"
  expect tab.texts(css(".near .story"))
    == ["Without Bo, Cy would have reigned for 30 days instead of none."]
  expect terraces(tab) == ["Bo | 30 cm", "Cy | 30 cm", "Di | 20 cm, Ann | 25 cm", "Ann | 10 cm"]
}

test "where the lowest score wins, that's the meet's best" {
  tab = open_club(scored(meet(), "cm", :lowest))
  expect board(tab) == "Ann 30"
  expect terraces(tab) == ["Ann | 10 cm", "Di | 20 cm", "Bo | 30 cm, Ann | 25 cm", "Cy | 30 cm"]
}
