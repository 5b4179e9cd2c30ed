import test_tabs { css }
import ./helpers { board, club_of, open_club, small_club }

with test_tabs

test "the standings count each champion's days, and a tie wins none" {
  tab = open_club(small_club())
  expect board(tab) == "Bo 89, Ann 10"
  expect tab.texts(css(".board hgroup p")) == ["As it happened, up to Apr 9, 2020"]
  expect tab.texts(css(".holder")) == ["Bo 20", "Ann 10"]
  expect tab.attribute(css(".standings li:last-child .bar"), "style") is some(style)
    and style.contains("11%")
}

test "sitting a champion out shows the staircase beneath, beside the real one" {
  tab = open_club(small_club())
  tab.click("Sit out Bo")
  expect board(tab) == "Cy 50, Di 29, Ann 20"
  expect tab.texts(css(".standings .gain")) == ["+50", "+29", "+10"]
  expect tab.attribute(css(".grid + .terrace .edge"), "d") == "M46 426H246V241H746V56H1046"
  expect tab.attribute(css(".ghost-line"), "d") == "M46 426H146V56H1046"
  expect tab.attribute(css(`.scene .tread[x="246"][y="238"]`), "width") == "500"
  expect tab.attribute(css(`.ribbon[aria-label="Without Bo"] .tread[x="246"]`), "width") == "500"
  expect tab.attribute(css(`.ribbon[aria-label="As it happened"] .tread[x="146"]`), "width")
    == "900"

  tab.click("Bring back Bo")
  expect board(tab) == "Bo 89, Ann 10"
  expect tab.count(css(".ghost-line")) == 0
}

test "a click on a stair sits its holder out" {
  tab = open_club(small_club())
  tab.click(css(`.scene .reign[data-tip="Bo, 20 cm, Jan 11, 2020 · 89 days"]`))
  expect board(tab) == "Cy 50, Di 29, Ann 20"
}

test "everyone can be sat out, and brought back" {
  tab = open_club(small_club())
  for name in ["Bo", "Cy", "Di", "Ann"] { tab.click("Sit out {name}") }
  expect tab.is_visible("Nobody holds a record.")
  expect tab.count(css(".terrace")) == 0
  tab.click("Bring back everyone")
  expect board(tab) == "Bo 89, Ann 10"
}

test "a double click sits out one champion, and not their successor too" {
  set_time_limit(120s)
  tab = open_club(small_club())
  tab.click("Sit out Ann")
  tab.click("Sit out Bo")
  tab.double_click("Sit out Cy")
  expect board(tab) == "Di 29"
}

test "a stair has its holder's color" {
  tab = open_club(small_club())
  expect tab.texts(css(".standings .ink-2 .name")) == ["Bo"]
  expect tab.attribute(css(".scene .reign.ink-2"), "data-tip")
    == "Bo, 20 cm, Jan 11, 2020 · 89 days"
}

test "a double click on a stair leaves the one that appears in its place" {
  set_time_limit(120s)
  tab = open_club(club_of([("Ann", 0, 10), ("Bo", 1, 10)]))
  tab.double_click(css(".scene .reign"))
  expect board(tab) == "Bo 98"
}
