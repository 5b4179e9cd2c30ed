import test_tabs { css }
import ./helpers { board, open_club, rows }
import ./rules/examples { club_of, small_club }

with test_tabs

test "the near champions are listed, with the greatest loss first" {
  tab = open_club(small_club())
  expect tab.texts(css(".near .lost")) == ["+50 days", "+29 days"]
  expect tab.texts(css(".near .story")) == [
    "Without Bo, Cy would have reigned for 50 days instead of none.",
    "Without Bo, Di would have reigned for 29 days instead of none.",
  ]
}

test "each rival's row has who would have reigned longest" {
  tab = open_club(club_of([("Ann", 0, 10), ("Bo", 30, 20), ("Cy", 40, 15), ("Di", 90, 30)]))
  expect rows(tab, 5)
    == ["Bo | Cy | 50 | Cy | 50", "Ann | Bo | 60 | Nobody | ", "Di | Bo | 69 | Bo | 9"]
  expect tab.texts(css(".verdict"))
    == ["The longest of all. Without Di, Bo would have reigned for 69 days instead of 60."]
  tab.click("Show the mountain without Di")
  expect board(tab) == "Bo 69, Ann 30"
}

test "whoever gains most needn't be the one who'd reign longest" {
  tab = open_club(club_of([("Ann", 0, 10), ("Cy", 5, 8), ("Bo", 30, 20)]))
  expect rows(tab, 5)[1] == "Ann | Bo | 69 | Cy | 25"
}

test "of two who gain equally, the one who'd stand higher is named" {
  tab = open_club(club_of([("Ann", 0, 10), ("Bo", 5, 30), ("Cy", 15, 20), ("Cy", 25, 40)]))
  expect rows(tab, 5)[1] == "Bo | Cy | 84 | Cy | 10"
  tab.click("Sit out Bo")
  expect board(tab) == "Cy 84, Ann 15" and tab.texts(css(".standings .gain")) == ["+10", "+10"]
}

test "a card shows just what it says, whatever was on show before" {
  tab = open_club(small_club())
  tab.click("Sit out Ann")
  tab.click("Peel a layer")
  tab.click("Replay history")
  tab.click(css(".near:first-child"))
  expect board(tab) == "Cy 50, Di 29, Ann 20"
  expect tab.is_visible("Without Bo, up to Apr 9, 2020") and tab.is_visible("Replay history")
}

test "the teaser leads to the greatest near champion" {
  tab = open_club(small_club())
  tab.click("Show me")
  expect board(tab) == "Cy 50, Di 29, Ann 20"
}

test "a lone champion hides nobody" {
  tab = open_club(club_of([("Ann", 0, 10)]))
  expect rows(tab, 2) == ["Ann | Nobody"]
  expect tab.count(css(".near, .teaser, .verdict")) == 0
}

test "past four near champions, the rest are a click away" {
  tab = open_club(club_of([
    ("Z", 0, 9), ("A", 1, 1), ("B", 2, 2), ("C", 4, 3), ("D", 7, 4), ("E", 11, 5),
  ]))
  expect tab.texts(css(".near .who")) == ["E", "D", "C", "B"]
  tab.click("Show all 5")
  expect tab.texts(css(".near:last-child .lost")) == ["+1 day"]
}

test "a card's bar is solid for the share that was really held" {
  tab = open_club(club_of([("Ann", 0, 10), ("Bo", 33, 20)]))
  expect tab.texts(css(".near .lost")) == ["+66 days"]
  expect tab.attribute(css(".might-have span"), "style") is some(style) and style.contains("33%")
}
