import test_tabs { css, wait }
import ./helpers { board, open_club }
import ./rules/examples { club_of, small_club }

with test_tabs

// This is January 1, 2020, from which the small club's days count.
const first_day = 18262

test "peeling goes down one terrace at a time, as far as the last" {
  tab = open_club(small_club())
  expect tab.is_disabled("Put one back")
  tab.click("Peel a layer")
  expect tab.is_visible("Days on terrace 2") and board(tab) == "Cy 50, Di 29"
  expect tab.count(css(".peeled.terrace")) == 1
  tab.click("Peel a layer")
  expect board(tab) == "Ann 49" and tab.is_disabled("Peel a layer")
  tab.click("Put one back")
  tab.click("Put one back")
  expect tab.is_visible("Days as champion") and board(tab) == "Bo 89, Ann 10"
}

test "terraces sink back into mist, and are raised again" {
  tab = open_club(small_club())
  tab.click("Peel a layer")
  tab.click("Back to the mist")
  expect tab.is_visible("1 of 3 terraces") and tab.count(css(".mist")) == 3
  tab.click("Raise the mountain")
  wait(5s)
  expect tab.is_visible("3 of 3 terraces") and tab.count(css(".mist")) == 0
  expect board(tab) == "Bo 89, Ann 10"
}

test "peeling raises a terrace that was still mist" {
  tab = open_club(small_club())
  tab.type("Terraces raised", "1")
  tab.click("Peel a layer")
  expect tab.is_visible("2 of 3 terraces") and board(tab) == "Cy 50, Di 29"
}

test "the slider interrupts a mountain that's rising" {
  tab = open_club(club_of(List.filled(20, ("Ann", 0, 10))))
  tab.click("Raise the mountain")
  wait(500ms)
  tab.type("Terraces raised", "2")
  wait(5s)
  expect tab.is_visible("2 of 20 terraces")
}

test "sitting out the last terrace's only holder moves up to the one above" {
  tab = open_club(small_club())
  tab.click("Peel a layer")
  tab.click("Peel a layer")
  tab.click("Sit out Ann")
  expect tab.is_visible("Days on terrace 2") and board(tab) == "Cy 50, Di 29"
}

test "winding back stops the reigns there, and leaves later attempts as mist" {
  tab = open_club(small_club())
  tab.type("Day shown", "{first_day + 15}")
  expect board(tab) == "Ann 10, Bo 5" and tab.count(css(".mist")) == 3
  expect tab.is_visible("As it happened, up to Jan 16, 2020")
  expect tab.attribute(css(".grid + .terrace .edge"), "d") == "M46 426H146V56H206"
}

test "a replay can be paused, and goes on to the closing date" {
  tab = open_club(small_club())
  tab.set_frame_rate(10)
  tab.click("Replay history")
  wait(6s)
  tab.click("Pause")
  paused = board(tab)
  expect paused == "Bo 39, Ann 10"
  wait(2s)
  expect board(tab) == paused
  tab.click("Replay history")
  wait(7s)
  expect board(tab) == "Bo 89, Ann 10" and tab.is_visible("Replay history")
}

test "moving the slider stops a replay" {
  tab = open_club(small_club())
  tab.click("Replay history")
  tab.type("Day shown", "{first_day + 15}")
  wait(2s)
  expect board(tab) == "Ann 10, Bo 5"
}

test "an attempt condenses on its own day" {
  tab = open_club(small_club())
  tab.type("Day shown", "{first_day + 9}")
  expect board(tab) == "Ann 9" and tab.count(css(".mist")) == 4
  tab.type("Day shown", "{first_day + 10}")
  expect board(tab) == "Ann 10, Bo 0" and tab.count(css(".mist")) == 3
}

test "a lower terrace is compared with the real one at its own depth" {
  tab = open_club(small_club())
  tab.click("Peel a layer")
  tab.click("Sit out Di")
  expect board(tab) == "Cy 79" and tab.texts(css(".standings .gain")) == ["+29"]
}

test "someone who moves up a terrace loses days on the one beneath" {
  tab = open_club(club_of([("Bo", 0, 9), ("Ann", 1, 5), ("Ann", 60, 4)]))
  tab.click("Sit out Bo")
  tab.click("Peel a layer")
  expect board(tab) == "Ann 39" and tab.texts(css(".standings .loss")) == ["−59"]
}
