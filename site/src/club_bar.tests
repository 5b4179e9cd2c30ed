import test_tabs { css, open_blank_tab, wait }
import ./helpers {
  add_attempt, board, choose, open_club, open_saved, rows, save_elsewhere, save_text_elsewhere,
  saved_text, set_closing,
}
import ./rules/club { Club }
import ./rules/examples { Small, club_of, saved_before_events, small_club }

with test_tabs

test "reigns stop at the chosen closing date, which is remembered" {
  tab = open_club(small_club())
  tab.type("Day shown", "18263")
  set_closing(tab, "2020-01-31")
  expect board(tab) == "Bo 20, Ann 10"
  tab.reload()
  expect rows(tab, 5) == ["Bo | Ann | 20 | Ann | 10", "Ann | Bo | 20 | Nobody | "]
  expect tab.texts(css(".facts")) == ["5 attempts · 2 after closing · in cm"]
  expect tab.is_visible("2 of 2 terraces") and tab.is_visible("Closing date: Jan 31, 2020")
}

test "the day slider follows the closing date when that moves later" {
  tab = open_club(small_club())
  set_closing(tab, "2021-01-01")
  expect tab.value("Day shown") == "18628" and board(tab) == "Bo 356, Ann 10"
}

test "a closing date before the first attempt is explained" {
  tab = open_club(small_club())
  set_closing(tab, "2019-12-31")
  expect tab.is_visible("Every attempt comes after the closing date.") and board(tab) == ""
}

test "with no closing date, the last reign grows overnight" {
  tab = open_club(small_club())
  tab.click("Closing date: Apr 9, 2020")
  tab.click("Always today")
  days = time.days_between(time.Date { year: 2020, month: 1, day: 11 }, time.date(Clock.now()))
  expect board(tab) == "Bo {days.with_commas()}, Ann 10"
  wait(24h)
  expect board(tab) == "Bo {(days + 1).with_commas()}, Ann 10"
}

// A test begins at about 09:00 UTC on March 1, 2027, when it's still February 28 in Hawaii.
test "today is the visitor's own day" {
  tab = open_blank_tab()
  tab.set_time_zone("Pacific/Honolulu")
  save_elsewhere(tab, Club { ..small_club(), closing: none })
  tab.visit("/")
  expect tab.is_visible("As it happened, up to Feb 28, 2027")
  expect board(tab) == "Bo 2,605, Ann 10"
}

test "a club can have the lowest score win" {
  tab = open_club(small_club())
  choose(tab, "Club settings…")
  tab.type("Unit", "s")
  tab.type("The best score is", "lowest")
  tab.click("Save")
  expect board(tab) == "Ann 99"
  expect tab.texts(css(".facts")) == ["5 attempts · in s · lowest wins"]
  expect tab.attribute(css(".grid + * + .terrace .edge"), "d") == "M146 426H246V241H546V130H1046"
  expect rows(tab, 5) == ["Ann | Cy | 79 | Cy | 79"]
}

test "a new closing date and new settings can each be undone" {
  tab = open_club(small_club())
  set_closing(tab, "2020-01-31")
  choose(tab, "Club settings…")
  tab.type("The best score is", "lowest")
  tab.click("Save")
  expect board(tab) == "Ann 30"
  tab.click("Undo")
  expect board(tab) == "Bo 20, Ann 10"
  tab.click("Undo")
  tab.reload()
  expect board(tab) == "Bo 89, Ann 10"
}

test "a new club starts empty, with nobody sitting out" {
  tab = open_club(small_club())
  tab.click("Sit out Bo")
  choose(tab, "Start a new club…")
  expect tab.has_text(css("dialog"), "This replaces Small club and its 5 attempts.")
  tab.click("Start")
  expect tab.is_visible("My club") and tab.is_visible("The sky is clear.")
  add_attempt(tab, "Bo", "2020-01-01", "3")
  expect tab.texts(css(".holder")) == ["Bo 3"]
}

test "going back to the sample asks first, and can be undone" {
  tab = open_club(small_club())
  for answer in ["Cancel", "Replace"] {
    expect board(tab) == "Bo 89, Ann 10"
    choose(tab, "Go back to the sample")
    tab.click(answer)
  }

  expect tab.is_visible("Fjellbygda Hat Kickers")
  tab.click("Undo")
  expect board(tab) == "Bo 89, Ann 10"
}

test "someone who was saved under two spellings has their reigns added up" {
  tab = open_club(club_of([("Åse Lie", 0, 1), ("Bo", 30, 2), ("Cy", 70, 3)]))
  saved = saved_text(tab)
  save_text_elsewhere(tab, saved.replace("Cy", "Åse\u{a0}Lie"))
  tab.reload()
  expect tab.texts(css(".standings .days")) == ["59", "40"]
}

test "a club that was saved before there were events opens with the same records" {
  tab = open_saved(saved_before_events)
  expect tab.count(css(".alert.warning")) == 0 and board(tab) == "Bo 20, Ann 10"
  expect tab.texts(css(".facts")) == ["2 attempts · in s · lowest wins"]
  add_attempt(tab, "Cy", "2020-01-21", "12")
  tab.reload()
  expect board(tab) == "Ann 10, Bo 10, Cy 10"
}
