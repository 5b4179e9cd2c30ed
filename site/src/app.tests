import test_tabs { css, open_tab, role, wait }
import ./helpers { add_attempt, board, open_club, paste_sheet, set_closing, show }
import ./rules/examples { club_of, events_club, full_club, scored, small_club }

with test_tabs

test "a first visit shows the sample's mountain, with mist round it" {
  set_time_limit(120s)
  tab = open_tab("/")
  expect tab.count(css(".terrace")) == 5
  expect tab.count(css(".mist")) > 100
}

test "the example in README.md runs as shown" {
  set_time_limit(120s)
  tab = open_tab("/")
  paste_sheet(tab, "2020-01-01,Bo,200\n2020-01-11,Cy,210\n2020-01-21,Di,205")
  expect tab.is_checked("Replace the sample")
  tab.click("Import")
  expect tab.is_visible("Closing date: today")
  set_closing(tab, "2020-01-31")
  expect tab.is_visible("Days as champion") and board(tab) == "Cy 20, Bo 10"
  expect tab.texts(css(".near .story"))
    == ["Without Cy, Di would have reigned for 10 days instead of none."]
  tab.click("Show me")
  expect board(tab) == "Bo 20, Di 10"
}

test "a full logbook is drawn and counted, and takes no more" {
  set_time_limit(3m)
  tab = open_club(full_club())
  expect board(tab) == "Bo 74, Ann 25" and tab.count(css(".attempt")) == 3000
  expect tab.texts(css(".raised")) == ["5 of 60 terraces"]
  add_attempt(tab, "Cy", "2020-01-01", "1")
  expect tab.texts(css("dialog .alert")) == ["The logbook is full, at 3,000 attempts."]
}

test "the page fits a phone, even with a very long name" {
  set_time_limit(120s)
  tab = open_club(club_of([("Ann", 0, 1), ("W".repeat(120), 1, 9), ("M".repeat(120), 2, 5)]))
  tab.resize(360, 740)
  tab.click("Show me")
  for book in ["Rivals", "Stairs", "Logbook", "Record board"] {
    tab.click(role(:tab, book))
    expect not tab.overflows_horizontally(css("html"))
  }
}

test "at any width, each control has a place of its own, and is wholly on the screen" {
  set_time_limit(5m)
  long = club_of([("Ann", 0, 1), ("W".repeat(120), 1, 9_000_000_000_000_000), ("Cy", 100, 5)])
  club = each(small_club(), scored(long, "W".repeat(12), :highest))
  tab = open_club(club, has_touch: each(false, true))
  for book in ["Rivals", "Logbook"] {
    tab.click(role(:tab, book))
    for width in [320, 360, 390, 440, 441, 600, 760, 768, 769, 800, 900, 1000, 1001, 1434] {
      tab.resize(width, 800)
      wait(100ms)
      boxes = tab.bounding_boxes(css("main :is(button, input, select):not([role=tab])"))
      for i, box in boxes {
        expect box.x >= 0.0 and box.x + box.width <= F64(width)
        expect boxes[..i].filter(other => other.overlaps(box)) == []
      }
    }
  }
}

test "clicking and typing at random breaks nothing" {
  set_time_limit(3m)
  tab = open_club(small_club())
  tab.run_random_steps(120)
  expect tab.texts(css("h1")) == ["The Staircase of Records"]
}

test "an event can be chosen on a phone, even with a very long name" {
  set_time_limit(120s)
  long = "W".repeat(40)
  tab = open_club(events_club(["Juniors", long], [(1, "Ann", 0, 5)]))
  tab.resize(360, 740)
  show(tab, long)
  tab.click(role(:tab, "Record board"))
  expect board(tab) == "Ann 30" and not tab.overflows_horizontally(css("html"))
  expect not tab.overflows_horizontally(css(".event-bar"))
}
