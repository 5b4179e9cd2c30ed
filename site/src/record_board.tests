import test_tabs { BrowserTab, role }
import ./helpers { add_event, board, open_club, rows, set_closing, shown_event }
import ./rules/club { Club }
import ./rules/examples { events_club, on_day, three_events }

with test_tabs

fn open_board(club: Club) -> BrowserTab {
  tab = open_club(club)
  tab.click(role(:tab, "Record board"))
  tab
}

test "each event's real holder is listed, whatever is being explored" {
  tab = open_board(three_events())
  records: List<Text> = [
    "Juniors | Cy | 210 cm | Jan 11, 2020 | 20 days",
    "Seniors | Ann | 250 cm | Jan 1, 2020 | 30 days",
    "Sprint | Bo | 12.1 s | Jan 16, 2020 | 15 days",
  ]
  expect rows(tab, 5) == records
  tab.click("Peel a layer")
  tab.click("Sit out Di")
  tab.click("Sit out Cy")
  tab.type("Day shown", "{on_day(3).day_number()}")
  expect rows(tab, 5) == records
}

test "the holders are those of the closing date" {
  set_time_limit(120s)
  tab = open_board(three_events())
  set_closing(tab, "2020-01-10")
  expect rows(tab, 5) == [
    "Juniors | Bo | 200 cm | Jan 1, 2020 | 9 days",
    "Seniors | Ann | 250 cm | Jan 1, 2020 | 9 days",
    "Sprint | Ann | 12.5 s | Jan 1, 2020 | 9 days",
  ]
  set_closing(tab, "2019-12-31")
  expect rows(tab, 2)
    == ["Juniors | No record yet", "Seniors | No record yet", "Sprint | No record yet"]
}

test "an empty event has no record yet" {
  set_time_limit(120s)
  tab = open_board(three_events())
  add_event(tab, "Veterans", "m", "highest")
  expect rows(tab, 5)[3] == "Veterans | No record yet |  |  | "
}

test "a row leads to its event" {
  tab = open_board(three_events())
  tab.click(role(:button, "Sprint"))
  expect shown_event(tab) == "Sprint" and board(tab) == "Ann 15, Bo 15"
}

test "all fifty events have a row" {
  set_time_limit(120s)
  tab = open_board(events_club(List.filled_by(50, i => "Heat {i}"), []))
  expect rows(tab, 1).size == 50
}
