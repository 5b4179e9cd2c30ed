import json
import random
import test_tabs { BrowserTab, css, role }
import ./helpers {
  add_attempt, board, choose, event_names, open_club, rows, save_text_elsewhere, saved_club,
  saved_text, show, shown_event,
}
import ./rules/attempt { Name, Score }
import ./rules/examples { events_club, on_day, scored, three_events }

with test_tabs

test "each event has its own standings and near champions" {
  tab = open_club(three_events())
  expect event_names(tab) == ["Juniors", "Seniors", "Sprint"] and shown_event(tab) == "Juniors"
  expect board(tab) == "Cy 20, Bo 10" and tab.count(css(".attempt")) == 3
  expect tab.texts(css(".near .story"))
    == ["Without Cy, Di would have reigned for 10 days instead of none."]
  show(tab, "Seniors")
  expect board(tab) == "Ann 30" and tab.texts(css(".facts")) == ["2 attempts · in cm"]
  expect tab.texts(css(".near .story"))
    == ["Without Ann, Cy would have reigned for 25 days instead of none."]
  show(tab, "Sprint")
  expect board(tab) == "Ann 15, Bo 15" and tab.count(css(".near")) == 0
  expect tab.texts(css(".facts")) == ["2 attempts · in s · lowest wins"]
  tab.click(role(:tab, "Logbook"))
  expect rows(tab, 4) == ["Bo | Jan 16, 2020 | 12.1 s | 1", "Ann | Jan 1, 2020 | 12.5 s | 1"]
  tab.reload()
  expect shown_event(tab) == "Juniors"
}

test "events are listed alphabetically, whatever their case or accents" {
  tab = open_club(events_club(["Zorba", "Élite", "men", "Women"], []))
  expect event_names(tab) == ["Élite", "men", "Women", "Zorba"] and shown_event(tab) == "Élite"
}

test "switching saves nothing, and starts the picture afresh" {
  tab = open_club(three_events())
  saved = saved_text(tab)
  tab.click("Peel a layer")
  tab.click("Sit out Di")
  tab.click("Sit out Cy")
  tab.type("Day shown", "{on_day(7).day_number()}")
  if each(false, true) { tab.click("Replay history") }
  for (event, standings) in [("Seniors", "Ann 30"), ("Juniors", "Cy 20, Bo 10")] {
    show(tab, event)
    expect board(tab) == standings and tab.is_visible("Days as champion")
    expect tab.is_visible("As it happened, up to Jan 31, 2020") and tab.is_visible("Replay history")
  }

  expect saved_text(tab) == saved and tab.is_disabled("Undo")
}

test "what was peeled in one event is put back in the next" {
  tab = open_club(three_events())
  tab.click("Peel a layer")
  show(tab, "Seniors")
  expect board(tab) == "Ann 30"
}

test "an attempt is added to the shown event, with the club's spelling" {
  set_time_limit(120s)
  tab = open_club(three_events())
  show(tab, "Sprint")
  add_attempt(tab, "DI", "2020-01-26", "12")
  expect tab.is_visible("A record for Di!") and board(tab) == "Ann 15, Bo 10, Di 5"
  show(tab, "Juniors")
  expect board(tab) == "Cy 20, Bo 10" and tab.count(css(".attempt")) == 3
}

test "the page goes to the first event if the shown one disappears, and otherwise stays" {
  tab = open_club(three_events())
  save_text_elsewhere(tab, json.encode(three_events()).replace("Juniors", "Youth"))
  expect shown_event(tab) == "Youth"
  tab.click("Sit out Cy")
  save_text_elsewhere(
    tab,
    json.encode(three_events()).replace(`"id":0`, `"id":9`).replace(`"event":0`, `"event":9`),
  )
  expect shown_event(tab) == "Juniors" and board(tab) == "Cy 20, Bo 10"
}

test "the club's settings change the shown event alone" {
  tab = open_club(three_events())
  show(tab, "Seniors")
  choose(tab, "Club settings…")
  tab.type("Unit", "m")
  tab.click("Save")
  expect saved_club(tab).logbook.events.map(event => event.unit) == ["cm", "m", "s"]
}

// All that the picture, the standings, the near champions and the record books show.
fn mountain(tab: BrowserTab) -> List<Text> {
  var seen = tab.texts(css(".facts, .scene, .raised, .board, .near"))
  seen.push(tab.attribute(css(".grid + .terrace .edge"), "d") else "")
  for book in ["Rivals", "Stairs", "Logbook"] {
    tab.click(role(:tab, book))
    seen.extend(rows(tab, 5))
  }

  seen
}

test "an event shows just what a club with only that event would" {
  set_time_limit(5m)
  var rng = random.new(each(1, 2, 3))
  names: List<Name> = ["Ann", "Bo", "Cy", "Di"]

  // There are few days and scores, so many attempts tie, within an event and across them.
  all = List.filled_by(
    45,
    _ => (rng.below(3), names[rng.below(4)], rng.below(9) * 4, Score.units(rng.below(6) * 1000)),
  )
  events: List<Text> = ["A", "B", "C"]
  tab = open_club(scored(events_club(events, all), "s", :lowest))
  for id, event in events {
    alone =
      events_club([event], all.filter(row => row.0 == id).map(row => (0, row.1, row.2, row.3)))
    other = open_club(if id == 0 { scored(alone, "s", :lowest) } else { alone }, browser: event)
    show(tab, event)
    expect mountain(tab) == mountain(other)
  }
}
