import test_tabs { BrowserTab, css, open_tab, role }
import ./helpers {
  add_attempt, board, choose, download, open_club, open_rename, rename_performer, rows,
  save_elsewhere, saved_club, show, shown_event, tip_at,
}
import ./rules/club { Club, Entry }
import ./rules/examples { club_of, full_club, kick_and_sprint, on_day, three_kicks }

with test_tabs

fn performers(tab: BrowserTab) -> Text {
  saved_club(tab).logbook.attempts.map(one => one.performer).join(", ")
}

fn alerts(tab: BrowserTab) -> List<Text> { tab.texts(css("dialog .alert")) }

fn with_a_kick_by(performer: Name) -> Club {
  var club = kick_and_sprint()
  expect club.logbook.add([Entry { event: 0, performer, date: on_day(2), score: 190 }])
  club
}

test "a new name reaches every event and the download, as one step of Undo" {
  set_time_limit(120s)
  tab = open_club(kick_and_sprint())
  open_rename(tab, "Bo")
  expect tab.is_visible("3 attempts in 2 events")
  tab.type("New name", "  Zed   Vik ")
  tab.click("Save")
  expect board(tab) == "Cy 20, Zed Vik 10" and tab.is_visible("Renamed Bo to Zed Vik.")
  expect tab.texts(css(".scene .holder")).any(label => label.contains("Zed Vik"))
  tab.click(role(:tab, "Logbook"))
  expect rows(tab, 1) == ["Zed Vik", "Di", "Cy", "Zed Vik"]

  show(tab, "Sprint")
  expect board(tab) == "Ann 15, Zed Vik 15"
  expect tab.texts(css(".near .story"))
    == ["Without Zed Vik, Eve would have reigned for 15 days instead of none."]
  tab.click(role(:tab, "Record board"))
  expect rows(tab, 2) == ["Kick | Cy", "Sprint | Zed Vik"]
  expect download(tab).lines()[1..].map(line => line.split(',').list()[..3].join(" ")) == [
    "2020-01-01 Zed Vik 200", "2020-01-11 Cy 210", "2020-01-21 Di 205", "2020-02-05 Zed Vik 220",
    "2020-01-01 Ann 12.5", "2020-01-16 Zed Vik 12.1", "2020-01-16 Eve 12.1",
  ]

  tab.click("Undo")
  expect saved_club(tab) == kick_and_sprint() and tab.is_disabled("Undo")
}

test "someone from another event can be renamed, and it's saved" {
  set_time_limit(120s)
  tab = open_club(kick_and_sprint())
  open_rename(tab, "Ann")
  expect tab.texts(css("dialog option")) == ["Ann", "Bo", "Cy", "Di", "Eve"]
  expect tab.is_visible("1 attempt in 1 event")
  tab.type("New name", "Anna")
  tab.click("Save")
  expect shown_event(tab) == "Kick" and board(tab) == "Cy 20, Bo 10"
  tab.reload()
  show(tab, "Sprint")
  expect board(tab) == "Anna 15, Bo 15"
}

test "the list is alphabetical whatever the case, and the field follows it until it's typed in" {
  set_time_limit(120s)
  tab = open_club(club_of([("Zed", 0, 1), ("bo", 1, 2), ("Émile", 2, 3), ("Cy", 3, 4)]))
  open_rename(tab, "Cy")
  expect tab.texts(css("dialog option")) == ["bo", "Cy", "Émile", "Zed"]
  expect tab.value("New name") == "Cy"
  tab.type("New name", "Di")
  tab.type(css("dialog select"), "Zed")
  tab.click("Save")
  expect performers(tab) == "Di, bo, Émile, Cy"
}

test "the event, the day and the peeled layers stay as they are" {
  set_time_limit(120s)
  tab = open_club(kick_and_sprint())
  tab.click("Peel a layer")
  expect board(tab) == "Di 10"
  rename_performer(tab, "Di", "Dina")
  expect tab.is_visible("Days on terrace 2") and board(tab) == "Dina 10"

  show(tab, "Sprint")
  tab.type("Day shown", "{on_day(20).day_number()}")
  rename_performer(tab, "Bo", "Zed")
  expect shown_event(tab) == "Sprint" and board(tab) == "Ann 15, Zed 5"
}

test "a blank or long name is refused, the same one adds no step, and a new spelling is saved" {
  set_time_limit(120s)
  tab = open_club(kick_and_sprint())
  rename_performer(tab, "Bo", "   ")
  expect alerts(tab) == ["Say what their new name is."]
  tab.type("New name", "a".repeat(121))
  tab.click("Save")
  expect alerts(tab) == ["That name is too long."]
  tab.type("New name", each("Bo", " Bo "))
  tab.click("Save")
  expect tab.count(css("dialog, .toast")) == 0
  expect saved_club(tab) == kick_and_sprint() and tab.is_disabled("Undo")
  rename_performer(tab, "Bo", "BO")
  expect performers(tab) == "BO, Cy, Di, BO, Ann, BO, Eve"
}

test "an early version's name that's saved just as it was adds no step" {
  set_time_limit(120s)
  tab = open_club(club_of([("Åse\u{a0}Lie", 0, 1)]))
  choose(tab, "Rename a performer…")
  tab.click("Save")
  expect tab.count(css("dialog")) == 0 and tab.is_disabled("Undo")
}

test "the old name isn't remembered" {
  set_time_limit(120s)
  tab = open_club(kick_and_sprint())
  rename_performer(tab, "Bo", "Zed")
  add_attempt(tab, "Bo", "2020-01-26", "215")
  expect board(tab) == "Cy 15, Zed 10, Bo 5"
}

test "a club with no attempts has nobody to rename" {
  set_time_limit(120s)
  tab = open_club(kick_and_sprint())
  tab.click("Your own scores")
  expect tab.is_enabled("Rename a performer…")
  tab.click("Start a new club…")
  tab.click("Start")
  tab.click("Your own scores")
  expect tab.is_disabled("Rename a performer…")
}

test "somebody else's name joins the two in that spelling, and the form says so first" {
  set_time_limit(120s)
  tab = open_club(kick_and_sprint())
  open_rename(tab, "Bo")
  tab.type("New name", "BO")
  expect alerts(tab) == []
  tab.type("New name", "CY")
  expect alerts(tab)
    == ["Cy is already in the club. Saving makes Bo and Cy one performer, called Cy."]
  tab.click("Save")
  expect board(tab) == "Cy 30" and performers(tab) == "Cy, Cy, Di, Cy, Ann, Cy, Eve"
  tab.click("Undo")
  expect saved_club(tab) == kick_and_sprint()
}

test "an attempt that another tab adds meanwhile is renamed too, and outlasts Undo" {
  set_time_limit(120s)
  tab = open_club(kick_and_sprint())
  open_rename(tab, "Bo")
  is_heard = each(true, false)
  save_elsewhere(tab, with_a_kick_by("Bo"), is_heard: is_heard)
  expect tab.is_visible("4 attempts in 2 events") == is_heard
  tab.type("New name", "Zed")
  tab.click("Save")
  expect performers(tab) == "Zed, Cy, Di, Zed, Ann, Zed, Eve, Zed"
  tab.click("Undo")
  expect saved_club(tab) == with_a_kick_by("Bo")
}

test "if another tab leaves nobody of the old name, the form says so and saves nothing" {
  set_time_limit(120s)
  tab = open_club(kick_and_sprint())
  open_rename(tab, "Di")
  tab.type("New name", "Dina")
  var theirs = kick_and_sprint()
  hers = theirs.logbook.attempts[2]
  match each("deleted", "renamed", "emptied") {
    "deleted" => expect theirs.logbook.remove(hers)
    "renamed" => expect theirs.logbook.rename("Di", "Dina")
    else => theirs = club_of([])
  }

  save_elsewhere(tab, theirs, is_heard: each(true, false))
  tab.click("Save")
  expect alerts(tab) == ["Di is gone after a change in another tab, so this can’t be saved."]
  expect saved_club(tab) == theirs and tab.is_disabled("Undo")
  expect tab.value(css("dialog select")) == "Di"
}

test "someone whom another tab respells is still the one who's renamed" {
  set_time_limit(120s)
  tab = open_club(kick_and_sprint())
  open_rename(tab, "Bo")
  rename_performer(open_tab("/"), "Bo", "BO")
  expect tab.value(css("dialog select")) == "BO" and tab.is_visible("3 attempts in 2 events")
  tab.type("New name", "Zed")
  tab.click("Save")
  expect performers(tab) == "Zed, Cy, Di, Zed, Ann, Zed, Eve"
}

test "nobody is joined to another tab's newcomer until the form has said so" {
  set_time_limit(120s)
  tab = open_club(kick_and_sprint())
  open_rename(tab, "Di")
  tab.type("New name", "Zed")
  save_elsewhere(tab, with_a_kick_by("Zed"), is_heard: false)
  tab.click("Save")
  expect saved_club(tab) == with_a_kick_by("Zed")
  expect alerts(tab)
    == ["Zed is already in the club. Saving makes Di and Zed one performer, called Zed."]
  tab.click("Save")
  expect performers(tab) == "Bo, Cy, Zed, Bo, Ann, Bo, Eve, Zed"
}

fn bench(tab: BrowserTab) -> List<Text> { tab.texts(css(".bench .performer")) }

test "someone who's sitting out stays out, through Undo and Redo" {
  set_time_limit(120s)
  tab = open_club(kick_and_sprint())
  tab.click("Sit out Cy")
  expect board(tab) == "Bo 20, Di 10"
  rename_performer(tab, "Cy", "Cyril")
  expect tab.is_visible("Without Cyril") and board(tab) == "Bo 20, Di 10"
  tab.click("Undo")
  expect tab.is_visible("Without Cy") and board(tab) == "Bo 20, Di 10"
  tab.click("Redo")
  expect tab.is_visible("Without Cyril") and board(tab) == "Bo 20, Di 10"
}

test "Undo doesn't take back sitting out or coming back after a rename" {
  set_time_limit(120s)
  tab = open_club(kick_and_sprint())
  tab.click("Sit out Cy")
  rename_performer(tab, "Cy", "Cyril")
  rename_performer(tab, "Bo", "Zed")
  tab.click("Bring back Cyril")
  tab.click("Sit out Zed")
  tab.click("Undo")
  tab.click("Undo")
  expect bench(tab) == ["Bo"] and board(tab) == "Cy 20"
}

test "a newcomer with the old name isn't sitting out" {
  set_time_limit(120s)
  tab = open_club(kick_and_sprint())
  tab.click("Sit out Cy")
  rename_performer(tab, "Cy", "Cyril")
  add_attempt(tab, "Cy", "2020-01-26", "215")
  expect bench(tab) == ["Cyril"] and board(tab) == "Bo 20, Di 5, Cy 5"
  tab.click("Undo")
  tab.click("Undo")
  expect bench(tab) == ["Cy"]
}

test "two who are joined sit out if either did, until Undo parts them" {
  set_time_limit(120s)
  tab = open_club(kick_and_sprint())
  absent = each("Cy", "Bo", "Cy Bo").words().list()
  for name in absent { tab.click("Sit out {name}") }
  rename_performer(tab, "Cy", "Bo")
  expect bench(tab) == ["Bo"] and board(tab) == "Di 10"
  tab.click("Undo")
  expect bench(tab).join(" ") == absent.join(" ")
}

test "sitting out follows one join after another, and Undo parts them in turn" {
  set_time_limit(120s)
  tab = open_club(three_kicks())
  tab.click("Sit out Cy")
  rename_performer(tab, "Cy", "Di")
  expect bench(tab) == ["Di"] and board(tab) == "Bo 30"
  rename_performer(tab, "Di", "Bo")
  expect bench(tab) == ["Bo"] and tab.is_visible("Nobody holds a record.")
  tab.click("Undo")
  expect bench(tab) == ["Di"] and board(tab) == "Bo 30"
  tab.click("Undo")
  expect bench(tab) == ["Cy"] and board(tab) == "Bo 20, Di 10"
  tab.click("Redo")
  tab.click("Redo")
  expect bench(tab) == ["Bo"]
}

test "a correction doesn't take sitting out along, even if it leaves the same club as a rename" {
  set_time_limit(120s)
  tab = open_club(kick_and_sprint())
  tab.click("Sit out Cy")
  rename_performer(tab, "Ann", "Anna")
  tab.click(role(:tab, "Logbook"))
  tab.click("Correct Cy, 210 cm, Jan 11, 2020")
  tab.type("Performer", "Cyril")
  tab.click("Save")
  expect bench(tab) == [] and board(tab) == "Cyril 20, Bo 10"
  tab.click("Undo")
  expect bench(tab) == ["Cy"]
  tab.click("Redo")
  expect bench(tab) == []
}

test "someone who's sitting out in another tab stays out there, even if they're joined and parted" {
  set_time_limit(120s)
  tab = open_club(kick_and_sprint())
  other = open_tab("/")
  add_attempt(other, "Cy", "2020-01-12", "190")
  other.click("Sit out Cy")
  name = each("Cyril", "Bo")
  rename_performer(tab, "Cy", name)
  expect bench(other) == [name] and bench(tab) == []
  tab.click("Undo")
  expect bench(other) == ["Cy"] and board(other) == "Bo 20, Di 10"
}

test "another tab's correction of one of their attempts doesn't take sitting out along" {
  set_time_limit(120s)
  tab = open_club(kick_and_sprint())
  other = open_tab("/")
  other.click("Sit out Bo")
  tab.click(role(:tab, "Logbook"))
  tab.click("Correct Bo, 200 cm, Jan 1, 2020")
  tab.type("Performer", "Zed")
  tab.click("Save")
  expect bench(other) == ["Bo"] and board(other) == "Cy 20, Zed 10"
}

test "a tab that hears of another's rename only as it saves its own follows both" {
  set_time_limit(120s)
  tab = open_club(kick_and_sprint())
  tab.click("Sit out Cy")
  tab.click("Sit out Bo")
  var theirs = with_a_kick_by("Bo")
  expect theirs.logbook.rename("Cy", "Cyril")
  save_elsewhere(tab, theirs, is_heard: false)
  rename_performer(tab, "Bo", "Zed")
  expect bench(tab) == ["Cyril", "Zed"] and board(tab) == "Di 10"
  tab.click("Undo")
  expect bench(tab) == ["Cyril", "Bo"] and saved_club(tab) == theirs
}

test "an Undo that only catches up with another tab follows that tab's rename" {
  set_time_limit(120s)
  tab = open_club(kick_and_sprint())
  tab.click("Sit out Cy")
  rename_performer(tab, "Cy", "Cyril")
  var theirs = saved_club(tab)
  expect theirs.logbook.rename("Cyril", "Zed")
  save_elsewhere(tab, theirs, is_heard: false)
  tab.click("Undo")
  expect bench(tab) == ["Zed"] and saved_club(tab) == theirs
}

test "half of a full logbook can be renamed" {
  set_time_limit(5m)
  tab = open_club(full_club())
  open_rename(tab, "Bo")
  expect tab.is_visible("1,500 attempts in 1 event")
  tab.type("New name", "Abe")
  tab.click("Save")
  expect board(tab) == "Abe 74, Ann 25"
  expect saved_club(tab).logbook.attempts.count(one => one.performer == "Abe") == 1500
  expect tab.count(css(".attempts > :nth-child(60) .attempt")) == 50
  expect tip_at(tab, 535.0, 56.0).starts_with("Abe, 49 cm, Feb 19, 2020")
}

test "the form fits a phone, even with very long names" {
  set_time_limit(120s)
  (long, other) = ("W".repeat(120), "M".repeat(120))
  tab = open_club(club_of([(long, 0, 1), (other, 1, 2)]))
  tab.resize(360, 740)
  open_rename(tab, long)
  tab.type("New name", other)
  expect alerts(tab).size == 1 and not tab.overflows_horizontally(css("dialog"))
  box = tab.bounding_box(css("dialog"))
  expect box.x >= 0.0 and box.x + box.width <= 360.0
  tab.click("Save")
  expect board(tab) == "{other} 99" and not tab.overflows_horizontally(css("html"))
}
