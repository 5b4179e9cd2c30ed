import test_tabs { BrowserTab, css, open_tab, role, wait }
import ./helpers { add_attempt, board, download, open_club, rows, save_elsewhere, saved_club, show }
import ./rules/examples {
  club_of, events_club, january_club, seniors, small_club, three_events, three_kicks,
}

with test_tabs

fn open_logbook() -> BrowserTab {
  tab = open_club(small_club())
  tab.click(role(:tab, "Logbook"))
  tab
}

test "every attempt is listed once, with its real terrace" {
  set_time_limit(120s)
  tab = open_logbook()
  tab.click("Sit out Bo")
  expect rows(tab, 4) == [
    "Di | Mar 11, 2020 | 20 cm | 2",
    "Ann | Feb 20, 2020 | 12 cm | 3",
    "Cy | Jan 21, 2020 | 15 cm | 2",
    "Bo | Jan 11, 2020 | 20 cm | 1",
    "Ann | Jan 1, 2020 | 10 cm | 1",
  ]
}

test "the logbook is sorted, searched and filtered by what it shows" {
  set_time_limit(120s)
  tab = open_logbook()
  for (heading, performers) in [
    ("Performer", "Ann Ann Bo Cy Di"),
    ("Date", "Ann Bo Cy Ann Di"),
    ("Score", "Ann Ann Cy Di Bo"),
    ("Terrace", "Bo Ann Di Cy Ann"),
  ] {
    tab.click(role(:button, heading))
    expect rows(tab, 1).join(" ") == performers
  }

  for (typed, performers) in [
    ("cy", "Cy"), ("Feb", "Ann"), ("15", "Cy"), ("", "Bo Ann Di Cy Ann"),
  ] {
    tab.type("Search", typed)
    wait(1s)
    expect rows(tab, 1).join(" ") == performers
  }

  tab.click("Filter by Performer")
  tab.click(role(:checkbox, "Ann"))
  expect rows(tab, 2) == ["Ann | Jan 1, 2020", "Ann | Feb 20, 2020"]
}

test "a tie is no record, a thousandth more is, and both outlast a reload" {
  set_time_limit(120s)
  tab = open_logbook()
  add_attempt(tab, "Eve", "2020-03-01", "20")
  expect tab.is_visible("Not a record. It lands on terrace 2.") and board(tab) == "Bo 89, Ann 10"
  add_attempt(tab, " ann ", "2020-04-01", "20.001")
  expect tab.is_visible("A record for Ann!")
  tab.reload()
  expect board(tab) == "Bo 81, Ann 18" and tab.count(css(".attempt")) == 7
}

test "an attempt that's added by hand can repeat another" {
  set_time_limit(120s)
  tab = open_club(club_of([("Ann", 0, 10)]))
  add_attempt(tab, "Ann", "2020-01-01", "10")
  expect tab.count(css(".attempt")) == 2
}

test "an attempt on the closing date counts, even if it's the only one" {
  set_time_limit(120s)
  tab = open_club(club_of([]))
  add_attempt(tab, "Eve", "2020-04-09", "30")
  expect tab.is_visible("A record for Eve!") and board(tab) == "Eve 0"
  expect tab.count(css(".attempt")) == 1 and tab.texts(css(".facts")) == ["1 attempt · in cm"]
  tab.click(role(:tab, "Logbook"))
  expect rows(tab, 4) == ["Eve | Apr 9, 2020 | 30 cm | 1"]
}

test "the largest scores are still told apart by a thousandth, after a reload too" {
  set_time_limit(120s)
  tab = open_club(club_of([]))
  add_attempt(tab, "Ann", "2020-04-01", "9223372036854775.806")
  add_attempt(tab, "Bo", "2020-04-03", "9223372036854775.807")
  tab.reload()
  expect board(tab) == "Bo 6, Ann 2"
}

test "an attempt after the closing date is kept, but not counted" {
  set_time_limit(120s)
  tab = open_logbook()
  add_attempt(tab, "Eve", "2020-04-10", "99")
  expect tab.is_visible("Added, but it’s after the closing date, so it isn’t counted.")
  expect rows(tab, 4)[0] == "Eve | Apr 10, 2020 (after closing) | 99 cm | 1"
  expect board(tab) == "Bo 89, Ann 10" and tab.count(css(".attempt")) == 5
}

test "a form with a mistake saves nothing, and starts afresh once it's canceled" {
  set_time_limit(120s)
  tab = open_logbook()
  add_attempt(tab, "  ", "2020-03-01", "30")
  expect tab.is_visible("Say who made the attempt.")
  tab.type("Performer", "e".repeat(121))
  tab.click("Save")
  expect tab.is_visible("That name is too long.")
  tab.type("Performer", "Eve")
  for score in ["", "high", "1.2345"] {
    tab.type("Score (cm)", score)
    tab.click("Save")
  }

  expect tab.is_visible("A score is a number like 1500 or 9.58, with up to three decimals.")
  tab.click("Cancel")
  expect rows(tab, 1).size == 5 and tab.is_disabled("Undo")
  tab.click("Add an attempt")
  expect tab.value("Performer") == ""
}

test "a decimal comma is taken unless it could mark thousands, and the form keeps the date added" {
  set_time_limit(120s)
  tab = open_club(three_kicks())
  add_attempt(tab, "Eve", "2020-01-26", "1,500")
  expect tab.is_visible("A score is a number like 1500 or 9.58, with up to three decimals.")
  tab.type("Score (cm)", "215,50")
  tab.click("Save")
  tab.click(role(:tab, "Logbook"))
  tab.click("Correct Bo, 200 cm, Jan 1, 2020")
  tab.type(css("dialog [type=date]"), "2020-01-02")
  tab.click("Save")
  expect board(tab) == "Cy 15, Bo 9, Eve 5"
  expect download(tab).lines()[4] == "2020-01-26,Eve,215.5,My club,cm,highest,2020-01-31,Main"
  tab.click("Add an attempt")
  expect tab.value(css("dialog [type=date]")) == "2020-01-26"
}

test "a correction can be undone and redone" {
  set_time_limit(120s)
  tab = open_logbook()
  tab.click("Correct Bo, 20 cm, Jan 11, 2020")
  expect tab.value("Score (cm)") == "20"
  tab.type("Score (cm)", "14,5")
  tab.click("Save")
  expect board(tab) == "Cy 50, Di 29, Ann 10, Bo 10"
  tab.click("Undo")
  expect board(tab) == "Bo 89, Ann 10" and tab.is_disabled("Undo")
  tab.click("Redo")
  expect board(tab) == "Cy 50, Di 29, Ann 10, Bo 10"
}

test "deleting someone's only attempt takes them off the bench" {
  set_time_limit(120s)
  tab = open_logbook()
  tab.click("Sit out Bo")
  tab.click("Delete Bo, 20 cm, Jan 11, 2020")
  expect tab.is_visible("As it happened, up to Apr 9, 2020")
    and board(tab) == "Cy 50, Di 29, Ann 20"
}

test "the offer to put a deleted attempt back lasts only until the next change" {
  set_time_limit(120s)
  tab = open_logbook()
  tab.click("Delete Bo, 20 cm, Jan 11, 2020")
  tab.click("Put it back")
  expect board(tab) == "Bo 89, Ann 10"
  tab.click("Delete Bo, 20 cm, Jan 11, 2020")
  add_attempt(tab, "Eve", "2020-03-01", "1")
  expect not tab.is_visible("Put it back")
}

test "a double click deletes one attempt" {
  set_time_limit(120s)
  tab = open_logbook()
  tab.double_click("Delete Di, 20 cm, Mar 11, 2020")
  expect rows(tab, 1) == ["Ann", "Cy", "Bo", "Ann"]
}

// Presses `offset` pixels to the right of a button's middle.
fn press_beside(tab: BrowserTab, button: Str, offset: F64, by_finger: Bool) {
  box = tab.bounding_box(button)
  (x, y) = (box.width / 2.0 + offset, box.height / 2.0)
  if by_finger {
    tab.finger_down(button, x, y)
    tab.finger_up()
  } else {
    tab.point_at(button, x, y)
    tab.pointer_down()
    tab.pointer_up()
  }
}

test "the pencil corrects and the bin deletes, in a narrow window and by finger too" {
  set_time_limit(3m)
  by_finger = each(false, true)
  tab = open_club(three_kicks(), has_touch: by_finger)
  tab.resize(each(320, 390, 768, 769), 800)
  tab.click(role(:tab, "Logbook"))
  for offset in [0.0, -5.0, 5.0] {
    press_beside(tab, "Correct Cy, 210 cm, Jan 11, 2020", offset, by_finger)
    expect tab.is_visible("Correct an attempt") and saved_club(tab) == three_kicks()
    tab.click("Cancel")
    wait(1s)
  }

  press_beside(tab, "Delete Cy, 210 cm, Jan 11, 2020", 0.0, by_finger)
  expect board(tab) == "Bo 20, Di 10" and not tab.is_visible("Correct an attempt")
}

test "two tabs keep each other's work" {
  set_time_limit(120s)
  tab = open_logbook()
  other = open_tab("/")
  add_attempt(tab, "Eve", "2020-04-01", "30")
  tab.click("Correct Bo, 20 cm, Jan 11, 2020")
  other.click(role(:tab, "Logbook"))
  other.click("Delete Bo, 20 cm, Jan 11, 2020")
  tab.click("Save")
  expect tab.is_visible("This attempt has been changed in another tab.")
  tab.click("Cancel")
  expect tab.is_disabled("Undo")
  expect board(tab) == "Cy 50, Di 21, Ann 20, Eve 8" and board(other) == board(tab)
}

fn open_with_lowercase_ann() -> BrowserTab {
  tab = open_club(january_club([("ann", 0, 10), ("ann", 10, 20), ("Bo", 20, 5)]))
  tab.click(role(:tab, "Logbook"))
  tab
}

fn correct_her_second(tab: BrowserTab, name: Str) {
  tab.click("Correct ann, 20 cm, Jan 11, 2020")
  tab.type("Performer", name)
  tab.click("Save")
}

test "a new spelling goes to all of her attempts, but another's name moves just one" {
  set_time_limit(120s)
  tab = open_with_lowercase_ann()
  correct_her_second(tab, "Ann")
  expect rows(tab, 1) == ["Bo", "Ann", "Ann"]
  expect board(tab) == "Ann 30"
  tab.click("Undo")
  expect rows(tab, 1) == ["Bo", "ann", "ann"] and tab.is_disabled("Undo")
  correct_her_second(tab, "BO")
  expect board(tab) == "Bo 20, ann 10"
}

test "she stays out when she's respelled, in every tab, and through Undo and Redo" {
  set_time_limit(120s)
  tab = open_with_lowercase_ann()
  other = open_tab("/")
  other.click("Sit out ann")
  tab.click("Sit out ann")
  correct_her_second(tab, "Ann")
  expect board(tab) == "Bo 10" and tab.is_visible("Bring back Ann")
  expect board(other) == "Bo 10" and other.is_visible("Bring back Ann")
  tab.click("Undo")
  expect board(tab) == "Bo 10" and tab.is_visible("Bring back ann")
  tab.click("Redo")
  tab.click("Bring back Ann")
  expect board(tab) == "Ann 30"
}

fn move_to(tab: BrowserTab, attempt: Str, event: Str) {
  tab.click(role(:tab, "Logbook"))
  tab.click("Correct {attempt}")
  tab.type(css("dialog select"), event)
}

test "a correction can move an attempt, and a new spelling reaches every event" {
  set_time_limit(120s)
  tab = open_club(three_events())
  move_to(tab, "Cy, 210 cm, Jan 11, 2020", "Seniors")
  tab.click("Save")
  expect board(tab) == "Bo 20, Di 10"
  show(tab, "Seniors")
  expect board(tab) == "Ann 30" and rows(tab, 1) == ["Cy", "Cy", "Ann"]
  show(tab, "Sprint")
  tab.click("Correct Bo, 12.1 s, Jan 16, 2020")
  tab.type("Performer", "BO")
  tab.click("Save")
  show(tab, "Juniors")
  expect board(tab) == "BO 20, Di 10"
  tab.click("Undo")
  tab.click("Undo")
  expect saved_club(tab) == three_events() and tab.is_disabled("Undo")
}

test "an attempt that's moved keeps its order of entry, which decides a tie" {
  set_time_limit(120s)
  tab = open_club(events_club(["A", "B"], [(0, "Ann", 0, 5), (1, "Bo", 0, 5)]))
  move_to(tab, "Ann, 5 cm, Jan 1, 2020", "B")
  tab.click("Save")
  show(tab, "B")
  expect board(tab) == "Ann 30"
}

test "an attempt isn't moved to an event that another tab has deleted, but can go elsewhere" {
  set_time_limit(120s)
  tab = open_club(three_events())
  move_to(tab, "Cy, 210 cm, Jan 11, 2020", "Seniors")
  var theirs = three_events()
  expect theirs.logbook.remove_event(seniors)
  save_elsewhere(tab, theirs, is_heard: each(true, false))
  tab.click("Save")
  expect tab.texts(css("dialog .alert"))
    == ["The event Seniors has been deleted in another tab, so this can’t be saved."]
  expect saved_club(tab) == theirs
  tab.type(css("dialog select"), "Sprint")
  expect tab.value("Score (s)") == "210"
  tab.click("Save")
  expect board(tab) == "Bo 20, Di 10"
}
