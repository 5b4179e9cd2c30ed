// What happens to the saved club when another tab changes it too.
import test_tabs { BrowserTab, css, open_tab, role }
import ./helpers {
  add_attempt, board, choose, open_club, open_import, open_rename, replace_box, save_elsewhere,
  saved_club, set_closing,
}
import ./rules/attempt { Goal }
import ./rules/club { Entry }
import ./rules/examples { club_of, contents, empty_club, on_day, scored, small_club, three_kicks }

with test_tabs

test "Undo keeps another tab's work, even if this tab hadn't heard of it" {
  set_time_limit(120s)
  tab = open_club(small_club())
  add_attempt(tab, "Eve", "2020-04-01", "30")
  save_elsewhere(tab, club_of([("Fay", 0, 1)]), is_heard: false)
  tab.click("Undo")
  tab.reload()
  expect board(tab) == "Fay 99"
}

test "Undo goes back 100 changes, and no further" {
  set_time_limit(5m)
  tab = open_club(three_kicks())
  for day in 31..=131 { set_closing(tab, "{on_day(day)}") }
  for _ in 0..100 { tab.click("Undo") }
  expect tab.is_disabled("Undo") and tab.is_visible("Closing date: Feb 1, 2020")
  expect board(tab) == "Cy 21, Bo 10"
}

type Step = change | undo | redo | add_elsewhere(is_heard: Bool)

test "Undo and Redo take back just this tab's changes since another's" {
  set_time_limit(5m)
  var expected = small_club(), past = List<Club>(), future = List<Club>()
  tab = open_club(expected)

  // When the other tab saves, this one has something to undo and something to redo.
  var steps: List<Step> = [:change, :change, :undo, :add_elsewhere(each(true, false))]
  steps.push(each(Step.change, Step.undo, Step.redo))
  steps.push(each(Step.change, Step.undo, Step.redo))
  steps.extend([:undo, :undo, :redo])
  for at, step in steps {
    match step {
      :change => {
        set_closing(tab, "{on_day(at)}")
        past.push(expected)
        future.clear()
        expected.closing = on_day(at)
      }
      :undo => {
        if tab.is_enabled("Undo") { tab.click("Undo") }
        if past.pop() is some(earlier) { future.push(replace(edit expected, earlier)) }
      }
      :redo => {
        if tab.is_enabled("Redo") { tab.click("Redo") }
        if future.pop() is some(later) { past.push(replace(edit expected, later)) }
      }
      :add_elsewhere(is_heard) => {
        expect expected.logbook.add([
          Entry { event: 0, performer: "Fay", date: on_day(at), score: 1 },
        ])
        save_elsewhere(tab, expected, is_heard: is_heard)
        past.clear()
        future.clear()
      }
    }

    expect saved_club(tab) == expected
  }
}

test "an import that was to replace the sample spares a club that's been started since" {
  set_time_limit(120s)
  tab = open_tab("/")
  open_import(tab)
  tab.type("Rows", "2020-04-01,Cy,30")
  save_elsewhere(tab, small_club())
  tab.click("Import")
  expect board(tab) == "Bo 89, Ann 10"
  expect tab.is_visible("The club has just changed, perhaps in another tab, so it wasn’t replaced.")

  // The rows are still there, for someone who means it.
  tab.click("Import")
  expect board(tab) == "Cy 8"
}

test "a new club that was stopped says what it would now replace, and can be sent again" {
  set_time_limit(120s)
  tab = open_club(small_club())
  choose(tab, "Start a new club…")
  other = open_tab("/")
  choose(other, "Club settings…")
  other.type("Name", "Runners")
  other.click("Save")
  tab.click("Start")
  expect tab.has_text(css("dialog"), "This replaces Runners and its 5 attempts.")
  tab.click("Start")
  expect contents(saved_club(tab)) == contents(empty_club("My club", ""))
}

type Form =
  | add
  | correct
  | closing
  | settings
  | rename
  | import_more
  | import_instead
  | new_club
  | go_back

// Fills in the form, and returns the label of the button that sends it.
fn fill_in(tab: BrowserTab, form: Form) -> Text {
  match form {
    :add => {
      tab.click("Add an attempt")
      tab.type("Performer", "Eve")
      tab.type("Score (cm)", "7")
      "Save"
    }
    :correct => {
      tab.click(role(:tab, "Logbook"))
      tab.click("Correct Bo, 20 cm, Jan 11, 2020")
      tab.type("Score (cm)", "7")
      "Save"
    }
    :closing => {
      tab.click(css(".caption button"))
      "Always today"
    }
    :settings => {
      choose(tab, "Club settings…")
      tab.type("Unit", "s")
      "Save"
    }
    :rename => {
      open_rename(tab, "Bo")
      tab.type("New name", "Zed")
      "Save"
    }
    :import_more | :import_instead => {
      open_import(tab)
      tab.type("Rows", "2020-04-01,Eve,7")
      if form == :import_instead { tab.click(replace_box) }
      "Import"
    }
    :new_club => {
      choose(tab, "Start a new club…")
      "Start"
    }
    :go_back => {
      choose(tab, "Go back to the sample")
      "Replace"
    }
  }
}

test "no form erases what another tab saved while it was open" {
  set_time_limit(5m)
  form = Form.all[each(0..Form.all.size)]
  tab = open_club(small_club())
  button = fill_in(tab, form)

  var theirs = Club { ..scored(small_club(), "cm", :lowest), name: "Runners" }
  expect theirs.logbook.add([Entry { event: 0, performer: "Fay", date: on_day(5), score: 1 }])
  save_elsewhere(tab, theirs, is_heard: each(true, false))
  tab.click(button)

  saved = saved_club(tab)
  expect (saved.name, saved.logbook.events[0].goal) == (theirs.name, Goal.lowest)
  expect saved.logbook.attempts.has(theirs.logbook.attempts[5])
  match form {
    :add | :correct | :import_more =>
      expect saved.logbook.attempts.count(one => one.score == 7) == 1
    :closing => expect saved == Club { ..theirs, closing: none }
    :settings => expect saved == scored(theirs, "s", :lowest)
    :rename => expect saved.logbook.attempts.map(one => one.performer)
      == ["Di", "Ann", "Zed", "Cy", "Ann", "Fay"]
    :import_instead | :new_club | :go_back => expect saved == theirs
  }
}

fn lines_about_saving(tab: BrowserTab) -> List<Text> {
  tab.screen().lines().filter(line => line.lower_ascii().contains("saved")).map(line => copy line)
}

const failure_notice = "Your changes couldn't be saved on this device. [Dismiss]"

test "an attempt that couldn't be saved is said to be added, but not to be saved" {
  set_time_limit(120s)
  tab = open_club(small_club())
  tab.set_storage_full(true)
  add_attempt(tab, "Eve", "2020-04-10", "30")
  expect tab.is_visible("Added, but it’s after the closing date, so it isn’t counted.")
  expect saved_club(tab) == small_club() and lines_about_saving(tab) == [failure_notice]
}

test "a change that doesn't fit is reported, and is saved with the next that does" {
  set_time_limit(5m)
  tab = open_club(small_club())
  tab.set_storage_full(true)
  tab.click(fill_in(tab, Form.all[each(0..Form.all.size)]))
  expect saved_club(tab) == small_club() and lines_about_saving(tab) == [failure_notice]

  shown = tab.texts(css(".caption, .standings"))
  tab.set_storage_full(false)
  set_closing(tab, "2020-01-31")
  tab.click("Undo")
  tab.reload()
  expect saved_club(tab) != small_club() and tab.texts(css(".caption, .standings")) == shown
}

test "an attempt that another tab has corrected isn't said to be deleted" {
  set_time_limit(120s)
  tab = open_club(club_of([("Bo", 10, 20)]))
  tab.click(role(:tab, "Logbook"))
  save_elsewhere(tab, club_of([("Bo", 10, 21)]), is_heard: false)
  tab.click("Delete Bo, 20 cm, Jan 11, 2020")
  expect board(tab) == "Bo 89" and not tab.is_visible("Put it back")
  expect tab.is_visible("This attempt has been changed in another tab.")
}
