// What happens to the saved club when another tab changes it too.
import json
import test_tabs { BrowserTab, open_tab }
import ./helpers { add_attempt, board, club_of, on_day, open_club, small_club }

with test_tabs

// A tab that's frozen, or is in the back/forward cache, doesn't hear of another's save.
fn save_elsewhere(tab: BrowserTab, theirs: Club, is_heard: Bool) {
  tab.store(:local, "club", json.encode(theirs), is_heard: is_heard)
}

fn saved_club(tab: BrowserTab) -> Club {
  json.decode<Club>(tab.stored(:local, "club") else panic("nothing was saved"))
}

test "Undo keeps another tab's work, even if this tab hadn't heard of it" {
  set_time_limit(120s)
  tab = open_club(small_club())
  add_attempt(tab, "Eve", "2020-04-01", "30")
  save_elsewhere(tab, club_of([("Fay", 0, 1)]), is_heard: false)
  tab.click("Undo")
  tab.reload()
  expect board(tab) == "Fay 99"
}

type Step = change | undo | redo | add_elsewhere(is_heard: Bool)

test "Undo and Redo take back just this tab's changes since another's" {
  set_time_limit(5m)
  var expected = small_club(), past = List<Club>(), future = List<Club>()
  tab = open_club(expected)

  // When the other tab saves, this one has something to undo and something to redo.
  var steps: List<Step> = [:change, :change, :undo, :add_elsewhere(each(true, false))]
  steps.push(each(Step.change, Step.undo, Step.redo))
  steps.push(each(Step.change, Step.undo, Step.redo))
  steps.extend([:undo, :undo, :redo])
  for at, step in steps {
    match step {
      :change => {
        helpers.set_closing(tab, "{on_day(at)}")
        past.push(expected)
        future.clear()
        expected.closing = on_day(at)
      }
      :undo => {
        if tab.is_enabled("Undo") { tab.click("Undo") }
        if past.pop() is some(earlier) { future.push(replace(edit expected, earlier)) }
      }
      :redo => {
        if tab.is_enabled("Redo") { tab.click("Redo") }
        if future.pop() is some(later) { past.push(replace(edit expected, later)) }
      }
      :add_elsewhere(is_heard) => {
        expect expected.logbook.add([Entry { performer: "Fay", date: on_day(at), score: 1 }])
        save_elsewhere(tab, expected, is_heard)
        past.clear()
        future.clear()
      }
    }

    expect saved_club(tab) == expected
  }
}

fn choose(tab: BrowserTab, item: Str) {
  tab.click("Your own scores")
  tab.click(item)
}

test "an import that was to replace the sample spares a club that's been started since" {
  set_time_limit(120s)
  tab = open_tab("/")
  choose(tab, "Import from a spreadsheet…")
  tab.type("Rows", "2020-04-01,Cy,30")
  save_elsewhere(tab, small_club(), is_heard: true)
  tab.click("Import")
  expect board(tab) == "Bo 89, Ann 10"
  expect tab.is_visible("The club has just changed, perhaps in another tab, so it wasn’t replaced.")

  // The rows are still there, for someone who means it.
  tab.click("Import")
  expect board(tab) == "Cy 8"
}
