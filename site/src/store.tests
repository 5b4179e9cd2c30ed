// What happens to the saved club when another tab changes it too.
import json
import test_tabs { BrowserTab }
import ./helpers { add_attempt, board, club_of, open_club, small_club }

with test_tabs

// A tab that's frozen, or is in the back/forward cache, doesn't hear of another's save.
fn save_elsewhere(tab: BrowserTab, theirs: Club, is_heard: Bool) {
  tab.store(:local, "club", json.encode(theirs), is_heard: is_heard)
}

test "Undo keeps another tab's work, even if this tab hadn't heard of it" {
  set_time_limit(120s)
  tab = open_club(small_club())
  add_attempt(tab, "Eve", "2020-04-01", "30")
  save_elsewhere(tab, club_of([("Fay", 0, 1)]), is_heard: false)
  tab.click("Undo")
  tab.reload()
  expect board(tab) == "Fay 99"
}
