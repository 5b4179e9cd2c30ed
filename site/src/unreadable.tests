import test_tabs { BrowserTab, css, open_tab, role, wait }
import ./helpers {
  add_attempt, choose, open_club, open_saved, save_text_elsewhere, saved_text, set_closing,
}
import ./rules/examples { small_club }

with test_tabs

test "a saved club that can't be read is reported" {
  tab = open_tab("/")
  save_text_elsewhere(tab, "nonsense")
  tab.reload()
  expect tab.is_visible("The club that this browser saved couldn’t be read, so this is the sample.")
}

test "a saved club that can't be read can be downloaded, even after a change and a reload" {
  set_time_limit(120s)
  damaged = `{"name":"Harriers","logb`
  tab = open_saved(damaged)
  expect tab.is_visible("Fjellbygda Hat Kickers")
  tab.click(css(".alert.warning button"))
  add_attempt(tab, "Eve", "2020-01-01", "1")
  tab.reload()
  expect tab.count(css(".alert.warning")) == 0
  choose(tab, "Download the unreadable club")
  expect tab.downloads().map(file => file.body.utf8_lossy()) == [damaged, damaged]
}

test "a browser that never had an unreadable club offers none" {
  tab = open_club(small_club())
  add_attempt(tab, "Eve", "2020-01-01", "1")
  tab.click("Your own scores")
  expect tab.is_visible("Download the logbook") and not tab.screen().contains("unreadable")
}

test "a saved club in which two attempts share an id is refused" {
  tab = open_club(small_club())
  saved = saved_text(tab)
  save_text_elsewhere(tab, saved.replace(`"id":2`, `"id":1`))
  tab.reload()
  expect tab.is_visible("The club that this browser saved couldn’t be read, so this is the sample.")
}

table Damage | text: Str {
  cut_short  | `{"name":"Harriers","logb`
  empty      | ""
  odd        | "\u{feff} Åse\r\n\u{0}🎩\n"
}

// How the text that couldn't be read comes to be saved over.
type Sequel =
  | change
  | change_unaware
  | change_elsewhere
  | change_after_reload
  | undo_once_there_is_room

// Downloads all that the menu offers, and closes it.
fn rescued(tab: BrowserTab) -> List<Text> {
  earlier = tab.downloads().size
  tab.click("Your own scores")
  offers = tab.texts(role(:menuitem)).filter(item => item.contains("unreadable"))
  tab.press("escape")
  for offer in offers {
    wait(1s)
    choose(tab, offer)
  }

  tab.downloads()[earlier..].map(file => file.body.utf8_lossy())
}

test "every text that couldn't be read stays on offer, exactly as it was" {
  set_time_limit(8m)
  sequel = Sequel.all[each(0..Sequel.all.size)]
  damages = [Damage.all[each(0..Damage.all.size)], Damage.cut_short]
  tab = open_club(small_club())
  var lost = List<Text>()
  for damage in damages {
    save_text_elsewhere(tab, damage.text, is_heard: sequel != :change_unaware)
    if not lost.has(damage.text) { lost.push(damage.text) }
    if sequel == :change_after_reload { tab.reload() }
    if sequel != :change_unaware {
      tab.click(css(".alert.warning button"))
      expect tab.downloads().last()?.body.utf8_lossy() == damage.text
    }

    tab.set_storage_full(sequel == :undo_once_there_is_room)
    set_closing(if sequel == :change_elsewhere { open_tab("/") } else { tab }, "2000-01-01")
    expect rescued(tab).sorted() == lost.sorted()
    if sequel == :undo_once_there_is_room {
      tab.set_storage_full(false)
      tab.click("Undo")
    }
  }

  tab.reload()
  expect rescued(tab) == lost
}
