// The steps and questions that the page tests share. Their clubs are in rules/examples.tests.
import json
import test_tabs { BrowserTab, css, open_blank_tab, role, wait }
import ./rules/club { Club }

// In this window, a club that closes on day 99 has day d at x = 46 + 10d, and its scores go from
// y = 426 up to 56.
pub fn open_club(club: Club, browser: Str = "tab", has_touch: Bool = false) -> BrowserTab {
  open_saved(json.encode(club), browser: browser, has_touch: has_touch)
}

// Opens the page in a browser that has this text as its saved club.
pub fn open_saved(text: Str, browser: Str = "tab", has_touch: Bool = false) -> BrowserTab {
  tab = open_blank_tab(browser: browser)
  if has_touch { tab.add_touch_screen() }
  tab.resize(1434, 900)
  save_text_elsewhere(tab, text)
  tab.visit("/")
  tab
}

// Saves as another tab would. One that's frozen, or is in the back/forward cache, doesn't hear.
pub fn save_elsewhere(tab: BrowserTab, theirs: Club, is_heard: Bool = true) {
  save_text_elsewhere(tab, json.encode(theirs), is_heard: is_heard)
}

pub fn save_text_elsewhere(tab: BrowserTab, text: Str, is_heard: Bool = true) {
  tab.store(:local, "club", text, is_heard: is_heard)
}

pub fn saved_text(tab: BrowserTab) -> Text {
  tab.stored(:local, "club") else panic("nothing was saved")
}

pub fn saved_club(tab: BrowserTab) -> Club { json.decode<Club>(saved_text(tab)) }

// The standings, as in "Bo 89, Ann 10".
pub fn board(tab: BrowserTab) -> Text {
  tab.texts(css(".standings .name, .standings .days"))
    .chunks(2)
    .map(pair => pair.join(" "))
    .join(", ")
}

// The first few cells of each row of the table that's showing.
pub fn rows(tab: BrowserTab, columns: Int) -> List<Text> {
  tab.texts(css("tbody tr > :nth-child(-n+{columns})")).chunks(columns).map(row => row.join(" | "))
}

// The tip that shows once the pointer has rested at this point of the picture.
pub fn tip_at(tab: BrowserTab, x: F64, y: F64) -> Text {
  tab.point_at(css(".scene"), x, y)
  wait(300ms)
  tab.texts(role(:tooltip)).join("")
}

pub fn add_attempt(tab: BrowserTab, performer: Str, date: Str, score: Str) {
  tab.click("Add an attempt")
  tab.type(css("dialog [role=combobox]"), performer)
  tab.type(css("dialog [type=date]"), date)
  tab.type(css("dialog [inputmode=decimal]"), score)
  tab.click("Save")
}

pub fn set_closing(tab: BrowserTab, date: Str) {
  tab.click(css(".caption button"))
  tab.type("Reigns stop on", date)
  tab.click("Set the date")
}

pub fn event_names(tab: BrowserTab) -> List<Text> { tab.texts(css(".event-bar option")) }

pub fn shown_event(tab: BrowserTab) -> Text {
  tab.texts(css(`.event-bar option[value="` + tab.value(css(".event-bar select")) + `"]`))[0]
}

pub fn show(tab: BrowserTab, event: Str) { tab.type(css(".event-bar select"), event) }

pub fn edit_events(tab: BrowserTab, item: Str) {
  tab.click("Edit events")
  tab.click(item)
}

pub fn add_event(tab: BrowserTab, name: Str, unit: Str, goal: Str) {
  edit_events(tab, "Add an event…")
  tab.type("Name", name)
  tab.type("Unit", unit)
  tab.type("The best score is", goal)
  tab.click("Add")
}

pub fn rename_event(tab: BrowserTab, name: Str) {
  edit_events(tab, "Rename or change this event…")
  tab.type("Name", name)
  tab.click("Save")
}

// Chooses from the club's menu.
pub fn choose(tab: BrowserTab, item: Str) {
  tab.click("Your own scores")
  tab.click(item)
}

pub fn open_rename(tab: BrowserTab, performer: Str) {
  choose(tab, "Rename a performer…")
  tab.type(css("dialog select"), performer)
}

pub fn rename_performer(tab: BrowserTab, performer: Str, name: Str) {
  open_rename(tab, performer)
  tab.type("New name", name)
  tab.click("Save")
}

pub const replace_box = "Replace the attempts that are there now"

pub fn open_import(tab: BrowserTab) { choose(tab, "Import from a spreadsheet…") }

pub fn paste_sheet(tab: BrowserTab, text: Str) {
  open_import(tab)
  tab.paste("Rows", text)
}

// Pastes a sheet and imports it, or cancels if Import is off.
pub fn import_sheet(tab: BrowserTab, text: Str) {
  paste_sheet(tab, text)
  tab.click(if tab.is_enabled("Import") { "Import" } else { "Cancel" })
}

pub fn download(tab: BrowserTab) -> Text {
  choose(tab, "Download the logbook")
  tab.downloads()[0].body.utf8_lossy()
}
