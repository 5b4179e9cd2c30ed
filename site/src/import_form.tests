import messages
import test_tabs { BrowserTab, css, open_tab }
import ./helpers {
  board, choose, download, event_names, import_sheet, open_club, open_import, paste_sheet,
  rename_event, replace_box, save_elsewhere, saved_club, set_closing,
}
import ./rules/attempt { Goal }
import ./rules/club { Entry }
import ./rules/examples {
  Small, Try, club_of, contents, empty_club, events_club, january_club, on_day, scored, small_club,
  three_kicks,
}
import ./rules/sample { sample }
import ./rules/sheet_writing { write_rows }

with test_tabs

const two_rows = "2020-01-01,Bo,200\n2020-01-11,Cy,210"

fn caption(tab: BrowserTab) -> List<Text> { tab.texts(css(".caption strong, .facts")) }

test "a wrong row stops the import until it's mended" {
  set_time_limit(120s)
  tab = open_club(small_club())
  open_import(tab)
  expect tab.is_disabled("Import")
  tab.type("Rows", "2020-04-01,cy,30\n2020-04-31,Eve,40")
  expect tab.texts(css(".reading")) == ["Line 2: “2020-04-31” isn’t a date like 2024-05-17."]
  expect tab.is_disabled("Import")
  tab.type("Rows", "2020-04-01,cy,30\n2020-04-03,Eve,40")
  expect tab.texts(css(".reading"))
    == ["2 attempts found. 2 new, and 0 skipped as already in the logbook."]
  tab.click("Import")
  expect board(tab) == "Bo 81, Ann 10, Eve 6, Cy 2"
  tab.click("Undo")
  expect board(tab) == "Bo 89, Ann 10"
}

test "an import takes the sample's place" {
  set_time_limit(120s)
  tab = open_tab("/")
  open_import(tab)
  tab.type("Rows", "2020-04-01\tCy\t30")
  tab.click("Import")
  expect caption(tab) == ["My club", "1 attempt"]
  expect tab.is_visible("Closing date: today")
}

test "the closing date that was chosen outlasts the sample" {
  set_time_limit(3m)
  tab = open_tab("/")
  set_closing(tab, "2020-01-31")
  import_sheet(
    tab,
    each(two_rows, "date,performer,score,event\n2020-01-01,Bo,200,Kick\n2020-01-11,Cy,210,Kick"),
  )
  expect board(tab) == "Cy 20, Bo 10"
  tab.click("Undo")
  expect saved_club(tab) == Club { ..sample, closing: on_day(30) }
  tab.click("Redo")
  tab.reload()
  expect board(tab) == "Cy 20, Bo 10" and tab.texts(css(".caption strong")) == ["My club"]
}

test "once the sample's name or unit is changed, both outlast its attempts" {
  set_time_limit(3m)
  (field, typed, name, unit) =
    each(("Name", "Ours", "Ours", "cm"), ("Unit", "mm", "Fjellbygda Hat Kickers", "mm"))
  tab = open_tab("/")
  choose(tab, "Club settings…")
  tab.type(field, typed)
  tab.click("Save")
  set_closing(tab, "2020-01-31")
  paste_sheet(tab, two_rows)
  expect tab.is_checked("Replace the sample")
  tab.click("Import")
  expect caption(tab) == [name, "2 attempts · in {unit}"] and board(tab) == "Cy 20, Bo 10"
}

test "a sheet that names its event takes the sample's unit, but not its name" {
  set_time_limit(120s)
  tab = open_tab("/")
  set_closing(tab, "2020-01-31")
  import_sheet(tab, "date,performer,score,event\n2020-01-01,Bo,200,Kick\n2020-01-11,Cy,210,Kick")
  expect caption(tab) == ["My club", "2 attempts · in cm"] and event_names(tab) == ["Kick"]
}

test "a sample that's been gone back to is replaced like that of a first visit" {
  set_time_limit(120s)
  tab = open_club(three_kicks())
  rename_event(tab, "Kick")
  choose(tab, "Go back to the sample")
  tab.click("Replace")
  set_closing(tab, "2020-01-31")
  import_sheet(tab, two_rows)
  expect caption(tab) == ["My club", "2 attempts"] and event_names(tab) == ["Main"]
  expect board(tab) == "Cy 20, Bo 10"
}

test "rows that are added to the sample leave its name and its unit" {
  set_time_limit(120s)
  tab = open_tab("/")
  paste_sheet(tab, two_rows)
  tab.click("Replace the sample")
  tab.click("Import")
  expect caption(tab) == ["Fjellbygda Hat Kickers", "279 attempts · in cm"]
}

test "replacing brings everyone back, and adding doesn't" {
  set_time_limit(120s)
  tab = open_club(three_kicks())
  tab.click("Sit out Cy")
  paste_sheet(tab, "{two_rows}\n2020-01-26,Eve,206")
  replaces = each(false, true)
  if replaces { tab.click(replace_box) }
  tab.click("Import")
  expect board(tab) == if replaces { "Cy 20, Bo 10" } else { "Bo 20, Di 5, Eve 5" }
}

test "of all imports, only a download that replaces the whole club changes the closing date" {
  set_time_limit(5m)
  club = each(sample, Club { ..sample, name: "Ours" }, small_club(), club_of([]))
  tab = open_club(Club { ..club, closing: on_day(30) })
  is_empty = club.logbook.attempts.is_empty()
  theirs = "date,name,score,club name,score unit,best score is,closing date\n2020-01-01,Eve,1,Theirs,s,lowest,2020-01-06"
  for sheet in ["2020-01-01,Eve,1", "date,name,score,event\n2020-01-01,Eve,1,Kick", theirs] {
    for replaces in [false, true] {
      paste_sheet(tab, sheet)
      box = css("dialog label:last-of-type [type=checkbox]")
      if not is_empty and tab.is_checked(box) != replaces { tab.click(box) }
      tab.click("Import")
      is_whole = sheet == theirs and (replaces or is_empty)
      expect saved_club(tab).closing == on_day(if is_whole { 5 } else { 30 })
      tab.click("Undo")
      expect saved_club(tab).closing == on_day(30)
    }
  }
}

test "a downloaded logbook can be opened again" {
  set_time_limit(120s)
  tab = open_club(small_club())
  tab.add_file("mine.csv", "text/csv", download(tab).bytes)
  open_import(tab)
  tab.drop_files(css(".source"), ["mine.csv"])
  tab.click(replace_box)
  tab.click("Import")
  expect board(tab) == "Bo 89, Ann 10"
  expect caption(tab) == ["Small club", "5 attempts · in cm"]
}

test "a download has every attempt in its order of entry, which decides a tie on one day" {
  tab = open_club(club_of([("Bo", 5, 10), ("Ann", 5, 10), ("Cy", 100, 30), ("Di", 0, 1)]))
  tab.click("Sit out Bo")
  expect download(tab).lines()[1..] == [
    "2020-01-06,Bo,10,Small club,cm,highest,2020-04-09,Main",
    "2020-01-06,Ann,10,Small club,cm,highest,2020-04-09,Main",
    "2020-04-10,Cy,30,Small club,cm,highest,2020-04-09,Main",
    "2020-01-01,Di,1,Small club,cm,highest,2020-04-09,Main",
  ]
}

test "a file that isn't text is refused" {
  set_time_limit(120s)
  tab = open_club(small_club())
  tab.add_file("photo.jpg", "image/jpeg", [0xff, 0xd8, 0xff])
  open_import(tab)
  tab.drop_files(css(".source"), ["photo.jpg"])
  expect tab.is_visible("That file can’t be read. It has to be UTF-8 text, and under 3 MB.")
}

test "rows that wouldn't all fit are refused" {
  set_time_limit(120s)
  tab = open_club(small_club())
  paste_sheet(tab, "2020-04-01,Cy,30\n".repeat(2996))
  expect tab.texts(css(".reading")) == ["The logbook has room for only 2,995 of these 2,996."]
  tab.click(replace_box)
  expect not tab.is_disabled("Import")
}

test "a meet of 3,000 has one champion, whichever way its rows run" {
  set_time_limit(5m)
  rows = List.filled_by(3000, i => "2020-01-01,Runner {i + 1},{5001 + i}")
  tab = open_club(january_club([]))
  paste_sheet(tab, if each(true, false) { rows.join("\n") } else { rows.reversed().join("\n") })
  tab.click("Import")
  expect board(tab) == "Runner 3000 30"
}

test "an import skips as many copies of a row as the logbook has" {
  set_time_limit(120s)
  tab = open_club(club_of([("Ann", 0, 10)]))
  sheet = "2020-01-01,ann,10.0\n2020-01-01,Ann,10\n2020-01-11,Bo,20"
  import_sheet(tab, sheet)
  expect saved_club(tab) == club_of([("Ann", 0, 10), ("Ann", 0, 10), ("Bo", 10, 20)])
  import_sheet(tab, sheet)
  tab.click("Undo")
  expect saved_club(tab) == club_of([("Ann", 0, 10)]) and tab.is_disabled("Undo")
}

test "the form says how many rows are new, and how many are skipped" {
  set_time_limit(120s)
  tab = open_club(club_of([("Ann", 0, 10)]))
  sheet = "2020-01-01,ann,10.0\n2020-01-01,Ann,10\n2020-01-11,Bo,20"
  paste_sheet(tab, sheet)
  expect tab.texts(css(".reading"))
    == ["3 attempts found. 2 new, and 1 skipped as already in the logbook."]
  tab.click("Import")
  expect tab.is_visible("Imported 2 attempts.")
  paste_sheet(tab, sheet)
  expect tab.texts(css(".reading"))
    == ["3 attempts found. 0 new, and 3 skipped as already in the logbook."]
  expect tab.is_disabled("Import")
  tab.click(replace_box)
  expect tab.texts(css(".reading")) == ["3 attempts found."] and tab.is_enabled("Import")
}

test "only the new rows need room" {
  set_time_limit(120s)
  tab = open_club(club_of([("Ann", 0, 10), ("Bo", 0, 20)]))
  paste_sheet(tab, "2020-01-01,Ann,10\n".repeat(3000))
  expect tab.texts(css(".reading")) == [
    "2,999 new, and 1 skipped as already in the logbook. The logbook has room for only 2,998 more.",
  ]
  tab.type("Rows", "")
  tab.paste("Rows", "2020-01-01,Ann,10\n".repeat(2999))
  expect tab.is_enabled("Import")
}

test "rows that another tab has just imported are skipped too" {
  set_time_limit(120s)
  tab = open_club(club_of([("Ann", 0, 10)]))
  paste_sheet(tab, "2020-01-11,Bo,20\n2020-01-21,Cy,30")
  save_elsewhere(tab, club_of([("Ann", 0, 10), ("Bo", 10, 20)]), is_heard: false)
  tab.click("Import")
  expect saved_club(tab) == club_of([("Ann", 0, 10), ("Bo", 10, 20), ("Cy", 20, 30)])
  expect tab.is_visible("Imported 1 attempt.")
}

fn harriers() -> Club {
  var club = empty_club(`Harriers, "B" team`, "s", goal: :lowest, closing: on_day(30))
  expect club.logbook.add([
    Entry { event: 0, performer: "Ann", date: on_day(0), score: 12.5 },
    Entry { event: 0, performer: "Bo", date: on_day(10), score: 12.1 },
  ])
  club
}

const takes_settings =
  `The club will take the sheet’s settings: Harriers, "B" team · closing date Jan 31, 2020.`

test "a download brings its settings to a fresh browser, as one step of Undo" {
  set_time_limit(120s)
  file = download(open_club(harriers()))
  tab = open_tab("/", browser: "fresh")
  tab.add_file("logbook.csv", "text/csv", file.bytes)
  open_import(tab)
  tab.drop_files(css(".source"), ["logbook.csv"])
  expect tab.has_text(css(".reading"), takes_settings)
  expect tab.texts(css(".new-events span")) == ["Main: 2 attempts", "in s · lowest wins"]
  tab.click("Import")
  expect board(tab) == "Bo 20, Ann 10"
  expect contents(saved_club(tab)) == contents(harriers())
  tab.click("Undo")
  expect saved_club(tab) == sample and tab.is_disabled("Undo")
}

test "a download whose rows disagree about a setting is refused" {
  set_time_limit(120s)
  tab = open_club(harriers())
  file = download(tab)
  lines = file.lines()
  open_import(tab)
  if each(true, false) { tab.click(replace_box) }
  tab.paste("Rows", "{lines[0]}\n{lines[1]}\n{lines[2].replace("lowest", "highest")}")
  expect tab.texts(css(".reading"))
    == ["Line 3: the settings of Main differ from those in the rows above."]
  expect tab.is_disabled("Import")
}

test "a download that's added to other attempts leaves the club's settings" {
  set_time_limit(120s)
  file = download(open_club(harriers()))
  var ours = empty_club("Ours", "m", closing: on_day(30))
  expect ours.logbook.add([Entry { event: 0, performer: "Cy", date: on_day(5), score: 12.3 }])
  tab = open_club(ours)
  paste_sheet(tab, file)
  expect tab.has_text(css(".reading"), "The club will keep its own settings.")
  tab.click("Import")
  expect board(tab) == "Ann 30"
  expect Club { ..saved_club(tab), logbook: ours.logbook } == ours
  expect saved_club(tab).logbook.events == ours.logbook.events
}

test "an empty logbook takes a download's settings, unless another tab has just filled it" {
  set_time_limit(120s)
  file = download(open_club(harriers()))
  tab = open_club(club_of([]))
  paste_sheet(tab, file)
  expect tab.has_text(css(".reading"), takes_settings)
  is_filled = each(false, true)
  if is_filled { save_elsewhere(tab, small_club(), is_heard: false) }

  tab.click("Import")
  expect contents(saved_club(tab)) == contents(if is_filled { small_club() } else { harriers() })
}

test "an old download takes the place of a club's attempts, and leaves its settings" {
  set_time_limit(120s)
  tab = open_club(harriers())
  paste_sheet(tab, "\u{feff}date,performer,score\r\n2020-01-06,Cy,10\r\n")
  tab.click(replace_box)
  expect tab.texts(css(".reading")) == ["1 attempt found."]
  tab.click("Import")
  expect saved_club(tab)
    == Club { ..harriers(), logbook: scored(club_of([("Cy", 5, 10)]), "s", :lowest).logbook }
}

// What a name or a unit could be mistaken for in a sheet.
table Wording | text: Str {
  plain       | "Åse"
  quoted      | `"A", B`
  separators  | "a;b;c\td|e"
  formula     | "=1,-x"
  escaped     | "'=1"
  date        | "Date"
  score       | "score"
}

type Tries = List<Try> where 1 <= it.size <= 5
data Drawn { name: Wording, unit: Wording?, goal: Goal, closing: Small?, tries: Tries }

fn Drawn.club(self) -> Club {
  club = club_of(@tries.map(one => (one.who.name, Int(one.day), Int(one.score))))
  Club {
    ..scored(club, @unit?.text else "", @goal),
    name: @name.text,
    closing: @closing.map(day => on_day(day)),
  }
}

test "a download gives back the whole club, in place of any other" (ours: Drawn, theirs: Drawn) {
  set_time_limit(8m)
  home = open_club(ours.club())
  (file, standings) = (download(home), board(home))
  home.close()
  tab = open_club(theirs.club())
  paste_sheet(tab, file)
  tab.click(replace_box)
  tab.click("Import")
  expect contents(saved_club(tab)) == contents(ours.club())
  expect board(tab) == standings
}

// With only eight different rows, a sheet often repeats one.
data Row { is_ann: Bool, is_later: Bool, is_higher: Bool }
type Meet = List<Row> where it.size <= 6

test "importing a sheet as it grows, and again, leaves just its rows" (first: Meet, second: Meet) {
  set_time_limit(8m)
  tab = open_club(club_of([]))
  for sheet in [first, first + second, first + second] {
    expected = club_of(
      sheet.map(
        row => (if row.is_ann { "Ann" } else { "Bo" }, Int(row.is_later), Int(row.is_higher))
      )
    )
    lines = expected.logbook.attempts.map(one => "{one.date},{one.performer},{one.score}")
    import_sheet(tab, lines.join("\n"))
    expect saved_club(tab) == expected
  }
}

test "the largest download is a file that can be opened" with Intl = messages.English {} {
  set_time_limit(120s)
  wide = "🎩".repeat(40)
  var club = scored(events_club([wide], []), "🎩".repeat(12), :highest)
  club.name = "🎩".repeat(60)
  entry = Entry {
    event: 0,
    performer: `"`.repeat(120),
    date: on_day(0),
    score: -9223372036854775.807,
  }

  expect club.logbook.add(List.filled(3000, entry))
  size = write_rows(club).size

  // The rest is for the rows of 49 empty events.
  expect 2_000_000 < size and size + size / 3000 * 49 < max_file_bytes
}
