// Reading attempts from the rows of a spreadsheet, whether they're in a CSV file or pasted.
import csv
import time
import ./attempt { Goal, Name, Score }
import ./club {
  EventName, Scoring, max_club_name_chars, max_event_name_chars, max_unit_chars, read_event_name,
}
import ./names { name_key, read_name }
import ./right_to_left { isolated }
import ./scores { read_score }

// A sheet that has all of these is a download.
pub const setting_headings: List<Text> = [
  "club name", "score unit", "best score is", "closing date",
]

// Only a download has settings.
pub data Sheet {
  events: List<SheetEvent> = [],
  rows: List<SheetRow> = [],
  settings: Settings? = none,
}

// A row's event has no id until it's imported, so `event_at` is its position in the sheet's events.
pub data SheetRow { event_at: Size, performer: Name, date: time.Date, score: Score }

// Rows with no `event` column are in one that has no name. The line is that of its first row.
pub data SheetEvent { name: EventName?, line: Int, scoring: Scoring? = none }
pub data Settings { name: Text, closing: time.Date? }
pub data BadRow { line: Int, reason: Text }

type Columns {
  date: Size = 0,
  performer: Size = 1,
  score: Size = 2,
  // There's no event column to read if it's ignored, but the sheet still has one.
  event: Size? = none,
  has_events: Bool = false,
  settings: SettingColumns? = none,
  count: Size = 3,
}

type SettingColumns { name: Size, unit: Size, goal: Size, closing: Size }

// Reads every row, or fails at the first that's wrong. Without a heading, a row has a date, a
// performer and a score. With one, they can come in any order, among other columns.
pub fn read_rows(text: Str, ignores_events: Bool = false) -> Sheet fails BadRow {
  separator = csv.guess_separator(text)
  repaired = csv.repair(text, separator, csv.Leniency { quotes: :allow_bare })
  var reader = csv.reader(repaired, separator), sheet = Sheet {}, columns = Columns {}
  var event_places = Map<Text, Size>()
  while next_row(edit reader) {
    if reader.row.all(cell => cell.is_blank()) { continue }
    if reader.row.any(cell => has_swallowed_a_row(cell, separator)) {
      fail BadRow { line: reader.line, reason: "a stray quotation mark joins it to the next row" }
    }

    if not is_downloaded_row(reader.row, columns)
        and read_heading(reader.row, reader.line, ignores_events) is some(named) {
      columns = named
    } else {
      sheet.add_row(reader.row, columns, reader.line, edit event_places)
    }
  }

  sheet
}

// `event_places` has the position of each event so far, by its name's key.
fn Sheet.add_row(
  edit self,
  cells: [Text],
  columns: Columns,
  line: Int,
  edit event_places: Map<Text, Size>,
) {
  // An extra cell could be the decimals of a score such as 2,75, so it's never just dropped.
  if cells.size != columns.count {
    fail BadRow {
      line,
      reason: "it has {cells.size.with_noun("cell", "cells")}, and should have {columns.count}",
    }
  }

  is_empty = is_empty_event(cells, columns)
  if is_empty and columns.event is none { return }
  name = columns.event.map(at => read_event(cells[at], line))
  event_at = event_places.get_or_insert(name_key(name else ""), @events.size)
  if event_at == @events.size { @events.push(SheetEvent { name, line }) }
  if not is_empty { @rows.push(read_row(cells, columns, event_at, line)) }

  places = columns.settings else return
  (settings, scoring) = (read_settings(cells, places, line), read_scoring(cells, places, line))
  if @settings is some(earlier) and earlier != settings { fail settings_differ(none, line) }
  if @events[event_at].scoring is some(earlier) and earlier != scoring {
    fail settings_differ(@events[event_at].name, line)
  }

  @settings = settings
  @events[event_at].scoring = scoring
}

pub fn settings_differ(event: EventName?, line: Int) -> BadRow {
  whose = event.map(name => "the settings of {isolated(name)}") else "the club’s settings"
  BadRow { line, reason: "{whose} differ from those in the rows above" }
}

fn next_row(edit reader: csv.Reader) -> Bool {
  reader.next() catch error {
    fail BadRow { line: error.line, reason: "it has a stray quotation mark or line break" }
  }
}

// Two stray quotation marks, such as dittos, make one cell of all that's between them. A note may
// have several lines too, so it's a row's date among them that tells the two apart.
fn has_swallowed_a_row(cell: Str, separator: csv.Separator) -> Bool {
  text = cell.replace("\r", "\n")
  pieces = text.lines().flat_map(line => line.split(separator).list())
  text.has('\n') and pieces.any(piece => time.Date.parse(piece.trim()) is not none)
}

// In a club that's called Date and counts in "score", a row could otherwise pass for a heading.
fn is_downloaded_row(cells: [Text], columns: Columns) -> Bool {
  if columns.settings is none { return false }
  is_empty_event(cells, columns) or cells.any(cell => time.Date.parse(cell.trim()) is not none)
}

// A download has one such row for each event that has no attempts.
fn is_empty_event(cells: [Text], columns: Columns) -> Bool {
  columns.settings is not none
    and columns.has_events
    and cells.size == columns.count
    and [columns.date, columns.performer, columns.score].all(at => cells[at].is_blank())
}

fn read_heading(cells: [Text], line: Int, ignores_events: Bool) -> Columns? {
  if not cells.any(cell => mentions(cell, "date")) { return none }
  names = cells.map(cell => heading_key(cell))
  who: Text = if names.has("performer") { "performer" } else { "name" }
  columns = Columns {
    date: try names.find("date"),
    performer: try names.find(who),
    score: try names.find("score"),
    event: if ignores_events { none } else { names.find("event") },
    has_events: names.has("event"),
    settings: find_settings(names),
    count: cells.size,
  }

  var used: List<Text> = ["date", who, "score"]
  if columns.event is not none { used.push("event") }
  if columns.settings is not none { used.extend(setting_headings) }
  for name in used {
    if names.count(other => other == name) > 1 {
      fail BadRow { line, reason: "more than one column is called “{name}”" }
    }
  }

  columns
}

// Headings match as names do. An unseen mark before a quoted one leaves its quotes in the cell.
fn heading_key(cell: Str) -> Text {
  key = name_key(cell)
  if key.strip_prefix("\"")?.strip_suffix("\"") is some(inside) { name_key(inside) } else { key }
}

// Whether the text has this English word, in any case and with any marks that don't show.
pub fn mentions(text: Str, word: Str) -> Bool {
  // Making a key of all that's in a sheet would be slow, so this first looks just at ASCII.
  text.split('\n').any(line => {
    line.bytes.filter(byte => byte < 128).lower_ascii().contains(word)
      and name_key(line).contains(word)
  })
}

fn find_settings(names: [Text]) -> SettingColumns? {
  [name, unit, goal, closing] =
    setting_headings.filter_map(heading => names.find(heading)) else return none
  SettingColumns { name, unit, goal, closing }
}

// A setting is valid if the club's own forms would have taken it.
fn read_settings(cells: [Text], columns: SettingColumns, line: Int) -> Settings {
  name = read_label(cells[columns.name], "club name", max_club_name_chars, line)
  if name.is_empty() { fail BadRow { line, reason: "the club name is missing" } }
  closing = cells[columns.closing].trim()
  Settings { name, closing: if closing.is_empty() { none } else { read_date(closing, line) } }
}

fn read_scoring(cells: [Text], columns: SettingColumns, line: Int) -> Scoring {
  goal = cells[columns.goal].trim()
  Scoring {
    unit: read_label(cells[columns.unit], "score unit", max_unit_chars, line),
    goal: Goal.from_name(goal.lower_ascii()) else fail BadRow {
      line,
      reason: "the best score is “highest” or “lowest”, and not “{isolated(goal)}”",
    },
  }
}

fn read_event(cell: Str, line: Int) -> EventName {
  read_event_name(csv.unescape_formula(cell)) else fail BadRow {
    line,
    reason: "the event has to be one line of 1 to {max_event_name_chars} characters",
  }
}

fn read_label(cell: Str, what: Str, max_chars: Int, line: Int) -> Text {
  label: Text = csv.unescape_formula(cell).trim()
  if label.char_count() > max_chars or label.has('\n') or label.has('\r') {
    fail BadRow { line, reason: "the {what} has to be one line of up to {max_chars} characters" }
  }

  label
}

fn read_date(text: Str, line: Int) -> time.Date {
  time.Date.parse(text)
    else fail BadRow { line, reason: "“{isolated(text)}” isn’t a date like 2024-05-17" }
}

fn read_row(cells: [Text], columns: Columns, event_at: Size, line: Int) -> SheetRow {
  (date, score) = (cells[columns.date].trim(), cells[columns.score].trim())
  SheetRow {
    event_at,
    date: read_date(date, line),
    performer: read_name(csv.unescape_formula(cells[columns.performer]))
      else fail BadRow { line, reason: "the name is missing or too long" },
    score: read_score(score) else fail BadRow {
      line,
      reason: "“{isolated(score)}” isn’t a score like 1500 or 9.58, with up to three decimals",
    },
  }
}
