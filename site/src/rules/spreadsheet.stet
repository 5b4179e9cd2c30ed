// Attempts as rows of a spreadsheet, whether they're in a CSV file or pasted.
import csv
import time
import ./attempt { Goal, Score }
import ./club { Club, Entry, Logbook, main_event, max_club_name_chars, max_unit_chars, read_name }

const setting_headings: List<Text> = ["club name", "score unit", "best score is", "closing date"]

// The settings are those of a download, as a club with no attempts. Other sheets have none.
pub data Sheet { entries: List<Entry> = [], settings: Club? = none }
pub data BadRow { line: Int, reason: Text }

type Columns {
  date: Size = 0,
  performer: Size = 1,
  score: Size = 2,
  settings: SettingColumns? = none,
  count: Size = 3,
}

type SettingColumns { name: Size, unit: Size, goal: Size, closing: Size }

// Reads every row, or fails at the first that's wrong. Without a heading, a row has a date, a
// performer and a score. With one, they can come in any order, among other columns.
pub fn read_rows(text: Str) -> Sheet fails BadRow {
  separator = csv.guess_separator(text)
  repaired = csv.repair(text, separator, csv.Leniency { quotes: :allow_bare })
  var reader = csv.reader(repaired, separator), sheet = Sheet {}, columns = Columns {}
  while next_row(edit reader) {
    if reader.row.all(cell => cell.is_blank()) { continue }
    if reader.row.any(cell => has_swallowed_a_row(cell, separator)) {
      fail BadRow { line: reader.line, reason: "a stray quotation mark joins it to the next row" }
    }

    if not is_downloaded_row(reader.row, columns)
        and read_heading(reader.row, reader.line) is some(named) {
      columns = named
    } else {
      sheet.add_row(reader.row, columns, reader.line)
    }
  }

  sheet
}

fn Sheet.add_row(edit self, cells: [Text], columns: Columns, line: Int) {
  @entries.push(read_entry(cells, columns, line))
  places = columns.settings else return
  settings = read_settings(cells, places, line)
  if @settings is some(earlier) and earlier != settings {
    fail BadRow { line, reason: "the club’s settings differ from those in the rows above" }
  }

  @settings = settings
}

fn next_row(edit reader: csv.Reader) -> Bool {
  reader.next() catch error {
    fail BadRow { line: error.line, reason: "it has a stray quotation mark or line break" }
  }
}

// Two stray quotation marks, such as dittos, make one cell of all that's between them. A note may
// have several lines too, so it's a row's date among them that tells the two apart.
fn has_swallowed_a_row(cell: Str, separator: csv.Separator) -> Bool {
  text = cell.replace("\r", "\n")
  pieces = text.lines().flat_map(line => line.split(separator).list())
  text.has('\n') and pieces.any(piece => time.Date.parse(piece.trim()) is not none)
}

// In a club that's called Date and counts in "score", a row could otherwise pass for a heading.
fn is_downloaded_row(cells: [Text], columns: Columns) -> Bool {
  columns.settings is not none and cells.any(cell => time.Date.parse(cell.trim()) is not none)
}

fn read_heading(cells: [Text], line: Int) -> Columns? {
  names = cells.map(cell => cell.trim().lower_ascii())
  who: Text = if names.has("performer") { "performer" } else { "name" }
  columns = Columns {
    date: try names.find("date"),
    performer: try names.find(who),
    score: try names.find("score"),
    settings: find_settings(names),
    count: cells.size,
  }

  var used: List<Text> = ["date", who, "score"]
  if columns.settings is not none { used.extend(setting_headings) }
  for name in used {
    if names.count(other => other == name) > 1 {
      fail BadRow { line, reason: "more than one column is called “{name}”" }
    }
  }

  columns
}

fn find_settings(names: [Text]) -> SettingColumns? {
  [name, unit, goal, closing] =
    setting_headings.filter_map(heading => names.find(heading)) else return none
  SettingColumns { name, unit, goal, closing }
}

// A setting is valid if the club's own forms would have taken it.
fn read_settings(cells: [Text], columns: SettingColumns, line: Int) -> Club {
  name = read_label(cells[columns.name], "club name", max_club_name_chars, line)
  if name.is_empty() { fail BadRow { line, reason: "the club name is missing" } }
  (goal, closing) = (cells[columns.goal].trim(), cells[columns.closing].trim())
  unit = read_label(cells[columns.unit], "score unit", max_unit_chars, line)
  best = Goal.from_name(goal.lower_ascii())
    else fail BadRow { line, reason: "the best score is “highest” or “lowest”, and not “{goal}”" }

  Club {
    name,
    logbook: Logbook(main_event(0, unit, best)),
    closing: if closing.is_empty() { none } else { read_date(closing, line) },
  }
}

fn read_label(cell: Str, what: Str, max_chars: Int, line: Int) -> Text {
  label: Text = csv.unescape_formula(cell).trim()
  if label.char_count() > max_chars or label.has('\n') or label.has('\r') {
    fail BadRow { line, reason: "the {what} has to be one line of up to {max_chars} characters" }
  }

  label
}

fn read_date(text: Str, line: Int) -> time.Date {
  time.Date.parse(text) else fail BadRow { line, reason: "“{text}” isn’t a date like 2024-05-17" }
}

fn read_entry(cells: [Text], columns: Columns, line: Int) -> Entry {
  // An extra cell could be the decimals of a score such as 2,75, so it's never just dropped.
  if cells.size != columns.count {
    fail BadRow {
      line,
      reason: "it has {cells.size.with_noun("cell", "cells")}, and should have {columns.count}",
    }
  }

  (date, score) = (cells[columns.date].trim(), cells[columns.score].trim())
  Entry {
    event: 0,
    date: read_date(date, line),
    performer: read_name(csv.unescape_formula(cells[columns.performer]))
      else fail BadRow { line, reason: "the name is missing or too long" },
    score: read_score(score) else fail BadRow {
      line,
      reason: "“{score}” isn’t a score like 1500 or 9.58, with up to three decimals",
    },
  }
}

// A comma can be a decimal mark, except in a number such as 1,500, which could mean either.
pub fn read_score(text: Str) -> Score? {
  if text.cut(',').1?.size == 3 { return none }
  Score.read(text.replace(",", "."))
}

// The rows are in their order of entry, which decides between equal scores on one day.
pub fn write_rows(club: Club) -> Text {
  var writer = csv.Writer.for_people(',')
  headings: List<Text> = ["date", "performer", "score"]
  writer.write_row(headings + setting_headings)
  closing = club.closing.map(date => "{date}") else ""
  for attempt in club.logbook.attempts {
    event = club.logbook.event(attempt.event) else panic("every attempt is in an event")
    writer.write_row([
      "{attempt.date}",
      attempt.performer,
      plain_score(attempt.score),
      club.name,
      event.unit,
      event.goal.name,
      closing,
    ])
  }

  // Without this mark, Excel gets accented letters wrong.
  "\u{feff}{writer.take_text()}"
}

// In much of Europe, a spreadsheet would take 281.000 for 281 thousand.
pub fn plain_score(score: Score) -> Text {
  text = score.text()
  text.strip_suffix(".000") else (text.strip_suffix("00") else (text.strip_suffix("0") else text))
}
