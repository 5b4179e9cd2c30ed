// Attempts as rows of a spreadsheet, whether they're in a CSV file or pasted.
import csv
import time
import ./attempt { Attempt, Score }
import ./club { Entry, read_name }

pub data BadRow { line: Int, reason: Text }

type Columns { date: Size = 0, performer: Size = 1, score: Size = 2, count: Size = 3 }

// Reads every row, or fails at the first that's wrong. Without a heading, a row has a date, a
// performer and a score. With one, they can come in any order, among other columns.
pub fn read_rows(text: Str) -> List<Entry> fails BadRow {
  separator = csv.guess_separator(text)
  repaired = csv.repair(text, separator, csv.Leniency { quotes: :allow_bare })
  var reader = csv.reader(repaired, separator), entries = List<Entry>(), columns = Columns {}
  while next_row(edit reader) {
    if reader.row.all(cell => cell.is_blank()) { continue }
    if reader.row.any(cell => has_swallowed_a_row(cell, separator)) {
      fail BadRow { line: reader.line, reason: "a stray quotation mark joins it to the next row" }
    }

    if read_heading(reader.row, reader.line) is some(named) {
      columns = named
    } else {
      entries.push(read_entry(reader.row, columns, reader.line))
    }
  }

  entries
}

fn next_row(edit reader: csv.Reader) -> Bool {
  reader.next() catch error {
    fail BadRow { line: error.line, reason: "it has a stray quotation mark or line break" }
  }
}

// Two stray quotation marks, such as dittos, make one cell of all that's between them. A note may
// have several lines too, so it's a row's date among them that tells the two apart.
fn has_swallowed_a_row(cell: Str, separator: csv.Separator) -> Bool {
  text = cell.replace("\r", "\n")
  pieces = text.lines().flat_map(line => line.split(separator).list())
  text.has('\n') and pieces.any(piece => time.Date.parse(piece.trim()) is not none)
}

fn read_heading(cells: [Text], line: Int) -> Columns? {
  names = cells.map(cell => cell.trim().lower_ascii())
  who: Text = if names.has("performer") { "performer" } else { "name" }
  columns = Columns {
    date: try names.find("date"),
    performer: try names.find(who),
    score: try names.find("score"),
    count: cells.size,
  }

  for at in [columns.date, columns.performer, columns.score] {
    if names.count(name => name == names[at]) > 1 {
      fail BadRow { line, reason: "more than one column is called “{names[at]}”" }
    }
  }

  columns
}

fn read_entry(cells: [Text], columns: Columns, line: Int) -> Entry {
  // An extra cell could be the decimals of a score such as 2,75, so it's never just dropped.
  if cells.size != columns.count {
    fail BadRow {
      line,
      reason: "it has {cells.size.with_noun("cell", "cells")}, and should have {columns.count}",
    }
  }

  (date, score) = (cells[columns.date].trim(), cells[columns.score].trim())
  Entry {
    date: time.Date.parse(date)
      else fail BadRow { line, reason: "“{date}” isn’t a date like 2024-05-17" },
    performer: read_name(csv.unescape_formula(cells[columns.performer]))
      else fail BadRow { line, reason: "the name is missing or too long" },
    score: read_score(score) else fail BadRow {
      line,
      reason: "“{score}” isn’t a score like 1500 or 9.58, with up to three decimals",
    },
  }
}

// A comma can be a decimal mark, except in a number such as 1,500, which could mean either.
pub fn read_score(text: Str) -> Score? {
  if text.cut(',').1?.size == 3 { return none }
  Score.read(text.replace(",", "."))
}

// The rows are in the order given, which decides between attempts on one day when they're read.
pub fn write_rows(attempts: [Attempt]) -> Text {
  var writer = csv.Writer.for_people(',')
  writer.write_row(["date", "performer", "score"])
  for attempt in attempts {
    writer.write_row(["{attempt.date}", attempt.performer, plain_score(attempt.score)])
  }

  // Without this mark, Excel gets accented letters wrong.
  "\u{feff}{writer.take_text()}"
}

// In much of Europe, a spreadsheet would take 281.000 for 281 thousand.
pub fn plain_score(score: Score) -> Text {
  text = score.text()
  text.strip_suffix(".000") else (text.strip_suffix("00") else (text.strip_suffix("0") else text))
}
