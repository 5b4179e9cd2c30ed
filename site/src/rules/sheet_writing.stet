// Writing a whole club as a CSV file, which is its download.
import csv
import ./club { Club, Event }
import ./scores { plain_score }
import ./sheet_reading { setting_headings }

// The rows are in their order of entry, which decides between equal scores on one day.
pub fn write_rows(club: Club) -> Text {
  var writer = csv.Writer.for_people(',')
  headings: List<Text> = ["date", "performer", "score"]
  writer.write_row(headings + setting_headings + ["event"])
  logbook = club.logbook
  for attempt in logbook.attempts {
    event = logbook.event(attempt.event) else panic("every attempt is in an event")
    writer.write_row(row(club, event, [
      "{attempt.date}",
      attempt.performer,
      plain_score(attempt.score),
    ]))
  }

  for event in logbook.alphabetical_events() {
    if logbook.attempts_of(event.id).is_empty() { writer.write_row(row(club, event, ["", "", ""])) }
  }

  // Without this mark, Excel gets accented letters wrong.
  "\u{feff}{writer.take_text()}"
}

fn row(club: Club, event: Event, take cells: List<Text>) -> List<Text> {
  closing = club.closing.map(date => "{date}") else ""
  cells + [club.name, event.unit, event.goal.name, closing, event.name]
}
