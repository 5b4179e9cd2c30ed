// Every event's record at the closing date, as it really happened.
import fields
import locale
import time
import extra/data_table { Query }
import ./explore
import ./rules/attempt { Score }
import ./rules/club { Event, max_events }
import ./rules/records { standing_record }
import ./shown
import ./store
import ./words

pub data RecordRow {
  id: Int,
  event: Text,
  unit: Text,
  holder: Text?,
  score: Score?,
  set_on: time.Date?,
  days: Int?,
}

pub RecordRow is fields.Fields

fn record_row(event: Event) -> RecordRow {
  attempts = store.club.logbook.attempts_of(event.id)
  record = standing_record(attempts, event.goal, store.closing.day_number())
  RecordRow {
    id: event.id,
    event: event.name,
    unit: event.unit,
    holder: record?.attempt.performer,
    score: record?.attempt.score,
    set_on: record?.attempt.date,
    days: record?.days(),
  }
}

pub view RecordBoard() {
  var query = Query { page_size: max_events }
  live columns = [
    data_table.column("event", "Event"),
    data_table.column("holder", "Holder"),
    // Scores in different units have no order.
    data_table.column("score", "Score", sortable: false),
    data_table.column("set_on", "Set"),
    data_table.column("days", "Has stood"),
  ]
  live rows = shown.events.map(event => record_row(event))
  live table =
    data_table.table(@rows, row => "{row.id}", @columns, @query, on.query: @query = value)

  <p class="muted">"As it happened, up to {locale.date(store.closing)}."</p>
  <data_table.Table table={@table} label="Record board">
    view cell(row, field) {
      match field {
        "event" => <button class="link row-link" on.click={go_to(row.id)}>
          <bdi>{row.event}</bdi>
        </button>
        "holder" => if row.holder is some(name) { <bdi>{name}</bdi> } else { "No record yet" }
        "score" => "{row.score.map(score => words.score(score, row.unit)) else ""}"
        "set_on" => "{row.set_on.map(date => locale.date(date)) else ""}"
        else => "{row.days.map(days => words.days(days)) else ""}"
      }
    }
  </data_table.Table>
}

fn go_to(event: Int) {
  explore.show_event(event)
  Window.scroll_into_view("picture")
}
