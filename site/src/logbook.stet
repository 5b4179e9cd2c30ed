// Every attempt as a table, with its terrace in the mountain as it really happened.
import fields
import icons { Icon }
import locale
import time
import extra/data_table
import ./attempt_form
import ./edits
import ./explore
import ./inks { Performer }
import ./rules/attempt { Attempt, Name, Score }
import ./rules/peel { Layer }
import ./shown
import ./store
import ./words

pub data LogRow {
  id: Int,
  event: Int,
  performer: Name,
  date: time.Date,
  score: Score,
  terrace: Int,
}

pub LogRow is fields.Fields

fn LogRow.attempt(self) -> Attempt {
  Attempt { id: @id, event: @event, performer: @performer, date: @date, score: @score }
}

// The latest attempt is first.
fn log_rows(mountain: [Layer]) -> List<LogRow> {
  var rows = List<LogRow>()
  for depth, layer in mountain {
    for Attempt { id, event, performer, date, score } in layer.attempts {
      rows.push(LogRow { id, event, performer, date, score, terrace: depth + 1 })
    }
  }

  rows.sorted_by(row => (row.date, row.id)).reversed()
}

pub view LogbookTable() {
  live columns = [
    data_table.column("performer", "Performer", filter: true),
    data_table.column("date", "Date"),
    data_table.column("score", "Score", cell_class: "wrap"),
    data_table.column("terrace", "Terrace", searchable: false),
    data_table.actions_column("Change", width: 100),
  ]
  live table = data_table.table(log_rows(explore.real_mountain), row => "{row.id}", @columns)

  <data_table.DataTable table={@table} label="Logbook" empty="There are no attempts yet.">
    view cell(row, field) {
      match field {
        "performer" => <Performer name={row.performer}/>
        "date" => "{locale.date(row.date)}{if row.date > store.closing { " (after closing)" } else { "" }}"
        "score" => "{words.score(row.score, shown.event.unit)}"
        "terrace" => "{row.terrace}"
        else => <RowButtons attempt={row.attempt()}/>
      }
    }
  </data_table.DataTable>
}

view RowButtons(attempt: Attempt) {
  live described = words.describe(attempt, shown.event.unit)

  <div class="row-buttons">
    <button
      class="ghost icon small"
      aria-label="Correct {@described}"
      data-tip="Correct"
      on.click={attempt_form.begin_correcting(attempt)}
    >
      <Icon name={icons.pencil}/>
    </button>
    <button
      class="ghost icon small"
      aria-label="Delete {@described}"
      data-tip="Delete"
      on.click={edits.remove(attempt)}
    >
      <Icon name={icons.trash_2}/>
    </button>
  </div>
}
