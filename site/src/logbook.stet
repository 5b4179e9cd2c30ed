// Every attempt as a table, with its terrace in the mountain as it really happened.
import fields
import icons { Icon }
import locale
import extra/data_table
import ./attempt_form
import ./edits
import ./explore
import ./inks { Performer }
import ./rules/attempt { Attempt, Score }
import ./rules/peel { Layer }
import ./shown
import ./store
import ./words

pub data LogRow { attempt: Attempt, terrace: Int }
pub LogRow is fields.Fields

// The latest attempt is first.
fn log_rows(mountain: [Layer]) -> List<LogRow> {
  var rows = List<LogRow>()
  for depth, layer in mountain {
    for attempt in layer.attempts { rows.push(LogRow { attempt, terrace: depth + 1 }) }
  }

  rows.sorted_by(row => (row.attempt.date, row.attempt.id)).reversed()
}

pub view LogbookTable() {
  live columns = [
    data_table.column("attempt.performer", "Performer", filter: true),
    data_table.column("attempt.date", "Date"),
    data_table.column("attempt.score", "Score", cell_class: "wrap"),
    data_table.column("terrace", "Terrace", searchable: false),
    data_table.actions_column("Change", width: 100),
  ]
  live table =
    data_table.table(log_rows(explore.real_mountain), row => "{row.attempt.id}", @columns)

  <data_table.DataTable table={@table} label="Logbook" empty="There are no attempts yet.">
    view cell(row, field) {
      match field {
        "attempt.performer" => <Performer name={row.attempt.performer}/>
        "attempt.date" => "{date_of(row.attempt)}"
        "attempt.score" => "{words.score(row.attempt.score, shown.event.unit)}"
        "terrace" => "{row.terrace}"
        else => <RowButtons attempt={row.attempt}/>
      }
    }
  </data_table.DataTable>
}

fn date_of(attempt: Attempt) -> Text {
  "{locale.date(attempt.date)}{if attempt.date > store.closing { " (after closing)" } else { "" }}"
}

view RowButtons(attempt: Attempt) {
  live described = words.describe(attempt, shown.event.unit)

  <div class="row-buttons">
    <button
      class="ghost icon small"
      aria-label="Correct {@described}"
      data-tip="Correct"
      on.click={attempt_form.begin_correcting(attempt)}
    >
      <Icon name={icons.pencil}/>
    </button>
    <button
      class="ghost icon small"
      aria-label="Delete {@described}"
      data-tip="Delete"
      on.click={edits.remove(attempt)}
    >
      <Icon name={icons.trash_2}/>
    </button>
  </div>
}
