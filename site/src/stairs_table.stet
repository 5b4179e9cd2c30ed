// Every stair of the terrace that's on top, as a table.
import fields
import locale
import time
import extra/data_table
import ./explore
import ./inks { Performer }
import ./replay
import ./rules/attempt { Score }
import ./rules/reigns { Stair }
import ./shown
import ./words

pub data StairRow {
  id: Int,
  holder: Text,
  score: Score,
  set_on: time.Date,
  beaten_on: time.Date?,
  days: Int,
}

pub StairRow is fields.Fields

fn stair_row(stair: Stair) -> StairRow {
  StairRow {
    id: stair.attempt.id,
    holder: stair.attempt.performer,
    score: stair.attempt.score,
    set_on: stair.attempt.date,
    beaten_on: if stair.is_beaten { time.Date.from_day_number(stair.until) } else { none },
    days: stair.days(),
  }
}

pub view StairsTable() {
  live columns = [
    data_table.column("holder", "Holder"),
    data_table.column("score", "Score"),
    data_table.column("set_on", "Set"),
    data_table.column("beaten_on", "Beaten"),
    data_table.column("days", "Days"),
  ]
  live table = data_table.table(explore.stairs.map(stair_row), row => "{row.id}", @columns)

  <p class="muted">
    "Terrace {explore.depth + 1}. {explore.premise}, up to {words.date(replay.day)}."
  </p>
  <data_table.Table table={@table} label="Stairs" empty="There are no stairs yet.">
    view cell(row, field) {
      match field {
        "holder" => <Performer name={row.holder}/>
        "score" => "{words.score(row.score, shown.event.unit)}"
        "set_on" => "{locale.date(row.set_on)}"
        "beaten_on" => "{row.beaten_on.map(date => locale.date(date)) else "Still stands"}"
        else => "{row.days.with_commas()}"
      }
    }
  </data_table.Table>
  if explore.stairs.size > 10 { <data_table.Footer table={@table}/> }
}
