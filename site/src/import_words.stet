// What the import form says of a sheet, and of what importing it would do to the club.
import locale
import ./event_form { gone_warning }
import ./rules/importing { Import, Outcome, Refusal }
import ./rules/right_to_left { isolated }
import ./rules/sheet_reading { BadRow, Settings, Sheet }
import ./shown
import ./store
import ./words

pub fn describe_row(bad: BadRow) -> Text { "Line {bad.line}: {bad.reason}." }

pub fn explain(refusal: Refusal, wanted: Import) -> Text {
  match refusal {
    :bad_row(bad) => describe_row(bad)
    :event_gone => gone_warning(wanted.shown)
    :no_room(new_count, room) => {
      shortage = "The logbook has room for only {room.with_commas()}"
      if new_count == wanted.sheet.rows.size {
        "{shortage} of these {new_count.with_commas()}."
      } else {
        "{tally(wanted.sheet, new_count)} {shortage} more."
      }
    }
  }
}

pub fn summary(wanted: Import, outcome: Outcome, replaces: Bool) -> Text {
  sheet = wanted.sheet
  var text = "{sheet.rows.size.with_noun("attempt", "attempts")} found"
  if wanted.scope != :whole_club
      and shown.events.size > 1
      and sheet.events.map(one => one.name) == [none] {
    text.add(" for {isolated(wanted.shown.name)}")
  }

  text.add(".")
  if not replaces and not sheet.rows.is_empty() { text.add(" {tally(sheet, outcome.added)}") }
  settings = sheet.settings else return text
  if wanted.scope == :whole_club {
    "{text} The club will take the sheet’s settings: {describe(settings)}."
  } else {
    "{text} The club will keep its own settings."
  }
}

fn tally(sheet: Sheet, new_count: Size) -> Text {
  skipped = sheet.rows.size - new_count
  "{new_count.with_commas()} new, and {skipped.with_commas()} skipped as already in the logbook."
}

fn describe(settings: Settings) -> Text {
  "{isolated(settings.name)} · closing date {settings.closing.map(date => locale.date(date)) else "today"}"
}

// Says what will go, if anything will.
pub fn losses(wanted: Import, outcome: Outcome) -> Text? {
  if wanted.only_adds() { return none }
  if wanted.scope == :shown_attempts {
    count = store.club.logbook.attempts_of(wanted.shown.id).size
    if count == 0 { return none }
    return "{words.possessive(wanted.shown.name)} {count.with_noun("attempt", "attempts")} will go."
  }

  var going = shown.events
    .filter(event => outcome.club.logbook.event_named(event.name) is none)
    .map(event => isolated(event.name))
  match store.attempts.size {
    0 => {}
    1 => going.insert(0, "The only attempt")
    else => going.insert(0, "All {store.attempts.size.with_commas()} attempts")
  }

  if going.is_empty() { none } else { "{words.list(going)} will go." }
}
