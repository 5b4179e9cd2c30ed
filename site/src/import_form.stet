// The dialog that takes attempts from a spreadsheet.
import locale
import uploads
import widgets/dialog
import widgets/toasts
import ./explore
import ./rules/club { Club, Entry, Logbook, main_event, max_attempts }
import ./rules/spreadsheet { Sheet, read_rows }
import ./sample { sample }
import ./shown
import ./store

// A full logbook is far smaller than this, and a much larger file would freeze the text box.
const max_file_bytes = 2_000_000

type Reading = ready(sheet: Sheet, new_count: Size) | refused(Text)

var is_open = false

pub fn begin_importing() { @is_open = true }

pub view ImportDialog() {
  if @is_open {
    <dialog.AlertDialog aria-label="Import scores" on.close={@is_open = false}>
      <Form/>
    </dialog.AlertDialog>
  }
}

view Form() {
  var text = ""
  var replaces = store.is_sample
  var seen = store.club
  live reading = read_for(@text, if @replaces { Logbook(shown.event) } else { store.club.logbook })

  fn submit() {
    if @reading is :ready(sheet, _) { bring_in(sheet, @replaces, @seen) }
    @seen = store.club
  }

  <form on.submit={submit()}>
    <h2>"Import scores"</h2>
    <p class="muted">
      "Paste three columns from a spreadsheet: date, performer and score. If they have those headings, any order will do."
    </p>
    <Source text={edit @text}/>
    if not store.attempts.is_empty() {
      <label>
        <input type="checkbox" checked={edit @replaces}/>
        if store.is_sample {
          "Replace the sample"
        } else {
          "Replace the attempts that are there now"
        }
      </label>
    }
    match @reading {
      :ready(sheet, new_count) => <p class="reading muted" role="status">
        "{sheet.entries.size.with_noun("attempt", "attempts")} found."
        if not @replaces and not sheet.entries.is_empty() { " {tally(sheet, new_count)}" }
        if settings_to_take(sheet, @replaces) is some(settings) {
          " The club will take the sheet’s settings: {describe(settings)}."
        } else if sheet.settings is not none {
          " The club will keep its own settings."
        }
      </p>
      :refused(reason) => <p class="reading alert danger" role="status">{reason}</p>
    }
    <footer>
      <button type="button" on.click={@is_open = false}>"Cancel"</button>
      <button class="primary" disabled={@reading is :refused(_) | :ready(_, 0)}>"Import"</button>
    </footer>
  </form>
}

view Source(edit text: Text) {
  action open(files: List<File>) {
    restart if running

    file = files.first() else return
    if Files.size(file) <= max_file_bytes and await Files.read_text(file) is some(contents) {
      @text = contents
    } else {
      toasts.show("That file can’t be read. It has to be UTF-8 text, and under 2 MB.", kind: :error)
    }
  }

  <uploads.DropZone class="source" on.files={open(value)}>
    <textarea
      aria-label="Rows"
      spellcheck="false"
      placeholder="2024-05-17, Åse Lie, 281"
      value={edit @text}
    ></textarea>
    <uploads.FileButton accept=".csv,.tsv,.txt" multiple={false} on.files={open(value)}>
      "Or open a CSV file"
    </uploads.FileButton>
  </uploads.DropZone>
}

fn read_for(text: Str, logbook: Logbook) -> Reading {
  sheet = read_rows(text) catch bad { return :refused("Line {bad.line}: {bad.reason}.") }
  new_count = logbook.new_among(entries_for(sheet, shown.event.id)).size
  room = max_attempts - logbook.attempts.size
  if new_count <= room { return :ready(sheet, new_count) }
  shortage = "The logbook has room for only {room.with_commas()}"
  :refused(
    if new_count == sheet.entries.size {
      "{shortage} of these {new_count.with_commas()}."
    } else {
      "{tally(sheet, new_count)} {shortage} more."
    }
  )
}

fn entries_for(sheet: Sheet, event: Int) -> List<Entry> {
  sheet.entries.map(entry => Entry { ..entry, event })
}

fn tally(sheet: Sheet, new_count: Size) -> Text {
  skipped = sheet.entries.size - new_count
  "{new_count.with_commas()} new, and {skipped.with_commas()} skipped as already in the logbook."
}

// Attempts that stay in the logbook keep the settings that they were entered under.
fn settings_to_take(sheet: Sheet, replaces: Bool) -> Club? {
  if replaces or store.attempts.is_empty() { sheet.settings } else { none }
}

fn describe(settings: Club) -> Text {
  event = settings.logbook.events[0]
  unit: Text = if event.unit.is_empty() { "no unit" } else { "in {event.unit}" }
  closing = settings.closing.map(date => locale.date(date)) else "today"
  "{settings.name} · {unit} · {event.goal.name} wins · closing date {closing}"
}

fn bring_in(sheet: Sheet, replaces: Bool, seen: Club) {
  if sheet.entries.is_empty() { return }
  count = if replaces or settings_to_take(sheet, replaces) is not none {
    if not replace_club(seen, sheet) { return }
    sheet.entries.size
  } else {
    store.add_new(entries_for(sheet, shown.event.id)) else return
  }

  toasts.show("Imported {count.with_noun("attempt", "attempts")}.")
  @is_open = false
}

// If the sheet has no settings, someone's own club keeps those it has, but the sample's name and
// unit go with its attempts.
fn replace_club(seen: Club, sheet: Sheet) -> Bool {
  is_untouched_sample = Club { ..seen, closing: none } == sample
  var club = sheet.settings
    else if is_untouched_sample {
      Club { name: "My club", logbook: Logbook(main_event(0, "", :highest)) }
    } else {
      seen
    }

  event = club.logbook.events[0].id
  club.logbook.clear_event(event)
  if not club.logbook.add(entries_for(sheet, event)) { return false }
  if not store.replace_club(seen, club) { return false }
  explore.start_over()
  true
}
