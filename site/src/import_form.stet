// The dialog that takes attempts from a spreadsheet. What an import does is in
// rules/importing.stet.
import uploads
import widgets/dialog
import widgets/toasts
import ./edits
import ./explore
import ./import_words { describe_row, explain, losses, summary }
import ./new_events { NewEvents }
import ./rules/club { Club, Event, Scoring }
import ./rules/importing { Import, Outcome, scope_of }
import ./rules/sheet_reading { Sheet, mentions, read_rows }
import ./shown
import ./store

// The largest download is smaller than this, and a much larger file would freeze the text box.
const max_file_bytes = 3_000_000

type Reading = read(Sheet) | refused(Text)
type Preview = ready(wanted: Import, outcome: Outcome) | refused(Text)

var is_open = false

pub fn begin_importing() { @is_open = true }

pub view ImportDialog() {
  if @is_open {
    <dialog.AlertDialog aria-label="Import scores" on.close={@is_open = false}>
      <Form/>
    </dialog.AlertDialog>
  }
}

view Form() {
  var text = ""
  var replaces = store.is_sample
  var seen = store.club
  var event = shown.event
  var ignores_events = false
  var chosen = Map<Text, Scoring>()
  live reading = read(@text, @ignores_events)

  // This leaves out what's chosen for new events, so that typing a unit doesn't redo the import.
  live preview = preview_of(@reading, @replaces, store.club.logbook.event(@event.id) else @event)

  fn submit() {
    if @preview is :ready(wanted, _) and @preview.has_news() {
      bring_in(Import { ..wanted, chosen: @chosen }, @seen)
    }

    @seen = store.club
  }

  <form on.submit={submit()}>
    <h2>"Import scores"</h2>
    <p class="muted">
      "Paste three columns from a spreadsheet: date, performer and score. If they have those headings, any order will do, and an “event” column can say where each row goes."
    </p>
    <Source text={edit @text}/>
    // This can't wait for the sheet to be read, since the column may be why it's refused.
    if mentions(@text, "event") {
      <label>
        <input type="checkbox" checked={edit @ignores_events}/>"Ignore the event column"
      </label>
    }
    if not store.attempts.is_empty() or shown.events.size > 1 {
      <label>
        <input type="checkbox" checked={edit @replaces}/>
        if store.is_sample {
          "Replace the sample"
        } else {
          "Replace the attempts that are there now"
        }
      </label>
    }
    match @preview {
      :ready(wanted, outcome) => {
        <p class="reading muted" role="status">{summary(wanted, outcome, @replaces)}</p>
        <NewEvents wanted={wanted} outcome={outcome} chosen={edit @chosen}/>
        if losses(wanted, outcome) is some(warning) {
          <p class="losses alert warning" role="status">{warning}</p>
        }
      }
      :refused(reason) => <p class="reading alert danger" role="status">{reason}</p>
    }
    <footer>
      <button type="button" on.click={@is_open = false}>"Cancel"</button>
      <button class="primary" disabled={not @preview.has_news()}>"Import"</button>
    </footer>
  </form>
}

view Source(edit text: Text) {
  action open(files: List<File>) {
    restart if running

    file = files.first() else return
    if Files.size(file) <= max_file_bytes and await Files.read_text(file) is some(contents) {
      @text = contents
    } else {
      toasts.show("That file can’t be read. It has to be UTF-8 text, and under 3 MB.", kind: :error)
    }
  }

  <uploads.DropZone class="source" on.files={open(value)}>
    <textarea
      aria-label="Rows"
      spellcheck="false"
      placeholder="2024-05-17, Åse Lie, 281"
      value={edit @text}
    ></textarea>
    <uploads.FileButton accept=".csv,.tsv,.txt" multiple={false} on.files={open(value)}>
      "Or open a CSV file"
    </uploads.FileButton>
  </uploads.DropZone>
}

fn read(text: Str, ignores_events: Bool) -> Reading {
  :read(read_rows(text, ignores_events: ignores_events) catch bad {
    return :refused(describe_row(bad))
  })
}

fn preview_of(reading: Reading, replaces: Bool, event: Event) -> Preview {
  sheet = match reading {
    :read(found) => found
    :refused(reason) => return :refused(reason)
  }

  wanted = Import { sheet, scope: scope_of(store.club, sheet, replaces), shown: event }
  outcome = wanted.apply(store.club, 0) catch refusal { return :refused(explain(refusal, wanted)) }
  :ready(wanted, outcome)
}

fn Preview.has_news(self) -> Bool {
  self is :ready(wanted, outcome) and (not wanted.only_adds() or outcome.club != store.club)
}

fn bring_in(wanted: Import, seen: Club) {
  outcome = edits.import_sheet(wanted, seen) else return
  if not wanted.only_adds() { explore.start_over() }
  first = outcome.event_ids[0]
  if first != shown.event.id { explore.show_event(first) }
  toasts.show("Imported {outcome.added.with_noun("attempt", "attempts")}.")
  @is_open = false
}
