// The dialog that takes attempts from a spreadsheet.
import uploads
import widgets/dialog
import widgets/toasts
import ./explore
import ./rules/club { Club, Entry, Logbook, max_attempts }
import ./rules/spreadsheet { read_rows }
import ./sample { sample }
import ./store

// A full logbook is far smaller than this, and a much larger file would freeze the text box.
const max_file_bytes = 2_000_000

type Reading = ready(List<Entry>) | refused(Text)

var is_open = false

pub fn begin_importing() { @is_open = true }

pub view ImportDialog() {
  if @is_open {
    <dialog.AlertDialog aria-label="Import scores" on.close={@is_open = false}>
      <Form/>
    </dialog.AlertDialog>
  }
}

view Form() {
  var text = ""
  var replaces = store.is_sample
  var seen = store.club
  live reading =
    read_with_room(@text, max_attempts - if @replaces { 0 } else { store.attempts.size })

  fn submit() {
    if @reading is :ready(entries) { bring_in(entries, @replaces, @seen) }
    @seen = store.club
  }

  <form on.submit={submit()}>
    <h2>"Import scores"</h2>
    <p class="muted">
      "Paste three columns from a spreadsheet: date, performer and score. If they have those headings, any order will do."
    </p>
    <Source text={edit @text}/>
    if not store.attempts.is_empty() {
      <label>
        <input type="checkbox" checked={edit @replaces}/>
        if store.is_sample {
          "Replace the sample"
        } else {
          "Replace the attempts that are there now"
        }
      </label>
    }
    match @reading {
      :ready(entries) => <p class="reading muted" role="status">
        "{entries.size.with_noun("attempt", "attempts")} found."
      </p>
      :refused(reason) => <p class="reading alert danger" role="status">{reason}</p>
    }
    <footer>
      <button type="button" on.click={@is_open = false}>"Cancel"</button>
      <button class="primary" disabled={@reading is :refused(_) | :ready([])}>"Import"</button>
    </footer>
  </form>
}

view Source(edit text: Text) {
  action open(files: List<File>) {
    restart if running

    file = files.first() else return
    if Files.size(file) <= max_file_bytes and await Files.read_text(file) is some(contents) {
      @text = contents
    } else {
      toasts.show("That file can’t be read. It has to be UTF-8 text, and under 2 MB.", kind: :error)
    }
  }

  <uploads.DropZone class="source" on.files={open(value)}>
    <textarea
      aria-label="Rows"
      spellcheck="false"
      placeholder="2024-05-17, Åse Lie, 281"
      value={edit @text}
    ></textarea>
    <uploads.FileButton accept=".csv,.tsv,.txt" multiple={false} on.files={open(value)}>
      "Or open a CSV file"
    </uploads.FileButton>
  </uploads.DropZone>
}

fn read_with_room(text: Str, room: Int) -> Reading {
  entries = read_rows(text) catch bad { return :refused("Line {bad.line}: {bad.reason}.") }
  if entries.size <= room { return :ready(entries) }
  :refused(
    "The logbook has room for only {room.with_commas()} of these {entries.size.with_commas()}."
  )
}

fn bring_in(entries: [Entry], replaces: Bool, seen: Club) {
  if entries.is_empty() { return }
  is_done = if replaces { replace_attempts(seen, entries) } else { store.add(entries) }
  if not is_done { return }
  toasts.show("Imported {entries.size.with_noun("attempt", "attempts")}.")
  @is_open = false
}

// Someone's own club keeps its settings, but the sample's name and unit go with its attempts.
fn replace_attempts(seen: Club, entries: [Entry]) -> Bool {
  var logbook = Logbook.new()
  if not logbook.add(entries) { return false }
  is_untouched_sample = Club { ..seen, closing: none } == sample
  kept = if is_untouched_sample { Club { name: "My club", unit: "" } } else { seen }
  if not store.replace_club(seen, Club { ..kept, logbook }) { return false }
  explore.start_over()
  true
}
