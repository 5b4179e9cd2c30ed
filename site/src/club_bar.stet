// The club's menu, and the line above the picture that has its name and its closing date.
import browser
import icons { Icon }
import locale
import time
import widgets/dialog
import widgets/menus
import ./club_form { ClubDialog, replacement_warning }
import ./edits
import ./explore
import ./import_form { begin_importing }
import ./rename_form { RenameDialog }
import ./replay
import ./rules/club { main_name }
import ./rules/right_to_left { isolated }
import ./rules/sample { sample_with }
import ./rules/sheet_writing { write_rows }
import ./shown
import ./store
import ./unreadable

type Opened = nothing | settings | new_club | rename

pub view ClubMenu() {
  var opened = Opened.nothing

  <menus.Menu>
    view label() { "Your own scores" <Icon name={icons.chevron_down}/> }
    <menus.MenuItem on.click={@opened = :new_club}>"Start a new club…"</menus.MenuItem>
    <menus.MenuItem on.click={begin_importing()}>"Import from a spreadsheet…"</menus.MenuItem>
    <menus.MenuItem on.click={download()}>"Download the logbook"</menus.MenuItem>
    for i, text in unreadable.texts key i {
      <menus.MenuItem on.click={unreadable.download_text(text)}>
        if unreadable.texts.size == 1 {
          "Download the unreadable club"
        } else {
          "Download unreadable club {i + 1}"
        }
      </menus.MenuItem>
    }
    <menus.MenuItem disabled={store.attempts.is_empty()} on.click={@opened = :rename}>
      "Rename a performer…"
    </menus.MenuItem>
    <menus.MenuItem on.click={@opened = :settings}>"Club settings…"</menus.MenuItem>
    <menus.MenuItem on.click={load_sample()}>"Go back to the sample"</menus.MenuItem>
  </menus.Menu>
  if @opened is :settings | :new_club {
    <ClubDialog key={@opened.name} is_new={@opened == :new_club} on.close={@opened = :nothing}/>
  }
  if @opened == :rename { <RenameDialog on.close={@opened = :nothing}/> }
}

fn download() {
  Files.download(File([write_rows(store.club)], "logbook.csv"))
}

action load_sample() {
  skip if running

  seen = copy store.club
  if store.has_own_attempts {
    is_sure = await dialog.confirm(
      "Go back to the sample?",
      detail: replacement_warning(),
      accept: "Replace",
      is_destructive: true,
    )
    if not is_sure { return }
  }

  // Another tab's form mustn't take the sample's Main for an event that was called something else.
  event = seen.logbook.event_named(main_name)?.id else edits.unused_event_id()
  if edits.replace_club(seen, sample_with(event)) { explore.start_over() }
}

pub view Caption() {
  <div class="caption">
    <p>
      <strong><bdi>{store.club.name}</bdi></strong> <span class="facts">{facts().join(" · ")}</span>
    </p>
    <menus.Popover class="ghost small" popup_label="Closing">
      view label() {
        <Icon name={icons.calendar}/>
        if store.club.closing is some(date) {
          "Closing date: {locale.date(date)}"
        } else {
          "Closing date: today"
        }
      }
      <ClosingForm/>
    </menus.Popover>
  </div>
}

fn facts() -> List<Text> {
  var found: List<Text> = [shown.attempts.size.with_noun("attempt", "attempts")]
  late = shown.attempts.count(attempt => attempt.date > store.closing)
  if late > 0 { found.push("{late} after closing") }
  if not shown.event.unit.is_empty() { found.push("in {isolated(shown.event.unit)}") }
  if shown.event.goal == :lowest { found.push("lowest wins") }
  if store.is_sample { found.push("a made-up club of folk dancers") }
  found
}

view ClosingForm() {
  var date: time.Date? = store.closing

  <form on.submit={close_on(@date)}>
    <label>"Reigns stop on" <input type="date" required value={edit @date}/></label>
    <footer>
      <button type="button" on.click={close_on(none)}>"Always today"</button>
      <button class="primary">"Set the date"</button>
    </footer>
  </form>
}

fn close_on(date: time.Date?) {
  edits.set_closing(date)
  replay.finish()
  menus.close_popover()
}
