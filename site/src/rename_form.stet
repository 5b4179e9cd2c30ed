// The dialog in which a performer is renamed on all of their attempts.
import widgets/dialog
import widgets/toasts
import ./edits
import ./rules/attempt { Name }
import ./rules/club { spellings_in }
import ./rules/names { name_key, read_name }
import ./rules/right_to_left { isolated }
import ./store
import ./words

pub view RenameDialog(on.close) {
  live everyone = store.club.logbook.alphabetical_performers()
  var chosen: Name = @everyone.first() else panic("the menu is off without attempts")

  // Until something is typed, the field has the chosen performer's name.
  var typed: Text? = none
  var problem = ""

  // Searching a full logbook at every key would make typing slow.
  live spellings = spellings_in(store.attempts)

  // Another tab may have respelled them, or left them no attempts.
  live found = @spellings.get(name_key(@chosen))
  live performer = @found else @chosen
  live listed = if @found is none { @everyone + [@chosen] } else { @everyone }
  live text: Text = @typed else @performer

  // A name that an early version saved may not read as itself, so an unchanged one is left alone.
  live name: Name? = if @text == @performer { @performer } else { read_name(@text) }
  live owner: Name? = if @name is some(name) { @spellings.get(name_key(name)) } else { none }

  fn save() {
    (from, to) = (copy @performer, copy @name)
    new_name = to else {
      @problem = words.name_problem(@text, if_blank: "Say what their new name is.")
      return
    }

    // The form says what stopped it, for as long as that's true.
    if not edits.rename(from, new_name) { return }
    stored = store.club.logbook.performer_named(new_name) else panic("they were just renamed")
    if stored != from {
      toasts.show("Renamed {isolated(from)} to {isolated(stored)}.")
    }

    on.close()
  }

  <dialog.AlertDialog aria-label="Rename a performer" on.close={on.close()}>
    <form on.submit={save()}>
      <h2>"Rename a performer"</h2>
      <label>
        "Performer"
        <select value={@performer} on.change={@chosen = value}>
          for one in @listed {
            <option value={one} disabled={@found is none and one == @chosen}>{one}</option>
          }
        </select>
      </label>
      if @found is not none { <p class="muted" role="status">{extent(@performer)}</p> }
      <label>
        "New name"
        <input
          value={@text}
          on.input={
            @typed = value
            @problem = ""
          }
        />
      </label>
      if @found is none {
        <p class="alert danger" role="alert">
          "{isolated(@chosen)} is gone after a change in another tab, so this can’t be saved."
        </p>
      } else if @owner is some(other) and other != @performer {
        <p class="alert warning" role="alert">
          "{isolated(other)} is already in the club. Saving makes {isolated(@performer)} and {isolated(other)} one performer, called {isolated(other)}."
        </p>
      }
      if not @problem.is_empty() { <p class="alert danger" role="alert">{@problem}</p> }
      <footer>
        <button type="button" on.click={on.close()}>"Cancel"</button>
        <button class="primary">"Save"</button>
      </footer>
    </form>
  </dialog.AlertDialog>
}

fn extent(performer: Str) -> Text {
  theirs = store.attempts.filter(attempt => attempt.performer == performer)
  events = Set.of(theirs.map(attempt => attempt.event))
  "{theirs.size.with_noun("attempt", "attempts")} in {events.size.with_noun("event", "events")}"
}
