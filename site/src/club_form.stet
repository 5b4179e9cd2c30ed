// The dialog in which a club is started, or its settings are changed.
import widgets/dialog
import ./edits
import ./event_form { GoneWarning, ScoringFields }
import ./explore
import ./rules/club {
  Club, Event, Logbook, Scoring, default_club_name, main_name, max_club_name_chars,
}
import ./rules/right_to_left { isolated }
import ./shown
import ./store

pub view ClubDialog(is_new: Bool, on.close) {
  var name: Text = if is_new { "" } else { store.club.name }
  var scoring = if is_new { Scoring { unit: "", goal: :highest } } else { shown.event.scoring() }
  var seen = store.club
  var event = shown.event
  live title = if is_new { "Start a new club" } else { "Club settings" }

  fn save() {
    chosen_name: Text = if @name.is_blank() { default_club_name } else { @name.trim() }
    if is_new {
      first = Event(edits.unused_event_id(), main_name, @scoring)
      started = Club { name: chosen_name, logbook: Logbook(first) }
      if not edits.replace_club(@seen, started) {
        @seen = store.club
        return
      }

      explore.start_over()
    } else {
      wanted = Event(@event.id, @event.name, @scoring)

      // Only an event that has gone can stop this, and GoneWarning says so.
      edits.set_details(@seen.name, chosen_name, @event, wanted) catch _ { return }
    }

    on.close()
  }

  <dialog.AlertDialog aria-label={@title} on.close={on.close()}>
    <form on.submit={save()}>
      <h2>{@title}</h2>
      <label>
        "Name"
        <input maxlength={max_club_name_chars} placeholder={default_club_name} value={edit @name}/>
      </label>
      if not is_new and shown.events.size > 1 {
        <p class="muted">"For the event {isolated(@event.name)}:"</p>
      }
      <ScoringFields scoring={edit @scoring}/>
      if is_new and store.has_own_attempts { <p class="alert warning">{replacement_warning()}</p> }
      if not is_new { <GoneWarning event={@event}/> }
      <footer>
        <button type="button" on.click={on.close()}>"Cancel"</button>
        <button class="primary">
          if is_new { "Start" } else { "Save" }
        </button>
      </footer>
    </form>
  </dialog.AlertDialog>
}

pub fn replacement_warning() -> Text {
  attempts = store.attempts.size.with_noun("attempt", "attempts")
  "This replaces {isolated(store.club.name)} and its {attempts}. To keep a copy, download the logbook first."
}
