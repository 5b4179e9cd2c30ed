// The dialog in which a club is started, or its settings are changed.
import widgets/dialog
import ./explore
import ./rules/attempt { Goal }
import ./rules/club { Club, max_club_name_chars, max_unit_chars }
import ./store

pub view ClubDialog(is_new: Bool, on.close) {
  var name: Text = if is_new { "" } else { store.club.name }
  var unit: Text = if is_new { "" } else { store.club.unit }
  var goal = if is_new { Goal.highest } else { store.club.goal }
  var seen = store.club
  live title = if is_new { "Start a new club" } else { "Club settings" }

  fn save() {
    chosen_name: Text = if @name.is_blank() { "My club" } else { @name.trim() }
    if is_new {
      started = Club { name: chosen_name, unit: @unit.trim(), goal: @goal }
      if not store.replace_club(@seen, started) {
        @seen = store.club
        return
      }

      explore.start_over()
    } else {
      store.set_details(@seen, chosen_name, @unit.trim(), @goal)
    }

    on.close()
  }

  <dialog.AlertDialog aria-label={@title} on.close={on.close()}>
    <form on.submit={save()}>
      <h2>{@title}</h2>
      <label>
        "Name" <input maxlength={max_club_name_chars} placeholder="My club" value={edit @name}/>
      </label>
      <label>
        "Unit" <input maxlength={max_unit_chars} placeholder="cm, kg, points…" value={edit @unit}/>
      </label>
      <label>
        "The best score is"
        <select value={edit @goal}>
          <option value="highest">"the highest, as in a hat kick"</option>
          <option value="lowest">"the lowest, as in a race"</option>
        </select>
      </label>
      if is_new and store.has_own_attempts { <p class="alert warning">{replacement_warning()}</p> }
      <footer>
        <button type="button" on.click={on.close()}>"Cancel"</button>
        <button class="primary">
          if is_new { "Start" } else { "Save" }
        </button>
      </footer>
    </form>
  </dialog.AlertDialog>
}

pub fn replacement_warning() -> Text {
  attempts = store.attempts.size.with_noun("attempt", "attempts")
  "This replaces {store.club.name} and its {attempts}. To keep a copy, download the logbook first."
}
