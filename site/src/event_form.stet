// The dialog in which an event is added or changed, and what other forms share with it.
import widgets/dialog
import ./edits
import ./explore
import ./rules/club {
  Event, EventName, EventRefusal, Scoring, max_event_name_chars, max_events, max_unit_chars,
  read_event_name,
}
import ./rules/right_to_left { isolated }
import ./shown
import ./store

pub view EventDialog(is_new: Bool, on.close) {
  var seen = shown.event
  var name: Text = if is_new { "" } else { shown.event.name }
  var scoring = shown.event.scoring()
  var problem = ""
  live title = if is_new { "Add an event" } else { "Change an event" }

  fn save() {
    chosen_name = read_event_name(@name) else {
      @problem = "An event’s name is one line of 1 to {max_event_name_chars} characters."
      return
    }

    submit(is_new, @seen, chosen_name, @scoring) catch refusal {
      @problem = explain(refusal)
      return
    }

    on.close()
  }

  <dialog.AlertDialog aria-label={@title} on.close={on.close()}>
    <form on.submit={save()}>
      <h2>{@title}</h2>
      <label>"Name" <input placeholder="Juniors, Sprint…" value={edit @name}/></label>
      <ScoringFields scoring={edit @scoring}/>
      if not is_new { <GoneWarning event={@seen}/> }
      if not @problem.is_empty() { <p class="alert danger" role="alert">{@problem}</p> }
      <footer>
        <button type="button" on.click={on.close()}>"Cancel"</button>
        <button class="primary">
          if is_new { "Add" } else { "Save" }
        </button>
      </footer>
    </form>
  </dialog.AlertDialog>
}

fn submit(is_new: Bool, seen: Event, name: EventName, scoring: Scoring) {
  if is_new {
    explore.show_event(edits.add_event(name, scoring))
  } else {
    edits.change_event(seen, Event(seen.id, name, scoring))
  }
}

table explain(refusal: EventRefusal) -> Text {
  :name_taken => "Another event has that name."
  :too_many   => "A club can have up to {max_events} events."
  // GoneWarning says so, for as long as it's true.
  :gone       => ""
}

pub view ScoringFields(edit scoring: Scoring) {
  <label>
    "Unit"
    <input maxlength={max_unit_chars} placeholder="cm, kg, points…" value={edit @scoring.unit}/>
  </label>
  <label>
    "The best score is"
    <select value={edit @scoring.goal}>
      <option value="highest">"the highest, as in a hat kick"</option>
      <option value="lowest">"the lowest, as in a race"</option>
    </select>
  </label>
}

pub fn is_gone(event: Event) -> Bool { not store.club.logbook.has_event(event.id) }

pub fn gone_warning(event: Event) -> Text {
  "The event {isolated(event.name)} has been deleted in another tab, so this can’t be saved."
}

pub view GoneWarning(event: Event) {
  if is_gone(event) {
    <p class="alert danger" role="alert">{gone_warning(event)}</p>
  }
}
