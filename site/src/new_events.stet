// The events that an import would make, as its form lists them.
import ./rules/club { Scoring, max_unit_chars }
import ./rules/importing { Import, Outcome }
import ./rules/names { name_key }
import ./rules/right_to_left { isolated }
import ./store

pub view NewEvents(wanted: Import, outcome: Outcome, edit chosen: Map<Text, Scoring>) {
  logbook = outcome.club.logbook
  events = logbook.alphabetical_events().filter(event => not store.club.logbook.has_event(event.id))

  if events.is_empty() { return }

  <section class="new-events">
    <h3>{events.size.with_noun("new event", "new events")}</h3>
    <ul>
      for event in events key event.name {
        <li>
          <span class="title">
            "{isolated(event.name)}: {logbook.attempts_of(event.id).size.with_noun("attempt", "attempts")}"
          </span>
          if wanted.sheet.settings is none {
            <Fields
              name={event.name}
              scoring={@chosen.get(name_key(event.name)) else event.scoring()}
              on.change={@chosen[name_key(event.name)] = value}
            />
          } else {
            <span class="muted">{describe(event.scoring())}</span>
          }
        </li>
      }
    </ul>
  </section>
}

view Fields(name: Str, scoring: Scoring, on.change: Scoring) {
  <input
    aria-label="Unit of {name}"
    maxlength={max_unit_chars}
    placeholder="Unit"
    value={scoring.unit}
    on.input={on.change(Scoring { ..scoring, unit: value })}
  />
  <select
    aria-label="Best score in {name}"
    value={scoring.goal}
    on.change={on.change(Scoring { ..scoring, goal: value })}
  >
    <option value="highest">"highest wins"</option>
    <option value="lowest">"lowest wins"</option>
  </select>
}

fn describe(scoring: Scoring) -> Text {
  unit: Text = if scoring.unit.is_empty() { "no unit" } else { "in {isolated(scoring.unit)}" }
  "{unit} · {scoring.goal.name} wins"
}
