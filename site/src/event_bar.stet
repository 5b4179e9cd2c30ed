// The line above the picture in which events are chosen, added, changed and deleted.
import icons { Icon }
import widgets/dialog
import widgets/menus
import ./edits
import ./event_form { EventDialog }
import ./explore
import ./rules/right_to_left { isolated }
import ./shown
import ./store

type Opened = nothing | new_event | shown_event

pub view EventBar() {
  var opened = Opened.nothing

  <div class="event-bar">
    <label>
      "Event"
      <select value={shown.event.id} on.change={explore.show_event(value)}>
        for one in shown.events { <option value={one.id}>{one.name}</option> }
      </select>
    </label>
    <menus.Menu class="ghost small">
      view label() { "Edit events" <Icon name={icons.chevron_down}/> }
      <menus.MenuItem on.click={@opened = :new_event}>"Add an event…"</menus.MenuItem>
      <menus.MenuItem on.click={@opened = :shown_event}>
        "Rename or change this event…"
      </menus.MenuItem>
      <menus.MenuItem disabled={shown.events.size == 1} on.click={delete_event()}>
        "Delete this event…"
      </menus.MenuItem>
    </menus.Menu>
  </div>
  if @opened != :nothing {
    <EventDialog key={@opened.name} is_new={@opened == :new_event} on.close={@opened = :nothing}/>
  }
}

action delete_event() {
  skip if running

  (event, attempts) = (copy shown.event, copy shown.attempts)
  is_sure = await dialog.confirm(
    "Delete {isolated(event.name)}?",
    detail: if attempts.is_empty() {
      "It has no attempts."
    } else {
      "Its {attempts.size.with_noun("attempt", "attempts")} will go too."
    },
    accept: "Delete",
    is_destructive: true,
  )
  if is_sure { edits.remove_event(event, attempts) }
}
