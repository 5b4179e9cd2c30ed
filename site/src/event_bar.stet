// The line above the picture in which an event is chosen.
import ./explore
import ./shown

pub view EventBar() {
  <div class="event-bar">
    <label>
      "Event"
      <select value={shown.event.id} on.change={explore.show_event(value)}>
        for one in shown.events { <option value={one.id}>{one.name}</option> }
      </select>
    </label>
  </div>
}
