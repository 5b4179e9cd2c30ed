// What the forms that concern one event have in common.
import ./rules/club { Event }
import ./store

pub fn is_gone(event: Event) -> Bool { not store.club.logbook.has_event(event.id) }

pub view GoneWarning(event: Event) {
  if is_gone(event) {
    <p class="alert danger" role="alert">
      "The event {event.name} has been deleted in another tab, so this can’t be saved."
    </p>
  }
}
