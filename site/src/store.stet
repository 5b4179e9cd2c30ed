// The club, which is saved in the browser.
import locale
import storage
import time
import ./sample { sample }

live slot = storage.slot("club", sample)

pub var today = local_today()

pub live club = @slot.value
pub live attempts = @club.logbook.attempts
pub live closing = @club.closing else @today

// A page that's left open overnight moves on to the new day.
task follow_the_calendar {
  loop {
    await sleep(1m)
    @today = local_today()
  }
}

fn local_today() -> time.Date { locale.local_date(Clock.now()) else time.date(Clock.now()) }
