// Which day it is for the visitor.
import locale
import time

pub var today = local_today()

// A page that's left open overnight moves on to the new day.
task follow_the_clock {
  loop {
    await sleep(1m)
    @today = local_today()
  }
}

fn local_today() -> time.Date { locale.local_date(Clock.now()) else time.date(Clock.now()) }
