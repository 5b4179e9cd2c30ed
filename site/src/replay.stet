// Winding the picture back to an earlier day, and playing it forward from there.
import time { DayNumber }
import ./shown
import ./store

const whole_replay_ms = 12000.0

// This is none while the picture is at the closing date, so that it follows that date.
var playhead: DayNumber? = none

pub live last_day = store.closing.day_number()
pub live first_day = min(shown.attempts.map(one => one.day()).min() else @last_day, @last_day)

// The day up to which the picture is drawn.
pub live day: DayNumber = (@playhead else @last_day).clamp(@first_day, @last_day)

pub fn wind_to(chosen: DayNumber) {
  play.stop()
  @playhead = if chosen < @last_day { chosen } else { none }
}

pub fn finish() {
  play.stop()
  @playhead = none
}

pub action play() {
  skip if running

  var position = F64(if @day < @last_day { @day } else { @first_day })
  var last_frame = await Window.next_frame()
  while position < F64(@last_day) {
    @playhead = position.floor().to_int_clamped(@first_day, @last_day)
    now = await Window.next_frame()

    // A hidden tab gets no frames, and shouldn't leap ahead when it comes back.
    position += min(now - last_frame, 250.0) / whole_replay_ms * F64(@last_day - @first_day + 1)
    position = max(position, F64(@first_day))
    last_frame = now
  }

  @playhead = none
}
