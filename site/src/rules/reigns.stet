// How long each record stood. A day is a `time.DayNumber`, so reigns are always whole days.
import time { DayNumber }
import ./attempt { Attempt }
import ./peel { Layer }

// A record, and the day on which its reign ended. Unless it was beaten, that's the closing day.
pub data Stair { attempt: Attempt, until: DayNumber, is_beaten: Bool } where attempt.day() <= until

pub fn Stair.days(self) -> Size {
  // The day on which it was set counts, and the day on which it ended doesn't.
  claim @attempt.day() + result == @until

  @until - @attempt.day()
}

// A stair lasts until the next one, and the last until the closing day.
pub spec fn run_on_to(stairs: [Stair], closing: DayNumber) -> Bool {
  every i, stair in stairs {
    stair.is_beaten == (i + 1 < stairs.size)
      and stair.until == if i + 1 < stairs.size { stairs[i + 1].attempt.day() } else { closing }
  }
}

// Returns a stair for each of the layer's attempts that was made by the closing day.
pub fn staircase(layer: Layer, closing: DayNumber) -> List<Stair> {
  claim result.size <= layer.attempts.size
  claim every i, attempt in layer.attempts { (i < result.size) == (attempt.day() <= closing) }
  claim every i, stair in result { stair.attempt == layer.attempts[i] }
  claim run_on_to(result, closing)

  // No reign runs past the closing day, and no day since the first record is lost or counted twice.
  claim every stair in result { stair.until <= closing }
  claim if result.first() is some(first) {
    result.sum(stair => stair.days()) == closing - first.attempt.day()
  }

  count = layer.attempts.partition_point(attempt => attempt.day() <= closing)
  var stairs = List<Stair>()
  for i in 0..count {
    // Each stair so far ends where the next will begin.
    invariant stairs.size == i and every at, stair in stairs {
      stair.attempt == layer.attempts[at]
        and stair.is_beaten == (at + 1 < count)
        and stair.until == if at + 1 < count { layer.attempts[at + 1].day() } else { closing }
    }

    // The stairs so far cover the days up to the next record, or to the closing day.
    invariant count == 0
      or layer.attempts[0].day() + stairs.sum(stair => stair.days())
        == if i < count { layer.attempts[i].day() } else { closing }

    is_beaten = i + 1 < count
    until = if is_beaten { layer.attempts[i + 1].day() } else { closing }
    stairs.push(Stair { attempt: layer.attempts[i], until, is_beaten })
  }

  stairs
}
