// Adds up each performer's reigns, and compares them with what really happened.
import ./attempt { Attempt }
import ./reigns { Stair }

pub data Standing { key performer: Text, days: Int, real_days: Int, first_record: Attempt }

pub fn Standing.gain(self) -> Int {
  claim @real_days + result == @days

  @days - @real_days
}

pub spec fn days_held(stairs: [Stair], performer: Str) -> Int {
  stairs.sum(stair => if stair.attempt.performer == performer { stair.days() } else { 0 })
}

spec fn first_held(stairs: [Stair], performer: Str) -> Attempt? {
  stairs.first_where(stair => stair.attempt.performer == performer)?.attempt
}

// Ranks those who hold any of the `stairs`. If two are level, whoever held one first goes first.
pub fn standings(stairs: [Stair], real_stairs: [Stair]) -> List<Standing> {
  claim every one in result {
    one.days == days_held(stairs, one.performer)
      and one.real_days == days_held(real_stairs, one.performer)
  }

  claim every stair in stairs {
    any one in result { one.performer == stair.attempt.performer }
  }

  claim every one in result {
    any stair in stairs { one.performer == stair.attempt.performer }
  }

  // Nobody is listed twice, and no day of a reign is lost or counted twice.
  claim result.all_distinct(one => one.performer)
  claim result.sum(one => one.days) == stairs.sum(stair => stair.days())

  claim every lower in 0..result.size {
    every upper in 0..lower { result[upper].days >= result[lower].days }
  }

  claim every one in result { first_held(stairs, one.performer) == one.first_record }
  claim every lower in 0..result.size {
    every upper in 0..lower {
      result[upper].days > result[lower].days
        or result[upper].first_record.day() <= result[lower].first_record.day()
    }
  }

  (held, real, firsts) = (totals(stairs), totals(real_stairs), first_records(stairs))
  all = held.map((performer, days) => Standing {
    performer,
    days,
    real_days: real.get(performer) else 0,
    first_record: firsts[performer],
  })

  prove every stair in stairs { held.has(stair.attempt.performer) }

  all.sorted_by(one => (-one.days, one.first_record.day()))
}

fn first_records(stairs: [Stair]) -> Map<Text, Attempt> {
  claim every name: Text { result.get(name) == first_held(stairs, name) }

  var firsts = Map<Text, Attempt>()
  for stair in stairs {
    _ = firsts.get_or_insert(stair.attempt.performer, stair.attempt)
  }

  firsts
}

fn totals(stairs: [Stair]) -> Map<Text, Int> {
  claim every name: Text { (result.get(name) else 0) == days_held(stairs, name) }
  claim result.values().sum() == stairs.sum(stair => stair.days())
  claim every name: Text {
    result.has(name) == stairs.any(stair => stair.attempt.performer == name)
  }

  var days = Map<Text, Int>()
  for stair in stairs {
    days.get_or_insert(stair.attempt.performer, 0) += stair.days()
  }

  days
}
