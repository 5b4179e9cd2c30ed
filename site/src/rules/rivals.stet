// What would have happened if one champion had never turned up.
import time { DayNumber }
import ./attempt { Attempt, Goal, climbs, have_own_ids }
import ./records { are_the_records, records }
import ./reigns { Stair, run_on_to }
import ./standings { Standing, standings }

part proofs/rivals

// How one performer would have stood without `rival`.
pub data WhatIf { rival: Text, standing: Standing }

// How everyone would have stood without `rival`, with the longest reign first.
pub data Rivalry { rival: Standing, others: List<Standing> }

pub fn without(attempts: [Attempt], absent: [Text]) -> List<Attempt> {
  claim every attempt in result { attempts.has(attempt) and not absent.has(attempt.performer) }
  claim every attempt in attempts { absent.has(attempt.performer) or result.has(attempt) }

  // A repeated attempt would tie with itself, and make a terrace that isn't there.
  claim every attempt in result { result.count_of(attempt) == attempts.count_of(attempt) }
  claim if have_own_ids(attempts) { have_own_ids(result) }

  attempts.filter(attempt => not absent.has(attempt.performer))
}

// Someone who was never champion can be left out without changing a record. So a search that
// only takes away champions misses nobody's rival.
pub proof fn only_champions_hide_anyone(
  attempts: [Attempt],
  goal: Goal,
  closing: DayNumber,
  absent: [Text],
) {
  require have_own_ids(attempts)
  require records(attempts, goal, closing) returns _
  require without(attempts, absent) returns _
  require records(without(attempts, absent), goal, closing) returns _
  require every stair in records(attempts, goal, closing) {
    not absent.has(stair.attempt.performer)
  }

  claim records(without(attempts, absent), goal, closing) == records(attempts, goal, closing)

  (real, rest) = (records(attempts, goal, closing), without(attempts, absent))
  the_records_stay(real, records(rest, goal, closing), attempts, rest, goal, closing)
}

// Takes away each champion in turn.
pub fn rivalries(attempts: [Attempt], goal: Goal, closing: DayNumber) -> List<Rivalry> {
  spec actual = records(attempts, goal, closing)
  claim result.map(one => one.rival) == standings(actual, actual)
  claim every one in result {
    one.others
      == standings(records(without(attempts, [one.rival.performer]), goal, closing), actual)
  }

  real = records(attempts, goal, closing)
  standings(real, real).map(rival => {
    imagined = records(without(attempts, [rival.performer]), goal, closing)
    Rivalry { rival, others: standings(imagined, real) }
  })
}

// Finds who'd gain most days from the rival's absence, if anyone would gain at all.
pub fn Rivalry.greatest_gain(self) -> Standing? {
  claim every other in @others { other.gain() <= (result?.gain() else 0) }
  claim if result is some(best) { @others.has(best) and best.gain() > 0 }

  // If two gain equally, it's the one who would have stood higher.
  claim if result is some(best) {
    @others.first_where(other => other.gain() == best.gain()) == best
  }

  @others.filter(other => other.gain() > 0).max_by(other => other.gain())
}

spec fn WhatIf.is_among(self, rivalries: [Rivalry]) -> Bool {
  any one in rivalries { one.rival.performer == @rival and one.others.has(@standing) }
}

fn what_ifs(rivalries: [Rivalry]) -> List<WhatIf> {
  rivalries.flat_map(one => one.others.map(standing => WhatIf {
    rival: one.rival.performer,
    standing,
  }))
}

// Finds who would have reigned longest without one rival.
pub fn longest_reign(rivalries: [Rivalry], goal: Goal) -> WhatIf? {
  claim every one in rivalries {
    every other in one.others { result is some(best) and best.standing.days >= other.days }
  }

  claim if result is some(best) { best.is_among(rivalries) }
  claim if result is some(best) {
    every one in rivalries {
      every other in one.others { not wins_a_tie(other, best.standing, goal) }
    }
  }

  what_ifs(rivalries).min_by(
    one => (-one.standing.days, -one.standing.gain(), one.standing.first_record.order_key(goal))
  )
}

// If two are level, the larger gain wins, and then whoever held a record first.
spec fn wins_a_tie(one: Standing, other: Standing, goal: Goal) -> Bool {
  one.days == other.days
    and if one.gain() == other.gain() {
      one.first_record.is_before(other.first_record, goal)
    } else {
      one.gain() > other.gain()
    }
}

// A near champion lost more days to one rival than they ever held the record for. So without that
// rival, they'd have reigned for more than twice as long.
spec fn is_near(standing: Standing) -> Bool { standing.days > 2 * standing.real_days }

pub fn near_champions(rivalries: [Rivalry]) -> List<WhatIf> {
  claim every one in result { is_near(one.standing) and one.is_among(rivalries) }

  // Each of them comes once, with the rival who cost them most.
  claim result.all_distinct(one => one.standing.performer)
  claim every rivalry in rivalries {
    every other in rivalry.others { not is_near(other) or lists_as_great_a_loss(result, other) }
  }

  // The greatest loss is first.
  claim every lower in 0..result.size {
    every upper in 0..lower {
      result[upper].standing.gain() >= result[lower].standing.gain()
    }
  }

  hidden = what_ifs(rivalries).filter(one => one.standing.gain() > one.standing.real_days)
  ranked = hidden.sorted_by(each => -each.standing.gain())
  prove every rivalry in rivalries {
    every other in rivalry.others {
      not is_near(other) or any one in ranked { one.standing == other }
    }
  }

  var seen = Set<Text>(), found = List<WhatIf>()
  for at, one in ranked {
    invariant every name in seen {
      any kept in found { kept.standing.performer == name }
    }

    invariant every kept in found {
      every i in at..ranked.size { kept.standing.gain() >= ranked[i].standing.gain() }
    }

    // A loss is only passed over if its performer is already listed with one at least as great.
    invariant every i in 0..at { lists_as_great_a_loss(found, ranked[i].standing) }

    if seen.add(one.standing.performer) { found.push(one) }
  }

  found
}

spec fn lists_as_great_a_loss(listed: [WhatIf], standing: Standing) -> Bool {
  any one in listed {
    one.standing.performer == standing.performer and one.standing.gain() >= standing.gain()
  }
}
