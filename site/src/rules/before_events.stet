// A club as it was saved before there were events.
part of club

data ClubV1 {
  name: Text,
  unit: Text,
  goal: Goal = :highest,
  closing: time.Date? = none,
  logbook: LogbookV1 = LogbookV1 {},
}

pub ClubV1 is Json

type LogbookV1 { attempts: List<AttemptV1> = [] }
  claim @attempts.size <= max_attempts
  claim every i in 1..@attempts.size { @attempts[i - 1].id < @attempts[i].id }

pub LogbookV1 is Json

data AttemptV1 { key id: Int, performer: Name, date: time.Date, score: Score }
pub AttemptV1 is Json

// Such a club has one event, Main, which has its unit, its direction and all of its attempts.
fn ClubV1.upgraded(self) -> Club {
  claim result.name == @name and result.closing == @closing
  claim result.logbook.events == [Event { id: 0, name: "Main", unit: @unit, goal: @goal }]
  claim result.logbook.attempts.size == @logbook.attempts.size
  claim every i, one in result.logbook.attempts {
    AttemptV1 { id: one.id, performer: one.performer, date: one.date, score: one.score }
      == @logbook.attempts[i]
  }

  attempts = @logbook.attempts.map(one => Attempt {
    id: one.id,
    event: 0,
    performer: one.performer,
    date: one.date,
    score: one.score,
  })

  logbook = Logbook { events: [main_event(0, @unit, @goal)], attempts }
  Club { name: @name, closing: @closing, logbook }
}
