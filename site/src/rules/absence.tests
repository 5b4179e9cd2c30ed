import ./club { Logbook }
import ./examples { Who, club_of }

// The ids of the attempts that are left out of the picture.
fn hidden(absences: [Absence], logbook: Logbook) -> List<Int> {
  logbook.attempts
    .filter(one => absences.any(absence => absence.key == name_key(one.performer)))
    .map(one => one.id)
}

type Renames = List<(Who, Who)> where it.size <= 8

test "a rename hides only those who join someone absent, and undoing it hides just what was hidden" (
  people: List<Who>,
  absent: List<Who>,
  renames: Renames,
) {
  var logbook = club_of(people.map(who => (who.name, 0, 1))).logbook
  var past = List<(Logbook, List<Int>)>()
  var absences = absent.map(who => Absence { key: name_key(who.name) })
  for (from, to) in renames {
    (before, was_hidden) = (copy logbook, hidden(absences, logbook))
    if not logbook.rename(from.name, to.name) { continue }
    absences = follow_renames(absences, before.attempts, logbook.attempts)
    names_out = logbook.attempts.filter(one => was_hidden.has(one.id)).map(one => one.performer)
    expect hidden(absences, logbook)
      == logbook.attempts.filter(one => names_out.has(one.performer)).map(one => one.id)
    past.push((before, was_hidden))
  }

  while past.pop() is some((earlier, was_hidden)) {
    absences = follow_renames(absences, logbook.attempts, earlier.attempts)
    logbook = earlier
    expect hidden(absences, logbook) == was_hidden
  }
}
