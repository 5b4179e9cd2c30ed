// A club's performers. They aren't saved apart from their attempts, so each is just a name on
// those.
part of club

pub fn Logbook.alphabetical_performers(self) -> List<Name> {
  var names = spellings_in(@attempts).values()
  locale.sort_by(edit names, name => name)
  names
}

// Returns the name as the logbook spells it, or none if nobody has it.
pub fn Logbook.performer_named(self, name: Str) -> Name? {
  claim (result is none) == every one in @attempts { not names_match(one.performer, name) }
  claim if result is some(found) {
    names_match(found, name) and any one in @attempts { one.performer == found }
  }

  key = name_key(name)
  @attempts.first_where(one => name_key(one.performer) == key)?.performer
}

// Somebody else who already has the name, and whom the performer would join by taking it.
pub fn Logbook.namesake(self, performer: Str, name: Str) -> Name? {
  if names_match(performer, name) { none } else { @performer_named(name) }
}

// Gives the name to all of the performer's attempts, or returns false if they have none.
pub fn Logbook.rename(edit self, performer: Str, name: Name) -> Bool {
  spec before = old @attempts
  spec is_taken = not names_match(performer, name)
    and any one in before { names_match(one.performer, name) }
  claim result == any one in before { names_match(one.performer, performer) }
  claim @events == old @events

  // Every attempt keeps its place, and all but its name.
  claim differ_only_in_names(@attempts, before)

  // Nobody else's attempt changes.
  claim every i, one in before { names_match(one.performer, performer) or @attempts[i] == one }

  // None of theirs is missed. Only somebody else's spelling can overrule the one that was typed.
  claim every i, one in before {
    not names_match(one.performer, performer)
      or if is_taken {
        names_match(@attempts[i].performer, name)
          and any other in before { other.performer == @attempts[i].performer }
      } else {
        @attempts[i].performer == name
      }
  }

  // The old name is left on nothing, unless it was only respelled.
  claim names_match(performer, name)
    or every one in @attempts { not names_match(one.performer, performer) }

  claim if nobody_is_split(before) { nobody_is_split(@attempts) }

  if @performer_named(performer) is none { return false }
  key = name_key(performer)
  spelling = @namesake(performer, name) else name
  @attempts = @attempts.map(one => if name_key(one.performer) == key {
    Attempt { ..one, performer: spelling }
  } else {
    one
  })

  true
}

pub spec fn differ_only_in_names(attempts: [Attempt], before: [Attempt]) -> Bool {
  attempts.size == before.size
    and every i, one in attempts { one == Attempt { ..before[i], performer: one.performer } }
}
