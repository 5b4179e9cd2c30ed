import unicode
import ./examples { Try, Unseen, Who, empty_club, on_day }
import ./names { read_name }

fn entry(performer: Name, score: Score = 1) -> Entry {
  Entry { event: 0, performer, date: on_day(0), score }
}

fn logbook_of(entries: [Entry]) -> Logbook {
  var logbook = Logbook(main_event(0, "s", :highest))
  expect logbook.add(entries)
  logbook
}

fn names(logbook: Logbook) -> Text { logbook.attempts.map(one => one.performer).join(", ") }

test "a name keeps its first spelling" {
  var logbook = logbook_of([entry("Åse"), entry("ÅSE"), entry("Ase")])
  expect logbook.add([entry("åse")])
  expect names(logbook) == "Åse, Åse, Ase, Åse"
}

test "a name that was saved with a no-break space is still the same performer" {
  var logbook = logbook_of([entry("Åse\u{a0}Lie"), entry("Åse Lie"), entry("Bo")])
  last = logbook.attempts[2]
  expect logbook.correct(last, entry("åse lie"))
  expect logbook.attempts.all(one => one.performer == "Åse\u{a0}Lie")
}

test "a soft hyphen doesn't make a second performer" {
  expect names(logbook_of([entry("Solheim"), entry("Sol\u{ad}heim")])) == "Solheim, Solheim"
}

data Disguise { marks: List<Unseen>, is_shouted: Bool, is_decomposed: Bool, is_spaced_out: Bool }

fn Disguise.put_on(self, name: Str) -> Text {
  var plain: Text = " {name} ", pasted = ""
  if @is_shouted { plain = unicode.upper(plain) }
  if @is_decomposed { plain = unicode.nfd(plain) }
  if @is_spaced_out { plain = plain.replace(" ", "\u{a0}\t") }
  var marks = @marks.filter(mark => mark != :byte_order_mark)
  for letter in plain.chars { pasted.add("{marks.pop()?.mark else ""}{letter}") }

  pasted
}

test "names are one performer just when they read alike" (disguise: Disguise) {
  people: List<Name> = ["Åse Lie", "Ase Lie", "Åse Li", "Åsel Ie"]
  person = people[each(0..people.size)]
  var logbook = logbook_of(people.map(name => entry(name)))
  expect logbook.add([entry(read_name(disguise.put_on(person)) else panic("a name was refused"))])
  expect names(logbook) == "{people.join(", ")}, {person}"
  expect read_name(disguise.put_on("")) is none
}

test "a correction keeps its place, and can respell a name that's used once" {
  var logbook = logbook_of([entry("bo"), entry("Cy")])
  first = logbook.attempts[0]
  expect logbook.correct(first, entry("Bo", 2.5))
  expect logbook.attempts[0] == Attempt { ..first, performer: "Bo", score: 2.5 }
  expect not logbook.correct(first, entry("Di"))
  second = logbook.attempts[1]
  expect logbook.correct(second, entry("BO"))
  expect names(logbook) == "Bo, Bo"
}

test "a correction that respells someone changes only that attempt's score" {
  var logbook = logbook_of([entry("åse"), entry("Ase"), entry("åse")])
  first = logbook.attempts[0]
  expect logbook.correct(first, entry("Åse", 2))
  expect logbook == logbook_of([entry("Åse", 2), entry("Ase"), entry("Åse")])
}

test "a rename takes any spelling of the old name, and joins a namesake in their spelling" {
  var logbook = logbook_of([entry("Bo"), entry("Åse"), entry("Ase"), entry("Bo")])
  expect logbook.rename("bo", "BO") and names(logbook) == "BO, Åse, Ase, BO"
  expect logbook.rename("BO", "Zed") and names(logbook) == "Zed, Åse, Ase, Zed"
  expect not logbook.rename("BO", "Cy") and names(logbook) == "Zed, Åse, Ase, Zed"
  expect logbook.rename("Zed", "åse") and names(logbook) == "Åse, Åse, Ase, Åse"
}

test "a rename gives the logbook that the right name would have" (
  tries: List<Try>,
  from: Who,
  to: Who,
) {
  rows =
    tries.map(one => Entry { ..entry(one.who.name, Score.units(one.score)), date: on_day(one.day) })
  var logbook = logbook_of(rows)
  expect logbook.rename(from.name, to.name) == tries.any(one => one.who == from)
  expect logbook == logbook_of(rows.map(row => if row.performer == from.name {
    Entry { ..row, performer: to.name }
  } else {
    row
  }))
}

test "removing an attempt twice removes only that one" {
  var logbook = logbook_of([entry("Bo"), entry("Bo"), entry("Cy")])
  first = logbook.attempts[0]
  expect logbook.remove(first)
  expect not logbook.remove(first)
  expect names(logbook) == "Bo, Cy"
}

test "entries that don't all fit are all refused" {
  var logbook = logbook_of(List.filled(2999, entry("Bo")))
  expect not logbook.add([entry("Cy"), entry("Di")])
  expect logbook.add([entry("Cy")])
  expect logbook.attempts.size == 3000
}

data Row { is_ann: Bool, is_shouted: Bool, is_later: Bool, is_higher: Bool }

fn Row.entry(self) -> Entry {
  name = if @is_ann { "Ann" } else { "Bo" }
  Entry {
    event: 0,
    performer: if @is_shouted { name.upper_ascii() } else { name },
    date: on_day(Int(@is_later)),
    score: if @is_higher { 1.001 } else { 1 },
  }
}

test "each attempt crosses out the first row that's like it" (logged: List<Row>, sheet: List<Row>) {
  var left = copy sheet
  for row in logged {
    if left.find_where(other => Row { ..other, is_shouted: row.is_shouted } == row) is some(at) {
      _ = left.remove(at)
    }
  }

  var logbook = logbook_of(logged.map(row => row.entry()))
  expect logbook.add_new(sheet.map(row => row.entry())) == left.size
  expect logbook == logbook_of((logged + left).map(row => row.entry()))
}

test "a club reads back as it was saved" (entries: List<Entry>, goal: Goal, closing: time.Date?) {
  var club = empty_club("Ours", "s", goal: goal, closing: closing)
  expect club.logbook.add(entries.map(one => Entry { ..one, event: 0 }))
  expect json.decode<Club>(json.encode(club)) == club
}

test "an entry for an event that isn't there changes nothing" {
  var logbook = logbook_of([entry("Bo")])
  (before, lost) = (copy logbook, Entry { ..entry("BO"), event: 7 })
  expect not logbook.add([entry("Cy"), lost]) and logbook.add_new([entry("Cy"), lost]) is none
  expect not logbook.correct(before.attempts[0], lost) and logbook == before
}

test "a club that was saved before there were events has them all in Main" (old: ClubV1) {
  club = read_club(json.encode(old)) else panic("it wasn't read")
  expect club.logbook.events == [Event { id: 0, name: "Main", unit: old.unit, goal: old.goal }]
  expect club.logbook.attempts_of(0).map(one => (one.id, one.date, one.score))
    == old.logbook.attempts.map(one => (one.id, one.date, one.score))
}

test "a saved club is refused unless each attempt has one event, whose name is its own" {
  main = `{"id":0,"name":"Main","unit":"s","goal":"highest"}`
  saved = json.encode(Club { name: "Ours", logbook: logbook_of([entry("Bo")]) })
  other = main.replace("0", "1").replace("Main", "Other")
  expect read_club(saved.replace(main, "{main},{other}")) is not none
  events: Text = each(
    "",
    other,
    "{main},{main.replace("Main", "Other")}",
    "{main},{other.replace("Other", "MAIN")}",
    "{main},{other.replace("Other", "")}",
  )
  expect read_club(saved.replace(main, events)) is none
}
