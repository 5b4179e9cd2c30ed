fn summary(text: Str) -> Text {
  read_rows(text).map(one => "{one.date} {one.performer} {plain_score(one.score)}").join("; ")
}

expect summary("") == ""

expect summary("2024-05-17, Åse Lie, 280\n\n2024-05-18,Bo,-2.50\n,,\n")
  == "2024-05-17 Åse Lie 280; 2024-05-18 Bo -2.5"

expect summary("2024-05-17\tLie, Åse\t2,81") == "2024-05-17 Lie, Åse 2.81"
expect summary("Score;Place;Name;Date\r\n2,5;Voss;Bo;2024-05-17") == "2024-05-17 Bo 2.5"
expect summary(`2024-05-17,Bo "Hat" Vik,3`) == `2024-05-17 Bo "Hat" Vik 3`

test "a wrong row is refused, by its line" {
  row = each(
    "2024-02-30,Bo,1",
    "2024-05-17,,1",
    "2024-05-17,Bo",
    "2024-05-17,Bo,2,75",
    `2024-05-17,Bo,"1,500"`,
    "2024-05-17,Bo,1.2345",
    `2024-05-17,"Bo,1`,
  )
  expect read_rows("2024-05-17,Ann,1\n\n{row}") fails BadRow { line: 3, .. }
}

test "a name can't run as a formula" {
  attempt = Attempt {
    id: 1,
    performer: "=1+1",
    date: time.Date { year: 2024, month: 5, day: 17 },
    score: -3,
  }

  expect write_rows([attempt])
    == "\u{feff}date,performer,score\r\n\"2024-05-17\",\"'=1+1\",\"-3\"\r\n"
}

test "what's written reads back" (typed: List<Entry>) {
  entries = typed.filter_map(one => Entry { ..one, performer: try read_name(one.performer) })
  attempts = entries.map(one => Attempt {
    id: 0,
    performer: one.performer,
    date: one.date,
    score: one.score,
  })

  expect read_rows(write_rows(attempts)) == entries
}

test "two ditto marks don't swallow the row between them" {
  text = "date,name,score,place\n2024-05-17,Bo,1,Voss\n2024-05-18,Cy,2,\"\n2024-05-19,Di,3,\""
  expect read_rows(text) fails BadRow { line: 3, .. }
}

// A cell of an extra column, as it stands in the text.
table Note  | written: Str         | is_sound: Bool {
  blank     | ""                   | true
  plain     | "Voss"               | true
  two_lines | "\"Voss,\nindoors\"" | true
  dated     | "2024-01-01"         | true
  inches    | "hat 7\""            | true
  ditto     | "\""                 | false
  unclosed  | "\"Voss"             | false
}

type Notes = List<Note> where it.size <= 5

test "an import takes every row or none, whatever is in the other columns" (notes: Notes) {
  (separator, ending, note_at) = (each(",", ";", "\t"), each("\n", "\r\n", "\r"), each(0..4))
  var heading: List<Text> = ["date", "name", "score"]
  heading.insert(note_at, "note")
  var lines: List<Text> = [heading.join(separator)], expected = List<Text>()
  for i, note in notes {
    var cells: List<Text> = ["2024-05-1{i}", "Bo", "{i}"]
    expected.push(cells.join(" "))
    cells.insert(note_at, note.written)
    lines.push(cells.join(separator))
  }

  found = summary(lines.join(ending)) catch _ {
    expect notes.any(note => not note.is_sound)
    return
  }

  expect found == expected.join("; ")
}

test "a column of performers counts before one that's just called Name" {
  expect summary("Name,Date,Performer,Score\nSpring meet,2024-05-17,Bo,3") == "2024-05-17 Bo 3"
}

type Heading = date | performer | name | score | place
type Headings = List<Heading> where it.size <= 3

test "a column is never chosen by where it stands" (before: Headings, after: Headings) {
  needed: List<Heading> = [:date, each(Heading.performer, Heading.name), :score]
  headings = before + needed + after
  cells = headings.map(heading => match heading {
    :date => "2024-05-17"
    :score => "3"
    else => heading.name
  })

  text = "{headings.map(heading => heading.name).join(",")}\n{cells.join(",")}"

  who = if headings.has(:performer) { Heading.performer } else { Heading.name }
  if [Heading.date, who, Heading.score].all(used => headings.count(one => one == used) == 1) {
    expect summary(text) == "2024-05-17 {who.name} 3"
  } else {
    expect read_rows(text) fails BadRow { line: 1, .. }
  }
}
