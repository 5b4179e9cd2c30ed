import messages
import ./examples { Unseen }
import ./scores { plain_score }

with Intl = messages.English {}

fn summary(text: Str) -> Text {
  read_rows(text).rows.map(one => "{one.date} {one.performer} {plain_score(one.score)}").join("; ")
}

expect summary("") == ""

expect summary("2024-05-17, Åse Lie, 280\n\n2024-05-18,Bo,-2.50\n,,\n")
  == "2024-05-17 Åse Lie 280; 2024-05-18 Bo -2.5"

expect summary("2024-05-17\tLie, Åse\t2,81") == "2024-05-17 Lie, Åse 2.81"
expect summary("Score;Place;Name;Date\r\n2,5;Voss;Bo;2024-05-17") == "2024-05-17 Bo 2.5"
expect summary(`2024-05-17,Bo "Hat" Vik,3`) == `2024-05-17 Bo "Hat" Vik 3`

test "a wrong row is refused, by its line" {
  row = each(
    "2024-02-30,Bo,1",
    "2024-05-17,,1",
    "2024-05-17,Bo",
    "2024-05-17,Bo,2,75",
    `2024-05-17,Bo,"1,500"`,
    "2024-05-17,Bo,1.2345",
    `2024-05-17,"Bo,1`,
  )
  expect read_rows("2024-05-17,Ann,1\n\n{row}") fails BadRow { line: 3, .. }
}

const all_headings = "date,performer,score,club name,score unit,best score is,closing date"

test "settings are read in any order and any case" {
  text = "Closing Date;Name;Best score is;Date;Score unit;Score; CLUB NAME\n ;Bo; Lowest;2024-05-17;s;3; Ours"
  expect read_rows(text).settings == Settings { name: "Ours", closing: none }
  expect read_rows(text).events[0].scoring == Scoring { unit: "s", goal: :lowest }
  expect summary(text) == "2024-05-17 Bo 3"
}

test "without all four headings, the others are columns like any other" {
  text = "{all_headings.replace(setting_headings[each(0..4)], "note")}\n2024-05-17,Bo,3,,?,?,?"
  expect read_rows(text).settings is none and summary(text) == "2024-05-17 Bo 3"
}

test "an invalid setting is refused, by its line" {
  settings: Text = each(
    ",s,lowest,",
    "{"å".repeat(61)},s,lowest,",
    "\"Two\nlines\",s,lowest,",
    "Ours,{"å".repeat(13)},lowest,",
    "Ours,s,,",
    "Ours,s,fastest,",
    "Ours,s,lowest,2024-02-30",
  )
  expect read_rows("{all_headings}\n2024-05-17,Bo,3,{settings}") fails BadRow { line: 2, .. }
}

expect read_rows(
  "{all_headings}\n2024-05-17,Bo,3,{"å".repeat(60)},{"å".repeat(12)},lowest,"
) succeeds

expect read_rows("{all_headings},score unit") fails BadRow { line: 1, .. }

test "a setting that differs between rows is refused, by its line" {
  other = each("ours,s,lowest,", "Ours,,lowest,", "Ours,s,highest,", "Ours,s,lowest,2024-06-01")
  expect read_rows(
    "{all_headings}\n2024-05-17,Bo,3,Ours,s,lowest,\n2024-05-18,Cy,4,{other}"
  ) fails BadRow { line: 3, .. }
}

test "two ditto marks don't swallow the row between them" {
  text = "date,name,score,place\n2024-05-17,Bo,1,Voss\n2024-05-18,Cy,2,\"\n2024-05-19,Di,3,\""
  expect read_rows(text) fails BadRow { line: 3, .. }
}

// A cell of an extra column, as it stands in the text.
table Note  | written: Str         | is_sound: Bool {
  blank     | ""                   | true
  plain     | "Voss"               | true
  two_lines | "\"Voss,\nindoors\"" | true
  dated     | "2024-01-01"         | true
  inches    | "hat 7\""            | true
  ditto     | "\""                 | false
  unclosed  | "\"Voss"             | false
}

type Notes = List<Note> where it.size <= 5

test "an import takes every row or none, whatever is in the other columns" (notes: Notes) {
  (separator, ending, note_at) = (each(",", ";", "\t"), each("\n", "\r\n", "\r"), each(0..4))
  var heading: List<Text> = ["date", "name", "score"]
  heading.insert(note_at, "note")
  var lines: List<Text> = [heading.join(separator)], expected = List<Text>()
  for i, note in notes {
    var cells: List<Text> = ["2024-05-1{i}", "Bo", "{i}"]
    expected.push(cells.join(" "))
    cells.insert(note_at, note.written)
    lines.push(cells.join(separator))
  }

  found = summary(lines.join(ending)) catch _ {
    expect notes.any(note => not note.is_sound)
    return
  }

  expect found == expected.join("; ")
}

test "a column of performers counts before one that's just called Name" {
  expect summary("Name,Date,Performer,Score\nSpring meet,2024-05-17,Bo,3") == "2024-05-17 Bo 3"
}

type Heading = date | performer | name | score | place
type Headings = List<Heading> where it.size <= 3

test "a column is never chosen by where it stands" (before: Headings, after: Headings) {
  needed: List<Heading> = [:date, each(Heading.performer, Heading.name), :score]
  headings = before + needed + after
  cells = headings.map(heading => match heading {
    :date => "2024-05-17"
    :score => "3"
    else => heading.name
  })

  text = "{headings.map(heading => heading.name).join(",")}\n{cells.join(",")}"

  who = if headings.has(:performer) { Heading.performer } else { Heading.name }
  if [Heading.date, who, Heading.score].all(used => headings.count(one => one == used) == 1) {
    expect summary(text) == "2024-05-17 {who.name} 3"
  } else {
    expect read_rows(text) fails BadRow { line: 1, .. }
  }
}

table Space   | text: Str {
  plain       | " "
  no_break    | "\u{a0}"
  narrow      | "\u{202f}"
  ideographic | "\u{3000}"
  two         | " \u{2009}"
}

// A way to write a heading that looks no different, apart from its case.
data Disguise { space: Space, unseen: Unseen, mark_at: u8, is_padded: Bool, is_upper: Bool }

fn Disguise.of(self, heading: Str, is_quoted: Bool) -> Text {
  cased: Text = if @is_upper { heading.upper_ascii() } else { heading }
  padded: Text = if @is_padded { " {cased} " } else { cased }
  cell: Text = if is_quoted { "\"{padded}\"" } else { padded }

  // Nothing may follow a closing quotation mark.
  at = Int(@mark_at) % (if is_quoted { cell.size } else { cell.size + 1 })
  "{cell[..at]}{@unseen.mark}{cell[at..]}".replace(" ", @space.text)
}

// What a sheet comes to, which may be a refusal.
type Verdict = read(Sheet) | refused(BadRow)

fn verdict(headings: [Text], row: [Text]) -> Verdict {
  :read(read_rows("{headings.join(",")}\n{row.join(",")}") catch bad { return :refused(bad) })
}

test "what can't be seen in a heading changes nothing" (disguise: Disguise, is_quoted: Bool) {
  columns: List<(Text, Text)> = [
    ("name", "Spring meet"), ("date", "2024-05-17"), ("performer", "Bo"), ("score", "3"),
    ("club name", "Ours"), ("score unit", "s"), ("best score is", "lowest"),
    ("closing date", "2024-06-01"), ("event", "Run"),
  ]
  (headings, row) = (columns.map(pair => pair.0), columns.map(pair => pair.1))
  expect verdict(headings, row) is :read(_)
  for at, heading in headings {
    var written = copy headings
    written[at] = disguise.of(heading, is_quoted)
    expect verdict(written, row) == verdict(headings, row)
    expect verdict(headings + [written[at]], row + [row[at]])
      == verdict(headings + [heading], row + [row[at]])
  }
}

test "rows whose events' names match are in one, which has the first spelling" {
  sheet = read_rows(
    "date,Event,name,score\n2024-05-17, Hat  kick,Bo,1\n2024-05-17,Run,Bo,2\n2024-05-17,HAT KICK,Bo,3"
  )
  expect sheet.events
    == [SheetEvent { name: "Hat kick", line: 2 }, SheetEvent { name: "Run", line: 3 }]
  expect sheet.rows.map(one => one.event_at) == [0, 1, 0]
}

test "a bad or blank event is refused, by its line" {
  above = "date,name,score,event\n2024-05-17,Bo,1,{"å".repeat(40)}"
  event: Text = each("", " \u{200b}", "å".repeat(41), "\"Two\nlines\"")
  expect read_rows("{above}\n2024-05-17,Bo,1,{event}") fails BadRow { line: 3, .. }
}

expect read_rows("date,event,name,score,event") fails BadRow { line: 1, .. }

test "a unit and a direction need agree only within an event, but the club's settings across all" {
  above =
    "{all_headings},event\n2024-05-17,Bo,3,Ours,s,lowest,,Run\n2024-05-17,Bo,3,Ours,m,highest,,Kick"
  expect read_rows(above) succeeds
  other = each(
    "Ours,m,lowest,,run",
    "Ours,s,highest,,Run",
    "Theirs,s,lowest,,New",
    "Ours,s,lowest,2024-06-01,New",
  )
  expect read_rows("{above}\n2024-05-18,Cy,4,{other}") fails BadRow { line: 4, .. }
}

test "an event column that's ignored can hold anything" {
  text = "date,event,name,score,event\n2024-05-17,,Bo,1,{"å".repeat(41)}"
  expect read_rows(text, ignores_events: true).events == [SheetEvent { name: none, line: 2 }]
}

test "only a download with an event column can have a row with no attempt, and all of it is blank" {
  text: Text = each(
    "date,event,performer,score\n,Run,,",
    "{all_headings}\n,,,Ours,s,lowest,",
    "{all_headings},event\n,,,Ours,s,lowest,,",
    "{all_headings},event\n,Bo,,Ours,s,lowest,,Run",
    "{all_headings},event\n,,1,Ours,s,lowest,,Run",
    "{all_headings},event\n2024-05-17,,,Ours,s,lowest,,Run",
  )
  expect read_rows(text) fails BadRow { line: 2, .. }
}

test "an empty event's row is ignored with the event column" {
  text = "{all_headings},event\n2024-05-17,Bo,3,Ours,s,lowest,,Run\n,,,Ours,m,highest,,Kick"
  sheet = read_rows(text, ignores_events: true)
  expect sheet.rows.size == 1 and sheet.events.map(event => event.name) == [none]
}
