// Reading a typed name, and telling when two match. Events' names and a sheet's headings match in
// the same way as performers' do.
import unicode
import ./attempt { Name }

// Names that differ only in case, in spacing or in marks that don't show have the same key.
pub fn name_key(name: Str) -> Text {
  shown = unicode.split_where(name, unicode.is_default_ignorable).join("")
  unicode.name_key(single_spaced(shown))
}

pub fn names_match(one: Str, other: Str) -> Bool { name_key(one) == name_key(other) }

pub fn looks_blank(name: Str) -> Bool { name_key(name).is_empty() }

// Reads a name without its stray spaces. It's none if that leaves it blank or too long.
pub fn read_name(typed: Str) -> Name? {
  if looks_blank(typed) { none } else { Name.of(single_spaced(typed)) }
}

// A name that's pasted from a web page or a spreadsheet often has a no-break space in it.
pub fn single_spaced(name: Str) -> Text { unicode.words(name).join(" ") }
