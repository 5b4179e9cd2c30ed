// Putting names that run from the right, such as Hebrew and Arabic ones, in English sentences.
import unicode

// A browser draws such a name from the right together with any names, commas and figures that
// follow it. The marks that this adds keep it in its place, and in its own direction. They're only
// for showing, so don't save the result. A name that stands alone goes in a <bdi> instead.
pub fn isolated(name: Str) -> Text {
  if not name.chars.any(can_turn_text) { return name }

  // Marks of this kind in the name itself could pair up with those round it.
  "\u{2068}{unicode.split_where(name, c => c is '\u{2066}'..='\u{2069}').join("")}\u{2069}"
}

table can_turn_text(c: Char) -> Bool {
  // Unicode keeps these blocks for scripts that run from the right.
  '\u{590}'..='\u{8ff}'     => true
  '\u{fb1d}'..='\u{fdff}'   => true
  '\u{fe70}'..='\u{fefe}'   => true
  '\u{10800}'..='\u{10fff}' => true
  '\u{1e800}'..='\u{1efff}' => true
  // These are the unseen marks that set a direction.
  '\u{200f}'                => true
  '\u{202a}'..='\u{202e}'   => true
  '\u{2066}'..='\u{2069}'   => true
  else                      => false
}

test isolated {
  "Åse O’Brien 李"       => "Åse O’Brien 李"
  "דנה Cohen"            => "\u{2068}דנה Cohen\u{2069}"
  "\u{1e900}\u{1e922}"   => "\u{2068}\u{1e900}\u{1e922}\u{2069}"
  "Bo\u{202e}"           => "\u{2068}Bo\u{202e}\u{2069}"
  "\u{2069}ليلى\u{2067}" => "\u{2068}ليلى\u{2069}"
}
