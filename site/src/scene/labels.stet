// Finds room for the holders' names above their stairs.
import ../rules/reigns { Stair }
import ../words
import ./frame { Frame, left_margin }

// Text isn't measured, so this is a generous guess.
const letter_width = 7.2
const line_height = 15.0
const gap = 8.0

pub data Label { key id: Int, text: Text, left: F64, right: F64, y: F64 }

// Longer reigns choose first. A name that would run into another, or off the picture, is left out.
pub fn labels(stairs: [Stair], frame: Frame) -> List<Label> {
  var placed = List<Label>()
  for stair in stairs.sorted_by(one => -one.days()) {
    label = label_for(stair, frame)
    if label.left >= left_margin and not placed.any(other => overlap(label, other)) {
      placed.push(label)
    }
  }

  placed
}

// A name that's longer than its stair hangs out to the left, since the next riser is on its right.
fn label_for(stair: Stair, frame: Frame) -> Label {
  text = "{stair.attempt.performer} {words.score(stair.attempt.score, "")}"
  width = F64(text.char_count()) * letter_width
  (from, to) = frame.span(stair)
  right = min(from + width, to - gap)
  Label {
    id: stair.attempt.id,
    text,
    left: right - width,
    right,
    y: frame.y(stair.attempt.score) - gap,
  }
}

fn overlap(a: Label, b: Label) -> Bool {
  a.left < b.right and b.left < a.right and (a.y - b.y).abs() < line_height
}
