// Finds room for the holders' names beside their stairs.
import unicode
import ../rules/reigns { Stair }
import ../rules/right_to_left { isolated }
import ../words
import ./frame { Frame, left_margin }

// Text isn't measured, so this is a generous guess.
const letter_width = 7.2
const line_height = 15.0
const gap = 8.0

type Side = above | beneath

pub data Label { key id: Int, text: Text, left: F64, right: F64, y: F64 }

// Each holder is named once before any other stair is labeled, and longer reigns choose first. A
// label that would run into another, or off the picture, is left out.
pub fn labels(stairs: [Stair], frame: Frame) -> List<Label> {
  longest_first = stairs.sorted_by(one => -one.days())
  spell_of = spells(stairs)
  var placed = List<Label>(), named = Set<Text>(), named_spells = Set<Int>()
  for side in Side.all {
    for stair in longest_first {
      if named.has(stair.attempt.performer) { continue }

      // Above a sliver, a name would seem to belong to the stair before.
      (from, to) = frame.span(stair)
      if side == :above and stair.is_beaten and to - from < gap { continue }
      if place(edit placed, label_for(stair, frame, side), frame) {
        named.add(stair.attempt.performer)
        named_spells.add(spell_of[stair.attempt.id])
      }
    }
  }

  // Someone who beats their own record needn't be named again.
  for stair in longest_first {
    spell = spell_of[stair.attempt.id]
    label = label_for(stair, frame, :above, has_name: not named_spells.has(spell))
    if place(edit placed, label, frame) { named_spells.add(spell) }
  }

  placed
}

// Numbers each run of stairs that has one holder, and returns those numbers by the attempts' ids.
fn spells(stairs: [Stair]) -> Map<Int, Int> {
  var found = Map<Int, Int>(), spell = 0
  for i, stair in stairs {
    if i > 0 and stair.attempt.performer != stairs[i - 1].attempt.performer { spell += 1 }
    found[stair.attempt.id] = spell
  }

  found
}

// Returns false if there isn't room, or the stair has a label already.
fn place(edit placed: List<Label>, take label: Label, frame: Frame) -> Bool {
  if label.left < left_margin or label.right > frame.width { return false }
  if placed.any(other => other.id == label.id or overlap(label, other)) { return false }
  placed.push(label)
  true
}

// A label that's longer than its stair hangs out to the left if it's above, since the next riser is
// on its right. If it's beneath, it runs on to the right, over the rock.
fn label_for(stair: Stair, frame: Frame, side: Side, has_name: Bool = true) -> Label {
  score = words.score(stair.attempt.score, "")
  text = if has_name { "{isolated(stair.attempt.performer)} {score}" } else { score }
  width = F64(text.char_list().count(c => not unicode.is_default_ignorable(c))) * letter_width
  ((from, to), tread) = (frame.span(stair), frame.y(stair.attempt.score))
  (left, y) = match side {
    :above => (min(from, to - gap - width), tread - gap)
    :beneath => (max(from - gap / 2.0, left_margin), tread + line_height + 2.0)
  }

  Label { id: stair.attempt.id, text, left, right: left + width, y }
}

fn overlap(a: Label, b: Label) -> Bool {
  a.left < b.right and b.left < a.right and (a.y - b.y).abs() < line_height
}
