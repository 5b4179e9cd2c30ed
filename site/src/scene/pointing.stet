// Which dot the pointer means. Left to itself, a browser takes whatever was drawn last.
import ../explore
import ../rules/reigns { Stair }
import ../shown
import ../words
import ./dots { Dot }
import ./frame { Frame }

// A dot can be pointed at from this far outside it, but on a stair it leaves more to the stair.
const dot_margin = 4.5
const dot_margin_on_stairs = 1.0

// A record's dot is on the very edge of its stair, where the browser could round either way.
const stair_edge = 0.05

// Where the pointer is in the picture, if it's there. A finger gets no tips, so it doesn't count.
var pointer: (F64, F64)? = none
pub live is_in_picture = @pointer is not none

pub fn follow(event: PointerEvent, frame: Frame) {
  if event.touch { return }
  scale = frame.width / event.width
  @pointer = (event.x * scale, event.y * scale)
}

pub fn leave() { @pointer = none }

// Only the dot that's meant has a tip. It's drawn again, larger and over all else, to be pointed
// at.
pub view PointedDot(layers: [List<Dot>], radius: F64, frame: Frame) {
  live dots = layers.flat_map(layer => layer)

  if @pointer is some((x, y)) and dot_at(x, y, @dots, radius, explore.stairs, frame) is some(dot) {
    <circle
      key={dot.attempt.id}
      class="pointed"
      cx={dot.x}
      cy={dot.y}
      r={radius}
      stroke-width={dot_margin * 2.0}
      data-tip="{words.describe(dot.attempt, shown.event.unit)} · terrace {dot.depth + 1}"
    />
  }
}

// Returns the nearest dot if it's near enough. On its own stair, a dot gives way to the stair.
fn dot_at(x: F64, y: F64, dots: [Dot], radius: F64, stairs: [Stair], frame: Frame) -> Dot? {
  nearest = try dots.min_by(dot => squared_distance(dot, x, y))
  gap = squared_distance(nearest, x, y).sqrt() - radius
  if gap > dot_margin { return none }
  stair =
    stairs.last_where(one => frame.tread(one).reach().has(x - stair_edge, y)) else return nearest
  if stair.attempt == nearest.attempt or gap > dot_margin_on_stairs { none } else { nearest }
}

fn squared_distance(dot: Dot, x: F64, y: F64) -> F64 {
  (dot.x - x) * (dot.x - x) + (dot.y - y) * (dot.y - y)
}
