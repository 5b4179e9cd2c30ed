// Which dot the pointer means. Left to itself, a browser takes whatever was drawn last.
import ../rules/attempt { Attempt }
import ../rules/reigns { Stair }
import ./frame { Frame }

// A dot can be pointed at from this far outside it, but on a stair it leaves more to the stair.
pub const dot_margin = 4.5
const dot_margin_on_stairs = 1.0

// A record's dot is on the very edge of its stair, where the browser could round either way.
const stair_edge = 0.05

pub data Dot { attempt: Attempt, depth: Size, x: F64, y: F64 }

fn Dot.squared_distance(self, x: F64, y: F64) -> F64 { (@x - x) * (@x - x) + (@y - y) * (@y - y) }

// Returns the nearest dot if it's near enough. On its own stair, a dot gives way to the stair.
pub fn dot_at(x: F64, y: F64, dots: [Dot], radius: F64, stairs: [Stair], frame: Frame) -> Dot? {
  nearest = try dots.min_by(dot => dot.squared_distance(x, y))
  gap = nearest.squared_distance(x, y).sqrt() - radius
  if gap > dot_margin { return none }
  stair =
    stairs.last_where(one => frame.tread(one).reach().has(x - stair_edge, y)) else return nearest
  if stair.attempt == nearest.attempt or gap > dot_margin_on_stairs { none } else { nearest }
}
