// Where each attempt's dot is. Drawing and pointing both go by this, so a tip is always on a dot.
import ../rules/attempt { Attempt }
import ../rules/peel { Layer }
import ./frame { Frame }

pub data Dot { attempt: Attempt, depth: Size, x: F64, y: F64 }

// Returns a list for each of the mountain's layers, with a dot for each attempt that's `drawn`.
pub fn place_dots(drawn: [Attempt], mountain: [Layer], frame: Frame) -> List<List<Dot>> {
  ids = Set.of(drawn.map(attempt => attempt.id))
  List.filled_by(mountain.size, depth => mountain[depth].attempts.filter_map(attempt => {
    if not ids.has(attempt.id) { return none }
    Dot { attempt, depth, x: frame.x(attempt.day()), y: frame.y(attempt.score) }
  }))
}
