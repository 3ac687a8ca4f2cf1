// Where things are in the drawing of the loom. Its origin is the top left corner of the full rows.
import ./loom { Loom, Position }
import ./puzzle { Puzzle }

pub const strip_width = 76.0
pub const row_height = 64.0

// From one strip to the next, with a little air between them.
pub const pitch = 80.0

const side_margin = 58.0
const end_margin = 22.0

pub data Point { x: F64, y: F64 }
pub data Area { x: F64, y: F64, width: F64, height: F64 }

// The top left corner of a strip.
pub fn corner(at: Position) -> Point {
  Point { x: F64(at.place) * pitch, y: F64(-at.slide) * row_height }
}

// Where a strip settles if it's let go with its corner here.
pub fn nearest(to: Point) -> Position {
  Position { place: steps(to.x / pitch), slide: steps(-to.y / row_height) }
}

fn steps(distance: F64) -> Int {
  distance.round().to_int() else panic("a strip stays on the loom")
}

// The corner of a strip that's been dragged by `offset`. It stops wherever a move would.
pub fn carried(cloth: Loom, strip: Size, offset: Point) -> Point {
  from = corner(cloth.position(strip))
  least = corner(Position { place: cloth.pinned, slide: cloth.puzzle.slack(strip) })
  most = corner(Position { place: cloth.puzzle.width() - 1, slide: 0 })
  Point {
    x: (from.x + offset.x).clamp(least.x, most.x),
    y: (from.y + offset.y).clamp(least.y, most.y),
  }
}

// The part of the loom where every strip has a letter.
pub fn full_rows(puzzle: Puzzle) -> Area {
  width = F64(puzzle.width() - 1) * pitch + strip_width
  Area { x: 0.0, y: 0.0, width, height: F64(puzzle.height()) * row_height }
}

// The whole drawing, with room for the strips to slide both ways.
pub fn whole(puzzle: Puzzle) -> Area {
  slack = List.filled_by(puzzle.width(), strip => puzzle.slack(strip)).max() else 0
  overhang = F64(slack) * row_height + end_margin
  rows = full_rows(puzzle)
  Area {
    x: -side_margin,
    y: -overhang,
    width: rows.width + 2.0 * side_margin,
    height: rows.height + 2.0 * overhang,
  }
}
