// The shape of each part in the drawing of a robe, which is 440 wide.
import ./layout { Point }
import ./robe { Part }

pub data Quad { top_left: Point, top_right: Point, bottom_right: Point, bottom_left: Point }

// Each of a part's strips is `blocks` long, and the motto begins `motto_start` blocks down.
pub data Cut { shape: Quad, blocks: Int, motto_start: Int }

pub table cut_of(part: Part) -> Cut {
  :pocket       => cut([(187, 218), (253, 218), (250, 288), (190, 288)], 3, 0)
  :left_sleeve  => cut([(22, 70), (112, 60), (99, 222), (22, 284)], 8, 2)
  :right_sleeve => cut([(328, 60), (418, 70), (418, 284), (341, 222)], 8, 2)
  :left_side    => cut([(112, 60), (170, 50), (156, 444), (82, 432)], 16, 9)
  :right_side   => cut([(270, 50), (328, 60), (358, 432), (284, 444)], 16, 9)
  :skirt        => cut([(163, 247), (277, 247), (284, 444), (156, 444)], 8, 2)
  :chest        => cut([(170, 50), (270, 50), (277, 247), (163, 247)], 10, 3)
}

// Each part overlaps those that come before it.
pub const back_to_front: List<Part> = [
  :left_sleeve, :right_sleeve, :left_side, :right_side, :skirt, :chest, :pocket,
]

fn cut(corners: [(Int, Int)], blocks: Int, motto_start: Int) -> Cut {
  [top_left, top_right, bottom_right, bottom_left] =
    corners.map(((x, y)) => Point { x: F64(x), y: F64(y) }) else panic("a part has four corners")
  Cut { shape: Quad { top_left, top_right, bottom_right, bottom_left }, blocks, motto_start }
}

fn between(from: Point, to: Point, share: F64) -> Point {
  Point { x: from.x + (to.x - from.x) * share, y: from.y + (to.y - from.y) * share }
}

// The point that's these shares of the way across and down.
pub fn Quad.at(self, across: F64, down: F64) -> Point {
  between(
    between(@top_left, @top_right, across),
    between(@bottom_left, @bottom_right, across),
    down,
  )
}

// One cell of a grid that's stretched over the shape, so that strips flare as the cloth does.
pub fn Quad.cell(self, column: Int, columns: Int, row: Int, rows: Int) -> Quad {
  (left, right) = (F64(column) / F64(columns), F64(column + 1) / F64(columns))
  (top, bottom) = (F64(row) / F64(rows), F64(row + 1) / F64(rows))
  Quad {
    top_left: @at(left, top),
    top_right: @at(right, top),
    bottom_right: @at(right, bottom),
    bottom_left: @at(left, bottom),
  }
}

// The corners, for a <polygon>.
pub fn Quad.points(self) -> Text {
  [@top_left, @top_right, @bottom_right, @bottom_left].map(at => "{at.x},{at.y}").join(" ")
}

// A transform that lays a square, centered on the origin, over the shape as nearly as it can.
pub fn Quad.fit_square(self, side: F64) -> Text {
  (middle, right, bottom) = (@at(0.5, 0.5), @at(1.0, 0.5), @at(0.5, 1.0))
  across = "{right.x - middle.x} {right.y - middle.y}"
  down = "{bottom.x - middle.x} {bottom.y - middle.y}"
  "matrix({across} {down} {middle.x} {middle.y}) scale({2.0 / side})"
}
