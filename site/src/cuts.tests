// The corners go clockwise, so a point is inside if it's to the right of every edge.
fn covers(shape: Quad, point: Point) -> Bool {
  corners = [shape.top_left, shape.top_right, shape.bottom_right, shape.bottom_left]
  every at, from in corners {
    to = corners[(at + 1) % 4]
    (to.x - from.x) * (point.y - from.y) > (to.y - from.y) * (point.x - from.x)
  }
}

expect covers(cut_of(:pocket).shape, Point { x: 220.0, y: 250.0 })
expect not covers(cut_of(:pocket).shape, Point { x: 220.0, y: 300.0 })

// On the third robe, this is the T of REST.
test "the last letter on the right sleeve's first strip isn't under the right side" {
  sleeve = cut_of(:right_sleeve)
  block = sleeve.shape.cell(0, 4, sleeve.motto_start + 3, sleeve.blocks)
  expect not covers(cut_of(:right_side).shape, block.at(0.5, 0.5))
}
