// The corners go clockwise, so a point is inside if it's to the right of every edge.
fn covers(shape: Quad, point: Point) -> Bool {
  corners = [shape.top_left, shape.top_right, shape.bottom_right, shape.bottom_left]
  every at, from in corners {
    to = corners[(at + 1) % 4]
    (to.x - from.x) * (point.y - from.y) > (to.y - from.y) * (point.x - from.x)
  }
}

expect covers(cut_of(:pocket).shape, Point { x: 220.0, y: 250.0 })
expect not covers(cut_of(:pocket).shape, Point { x: 220.0, y: 300.0 })

// On the third robe, this is the T of REST.
test "the last letter on the right sleeve's first strip isn't under the right side" {
  sleeve = cut_of(:right_sleeve)
  block = sleeve.shape.cell(0, 4, sleeve.motto_start + 3, sleeve.blocks)
  expect not covers(cut_of(:right_side).shape, block.at(0.5, 0.5))
}

// A letter's patch fills five sixths of its block, and this looks just inside each of its corners.
test "every letter of a word is clear of the other parts, whichever strip it's on" {
  layer = each(0..back_to_front.size)
  part = back_to_front[layer]
  made = cut_of(part)
  expect made.motto_start + part.height <= made.blocks

  place = each(0..part.width)
  for down in 0..part.height {
    block = made.shape.cell(place, part.width, made.motto_start + down, made.blocks)
    for (across, below) in [(0.1, 0.1), (0.9, 0.1), (0.9, 0.9), (0.1, 0.9)] {
      point = block.at(across, below)
      expect not back_to_front[layer + 1..].any(over => covers(cut_of(over).shape, point))
    }
  }
}

expect Part.all.all(part => back_to_front.has(part))
