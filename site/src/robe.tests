expect part_of(0) == :pocket and part_of(6) == :chest and part_of(7) == :pocket
expect robe_of(6) == 0 and robe_of(7) == 1

expect puzzle_for(3) == puzzle_for(3) and puzzle_for(3) != puzzle_for(10)

test "each part of a robe has a puzzle of its size, and a motto of its own" {
  robe = each(0..12)
  var mottoes = Set<Letters>()
  for index, part in Part.all {
    made = puzzle_for(robe * 7 + index)
    expect made.width() == part.width and made.height() == part.height
    mottoes.add(made.missing())
  }

  expect mottoes.size == 7
}

test "a panel starts with its pins in, nothing lettered, and a row that can't be a word" {
  panel = each(0..42)
  start = loom_for(panel)
  expect start.puzzle == puzzle_for(panel) and start.pinned == part_of(panel).pins
  expect start.lettering.all(letter => letter == words.blank)
  expect start.rows().any(row => words.count_fits(row) == 0)
  expect start.order != start.order.sorted()
}
