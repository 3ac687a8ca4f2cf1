const shape = Shape { width: 3, height: 3, slack: 1, pins: 1 }

expect mottoes.size > word_rest and Set.of(mottoes).size == mottoes.size

// Two mottoes with the same letters could be woven from the same rows.
expect Set.of(mottoes.map(motto => motto.sorted())).size == mottoes.size

test "each motto has a variation for every lap" {
  motto = each(mottoes)
  var rng = random.new(0)
  made = generator.variations(shape, motto, fresh_laps, edit rng)
  expect Set.of(made.map(one => one.rows.sorted())).size == fresh_laps
  expect made.all(one => one.missing() == motto)
}

test "no lap has the order of the one before" (lap: u16) {
  first = Int(lap) * deck.size
  expect any turn in 0..deck.size { card_for(first + turn) != card_for(first + deck.size + turn) }
}
