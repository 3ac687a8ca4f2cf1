import ./samples { letters }

// These work from the word list alone, and share no code with the puzzle's own checks.
fn fillings(row: [u8], gap: Int) -> List<u8> {
  same_but_for_gap = words.listed(row.size).filter(word => {
    word[..gap] == row[..gap] and word[gap + 1..] == row[gap + 1..]
  })

  same_but_for_gap.map(word => word[gap])
}

test "no one row settles the missing strip, and all the rows together do" {
  shape = Shape { width: each(3..=5), height: each(3..=5), slack: 2 }
  var rng = random.new(each(0..3))
  made = generate(shape, rng.sample(words.mottoes(shape.height), 10), 50, edit rng)
    else panic("none was found")
  expect_settled(made, shape)
}

test "a variation's rows are common words, and only settle its missing strip together" {
  shape = Shape { width: 3, height: 3, slack: 1, pins: 1 }
  var rng = random.new(0)
  found = variations(shape, each(words.mottoes(3)), 3, edit rng)
  expect found.size == 3
  for made in found {
    expect_settled(made, shape)
    expect Set.of(made.rows).size == 3 and made.rows.all(row => words.common(3).has(row))
    for across in 0..3 {
      expect made.slack(across) == if across == made.gap { 0 } else { 1 }
    }
  }
}

fn expect_settled(made: Puzzle, shape: Shape) {
  missing = made.missing()
  expect made.width() == shape.width and made.height() == shape.height

  var candidates = words.listed(shape.height)
  for down, row in made.rows {
    fits = fillings(row, made.gap)
    expect 2 <= fits.size <= 6
    expect words.listed(shape.height).count(word => word[down] == row[made.gap]) >= 10
    expect missing.count(letter => row.has(letter)) <= missing.size - 2
    candidates.retain(word => fits.has(word[down]))
  }

  expect candidates == [missing]
}

test "the rows are different common words, and only supplied strips have spare letters" {
  shape = Shape { width: 4, height: 5, slack: each(1, 2) }
  var rng = random.new(each(0..5))
  made = generate(shape, words.mottoes(5), 50, edit rng) else panic("none was found")
  expect Set.of(made.rows).size == 5 and made.rows.all(row => words.common(4).has(row))
  for across, strip in made.strips {
    expect strip.letters.size == if across == made.gap { 5 } else { 5 + shape.slack }
  }
}

test "the generator gives up on mottoes that can't be woven" {
  // Any row would give AJAR away by its J, and QQQQ isn't a word.
  var rng = random.new(0)
  mottoes = [letters("AJAR"), letters("QQQQ")]
  expect generate(Shape { width: 4, height: 4, slack: 1 }, mottoes[..each(0..=2)], 3, edit rng)
    is none
}

test "there are no variations on a motto that can't be woven" {
  // Any row with an E would have all but one of the letters of BEE.
  var rng = random.new(0)
  shape = Shape { width: 3, height: 3, slack: 1 }
  expect variations(shape, letters(each("BEE", "QQQ")), 1, edit rng).is_empty()
}
