import ./robe
import ./samples { oar_puzzle, rows_of }

fn lettered(word: Str) -> Loom {
  var loom = Loom(oar_puzzle())
  loom.move(0, Position { place: 0, slide: 1 })
  for down, letter in word.bytes { loom.write(down, letter) }
  loom
}

test "a strip slides, and passes others, which keep their order" {
  var loom = Loom(oar_puzzle())
  expect rows_of(loom) == "P_G D_T H_Y"
  loom.move(2, Position { place: 2, slide: 1 })
  expect rows_of(loom) == "P_T D_Y H_E"
  loom.move(2, Position { place: 0, slide: 1 })
  expect rows_of(loom) == "TP_ YD_ EH_"
  loom.move(2, Position { place: 1, slide: 0 })
  expect rows_of(loom) == "PG_ DT_ HY_"
}

test "a strip stops at the edges, and the missing one can't slide" {
  var loom = Loom(oar_puzzle())
  loom.move(2, Position { place: -4, slide: 9 })
  expect loom.position(2) == Position { place: 0, slide: 2 }
  loom.move(0, Position { place: 7, slide: -1 })
  expect loom.position(0) == Position { place: 2, slide: 0 }
  loom.move(1, Position { place: 0, slide: 1 })
  expect loom.position(1) == Position { place: 0, slide: 0 }
}

expect lettered("OAR").is_finished()
expect not lettered("OA").is_finished()

// DIG, HOT and FLY are words, but IOL isn't.
expect not lettered("IOL").is_finished()

// OAK is a word, and so are DOG and HAT, but FKY isn't. With EAR, it's the top row that fails.
expect not lettered("OAK").is_finished() and not lettered("EAR").is_finished()

// Words that the generator didn't think of count too.
expect lettered("OIL").is_finished()

test "after any moves, each column is an unbroken run of a different strip" (
  moves: List<(u8, i8, i8)>,
) {
  var loom = Loom(largest)
  for (strip, place, slide) in moves {
    loom.move(strip % 5, Position { place: place % 7, slide: slide % 4 })
  }

  expect loom.order.sorted() == [0, 1, 2, 3, 4]
  for place, strip in loom.order {
    column = loom.rows().map(row => row[place])
    expect if strip == largest.gap {
      column == "_____"
    } else {
      largest.strips[strip].letters.contains(column)
    }
  }
}

test "each hint mends the first thing that's wrong" {
  var loom = Loom(oar_puzzle())
  loom.move(0, Position { place: 2, slide: 0 })
  loom.move(2, Position { place: 1, slide: 1 })
  loom.take_hint()
  expect rows_of(loom) == "D_T H_Y F_E" and loom.pinned == 1

  // The missing strip is already in its place, so this hint goes on to the next.
  loom.take_hint()
  expect rows_of(loom) == "D_G H_T F_Y" and loom.pinned == 3

  loom.write(0, 'O')
  loom.write(1, 'U')
  loom.take_hint()
  expect rows_of(loom) == "DOG HAT F_Y" and loom.stitched == 2
  loom.take_hint()
  expect loom.is_finished()
}

// This isn't the planned way, but ROE or RUE would finish it.
test "a hint for another layout mends a letter of the nearest word, and pins nothing" {
  var loom = lettered("IU")
  loom.move(2, Position { place: 2, slide: 2 })
  loom.take_hint()
  expect rows_of(loom) == "DRY HUE F_N" and loom.pinned == 0 and loom.stitched == 0
}

test "pins and stitches hold" {
  var loom = Loom(oar_puzzle())
  loom.take_hint()
  loom.move(0, Position { place: 2, slide: 0 })
  loom.move(2, Position { place: 0, slide: 0 })
  expect rows_of(loom) == "DG_ HT_ FY_"

  loom.take_hint()
  loom.take_hint()
  loom.write(0, 'I')
  expect rows_of(loom) == "DOG H_T F_Y"
}

test "going back brings back every strip and letter, but for what the tailor has fixed since" {
  var earlier = lettered("QUX")
  earlier.move(0, Position { place: 2, slide: 0 })
  earlier.move(2, Position { place: 0, slide: 2 })
  expect rows_of(earlier) == "YQP EUD NXH"

  (hints, expected) =
    each((0, "YQP EUD NXH"), (1, "DYQ HEU FNX"), (2, "DQG HUT FXY"), (3, "DOG HUT FXY"))
  var loom = Loom(oar_puzzle())
  loom.move(2, Position { place: 2, slide: 1 })
  loom.move(0, Position { place: 1, slide: 0 })
  for _ in 0..hints { loom.take_hint() }
  help = (loom.pinned, loom.stitched)
  loom.go_back(earlier)
  expect rows_of(loom) == expected and (loom.pinned, loom.stitched) == help
}

test "hints finish a panel from any layout, and leave one that would do as it is" (
  moves: List<(u8, u8, u8)>,
  guesses: [u8; 3],
) {
  var loom = Loom(oar_puzzle())
  for (strip, place, slide) in moves {
    loom.move(strip % 3, Position { place: place % 3, slide: slide % 3 })
  }

  for down, guess in guesses { loom.write(down, "_AEILOR".bytes[guess % 7]) }
  before = copy loom
  would_do = not loom.finishing_words().is_empty()
  for _ in 0..if would_do { 3 } else { 6 } {
    if not loom.is_finished() { loom.take_hint() }
  }

  expect loom.is_finished()
  if would_do {
    expect loom.order == before.order and loom.slides == before.slides
  }
}

const largest = robe.puzzle_for(6)
