import test_tabs
import ./games { game_at }
import ./player { finish_unaided, open_game, rows, saved_game }
import ./samples { letters }

expect part_of(0) == :pocket and part_of(6) == :chest and part_of(7) == :pocket
expect robe_of(6) == 0 and robe_of(7) == 1
expect first_panel_of(6) == 0 and first_panel_of(7) == 7 and first_panel_of(20) == 14

expect puzzle_for(3) == puzzle_for(3) and puzzle_for(3) != puzzle_for(10)

// The pocket is left out, since its search has no rounds to run out of.
test "a part that the generator can't weave has the first robe's puzzle" {
  part = each(1..7)
  expect own_puzzle(70 + part, 0) is none
  expect puzzle_for(70 + part, rounds: 0) == own_puzzle(part, most_rounds)
}

// Having a fifth of the rounds shows that there's plenty of room to spare.
fn expect_own_puzzles(robe: Size) {
  var mottoes = Set<Letters>()
  for index, part in Part.all {
    made = own_puzzle(robe * 7 + index, most_rounds / 5) else panic("{part.title} has no puzzle")
    expect made.width() == part.width and made.height() == part.height
    mottoes.add(made.missing())
  }

  expect mottoes.size == 7
}

test "each part of a robe has a puzzle of its size, and a motto of its own" {
  expect_own_puzzles(each(0..200))
}

test "each part of a far-off robe has a puzzle of its size, and a motto of its own" (robe: u32) {
  set_time_limit(120s)
  expect_own_puzzles(robe)
}

test "a panel starts with its pins in, nothing lettered, and a row that can't be a word" {
  panel = each(0..42)
  start = loom_for(panel)
  expect start.puzzle == puzzle_for(panel) and start.pinned == part_of(panel).pins
  expect start.lettering.all(letter => letter == words.blank)
  expect start.rows().any(row => words.count_fits(row) == 0)
  expect start.order != start.order.sorted()
}

// This pocket's hundredth jumble is a solution.
test "a pocket that has no plainly wrong jumble doesn't start solved" {
  expect not is_plainly_wrong(loom_for(133)) and starts_unsolved(133)
}

fn starts_unsolved(panel: Size) -> Bool { loom_for(panel).finishing_words().is_empty() }

// A pocket can lie in as few as four ways, so it's much the likeliest to go wrong.
test "no pocket starts with its strips where they'd do" {
  set_time_limit(120s)
  hundred = each(0..10)
  for robe in hundred * 100..(hundred + 1) * 100 { expect starts_unsolved(panel_of(robe, :pocket)) }
}

test "no panel of any part starts with its strips where they'd do" (panel: u32) {
  set_time_limit(120s)
  expect starts_unsolved(panel)
}

fn pocket(robe: Size) -> Puzzle { puzzle_for(panel_of(robe, :pocket)) }

expect pocket(0).missing() != pocket(1).missing()

test "SPA, SKI and OUR come together once at most in the first 100 pockets" {
  rows = ["OUR", "SKI", "SPA"].map(letters)
  expect List.filled_by(100, pocket).count(made => made.rows.sorted() == rows) <= 1
}

fn pocket_word(robe: Size) -> Text { pocket(robe).missing().utf8_lossy() }

test "any 21 robes running, of the first 200, have 21 different pocket words" {
  set_time_limit(120s)
  planned = List.filled_by(200, pocket_word)
  for first in 0..=planned.size - 21 { expect Set.of(planned[first..first + 21]).size == 21 }
}

test "any 21 robes running, far in the future, have 21 different pocket words" (first: u32) {
  set_time_limit(120s)
  expect Set.of(List.filled_by(21, later => pocket_word(first + later))).size == 21
}

test "no two of the first 100 pockets have the same rows, in any order" {
  set_time_limit(120s)
  expect Set.of(List.filled_by(100, robe => pocket(robe).rows.sorted())).size == 100
}

test "a reweaving has its part's size, slack and pins, and starts unsolved" (
  panel: u32,
  weavings: u8,
) {
  set_time_limit(120s)
  part = part_of(panel)
  start = reweaving_for(panel, List.filled(1 + weavings, letters("")), [])
  made = start.puzzle
  expect made.width() == part.width and made.height() == part.height and start.pinned == part.pins
  expect every strip in 0..part.width { strip == made.gap or made.slack(strip) == part.slack }
  expect start.finishing_words().is_empty() and made.missing() != puzzle_for(panel).missing()
}

// Three parts share a height, and each can bar its sewn word and its last five.
test "a reweaving is found though as many of its hand are barred as ever can be" {
  set_time_limit(120s)
  panel = each(0..14)
  hand = mottoes_for(panel)
  for first in 0..hand.size {
    barred = (hand + hand)[first..first + 18]
    word = reweaving_for(panel, barred[..1], barred).puzzle.missing()
    expect hand.has(word) and not barred.has(word)
  }
}

test "a pocket is rewoven with every other word before any comes back" {
  var planned: List<Letters> = [letters("ELM")]
  for _ in 1..34 { planned.push(reweaving_for(0, planned, []).puzzle.missing()) }
  expect planned.sorted() == words.mottoes(3).sorted()
}

fn strips_of(made: Puzzle) -> Text {
  made.strips.map(strip => strip.letters.utf8_lossy()).join(" ")
}

expect not strips_of(puzzle_for(panel_of(57, :skirt))).contains("RAPE")

// These are as they've been released, and a change to the generator mustn't disturb them.
test "the first robe's puzzles stay as they are" {
  expect Part.all.map(part => strips_of(first_robe_puzzle(part))) == [
    "EAIG ERLU ELM",
    "TDSED HAND EMAIG MPGTE",
    "LLPPNF OOOAAL SNOW RRTYKN",
    "JFVCZH REOIOW SOELNS GRACE",
    "TSVSD HCAHA EOLAA SOUL HETEL",
    "TBCPFMM ITLALEO INUDDOR OINEKIE GLEAM",
    "OTCDSCS IIEOHCL PVNWCAN IGEOLER CORAL",
  ]
}

test "robe 10's skirt and robe 35's pocket start and finish as they were released" with test_tabs {
  set_time_limit(120s)
  (panel, start, finish) = each(
    (panel_of(9, :skirt), "_VUIL _EEET _AVRE _NRCH _AUCD", "CUBIC LEVEL OVERT TRACE HUNCH"),
    (panel_of(34, :pocket), "_KT _EW _MR", "OWL ARK THE"),
  )

  tab = open_game(game_at(panel))
  expect rows(tab) == start
  finish_unaided(tab)
  expect rows(tab) == finish and saved_game(tab).is_done()
}
