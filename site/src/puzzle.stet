// A puzzle, and the test for guessing. The only way to get one is to pass these checks, which are
// of its planned solution alone. vetting.stet has all that's asked of a new one.
import json { Json }
import ./words { Letters }

// A row's answer has to leave at least this many words that the missing strip could be.
const fewest_candidates = 10

// In the finished panel, the letter at `start` lies in the top row.
pub data Strip { letters: Letters, start: Size }
pub Strip is Json

// The strips are in their finished order. The one at `gap` is the missing one, so its letters are
// the answer and are never supplied.
pub type Puzzle {
  pub readonly rows: List<Letters>,
  pub readonly strips: List<Strip>,
  pub readonly gap: Size,
}
  claim @gap < @strips.size and @strips[@gap].letters.size == @rows.size
  claim every strip in @strips { strip.start + @rows.size <= strip.letters.size }
  claim every row in @rows { row.size == @strips.size }
  // It has a solution: the strips spell the rows, and the rows and the missing strip are words.
  // allow(slow-guard): this looks at each letter once.
  claim every down, row in @rows {
    every across, strip in @strips { strip.letters[strip.start + down] == row[across] }
  }
  claim every row in @rows { words.is_listed(row) }
  claim words.is_listed(@strips[@gap].letters)
  // No single row gives the missing strip away, allowing that a saved puzzle may have been made
  // before a word was withdrawn. `Puzzle.checked` makes no such allowance for a new one.
  claim every down, row in @rows { not always_gave_away(row, down, @gap, @strips[@gap].letters) }

pub Puzzle is Json

// Whatever `gives_away` may come to say, the missing word can never be copied out of one row.
pub proof fn no_row_holds_the_missing_word(puzzle: Puzzle) {
  claim every row in puzzle.rows {
    any letter in puzzle.missing() { not row.has(letter) }
  }
}

// Every row of every new puzzle passes each of the three tests, as README.md words them.
pub proof fn no_row_is_a_giveaway(puzzle: Puzzle, down: Size) {
  require is_valid_plan(puzzle.rows, puzzle.strips, puzzle.gap) and down < puzzle.height()

  spec row = puzzle.rows[down]
  claim lacks_two_letters(row, puzzle.missing())
  claim takes_another_letter(row, puzzle.gap)
  claim leaves_ten_words(puzzle.missing()[down], down, puzzle.height())
}

// Returns none unless these make a valid plan.
pub fn Puzzle.checked(take rows: List<Letters>, take strips: List<Strip>, gap: Size) -> Puzzle? {
  claim (result is not none) == is_valid_plan(old rows, old strips, gap)
  claim if result is some(made) {
    made.rows == old rows and made.strips == old strips and made.gap == gap
  }

  missing = try strips.get(gap)
  if missing.letters.size != rows.size or not words.is_listed(missing.letters) { return none }
  if strips.any(strip => strip.start + rows.size > strip.letters.size) { return none }
  if rows.any(row => row.size != strips.size or not words.is_listed(row)) { return none }

  for down, row in rows {
    if gives_away(row, down, gap, missing.letters) { return none }
    for across, strip in strips {
      if strip.letters[strip.start + down] != row[across] { return none }
    }
  }

  Puzzle { rows, strips, gap }
}

// The strips spell the rows, those and the missing strip are words, and no row gives the word away.
spec fn is_valid_plan(rows: [Letters], strips: [Strip], gap: Size) -> Bool {
  missing = strips.get(gap)?.letters else return false
  missing.size == rows.size and words.is_word(missing) and every down, row in rows {
    row.size == strips.size
      and words.is_word(row)
      and row_keeps_secret(row, down, gap, missing)
      and every across, strip in strips { strip.letters.get(strip.start + down) == row[across] }
  }
}

pub fn Puzzle.width(self) -> Size { @strips.size }
pub fn Puzzle.height(self) -> Size { @rows.size }
pub fn Puzzle.missing(self) -> [u8] { @strips[@gap].letters }

// How far a strip can slide and still cross every row.
pub fn Puzzle.slack(self, strip: Size) -> Size { @strips[strip].letters.size - @rows.size }

// The test for guessing, as README.md words it. The code below is proved to agree with this.
pub spec fn row_keeps_secret(row: [u8], down: Size, gap: Size, missing: [u8]) -> Bool {
  lacks_two_letters(row, missing)
    and takes_another_letter(row, gap)
    and leaves_ten_words(row.get(gap), down, missing.size)
}

// A letter that the word has twice counts as two.
spec fn lacks_two_letters(row: [u8], word: [u8]) -> Bool {
  any second in 0..word.size {
    not row.has(word[second]) and any first in 0..second { not row.has(word[first]) }
  }
}

spec fn takes_another_letter(row: [u8], gap: Size) -> Bool {
  gap < row.size and any other: u8 {
    other != row[gap] and words.is_word(row.with_item_at(gap, other))
  }
}

spec fn leaves_ten_words(letter: u8?, at: Size, size: Size) -> Bool {
  words.dictionary(size).count(word => word.get(at) == letter) >= 10
}

// Whether someone who had only this row, which is `down` from the top, could guess the missing
// word.
pub fn gives_away(row: [u8], down: Size, gap: Size, missing: [u8]) -> Bool {
  require gap < row.size and down < missing.size
  claim result == not row_keeps_secret(row, down, gap, missing)

  nearly_spells(row, missing)
    or forces_letter(row, gap)
    or leaves_few_words(row[gap], down, missing.size)
}

// Whether the row would give the word away even if every withdrawn word were listed again.
fn always_gave_away(row: [u8], down: Size, gap: Size, missing: [u8]) -> Bool {
  require gap < row.size and down < missing.size
  claim if result { not row_keeps_secret(row, down, gap, missing) }

  took_another = words.withdrawn(row.size).any(word => without(word, gap) == without(row, gap))
  lost = words.withdrawn(missing.size).count(word => word[down] == row[gap])
  nearly_spells(row, missing)
    or (forces_letter(row, gap) and not took_another)
    or words.count_with(row[gap], down, missing.size) + lost < fewest_candidates
}

// The row has all of the word's letters, or all but one, in any order.
fn nearly_spells(row: [u8], word: [u8]) -> Bool {
  claim result == not lacks_two_letters(row, word)

  word.count(letter => not row.has(letter)) < 2
}

// Only one letter fits the row's gap, so it could be filled in without a look at the other rows.
fn forces_letter(row: [u8], gap: Size) -> Bool {
  require gap < row.size
  claim result == not takes_another_letter(row, gap)

  other = words.fillings(row, gap).first_where(letter => letter != row[gap]) else return true
  prove words.is_word(row.with_item_at(gap, other))
  false
}

// Hardly any words have this letter in this place, as with a J that comes third.
fn leaves_few_words(letter: u8, at: Size, size: Size) -> Bool {
  require at < size
  claim result == not leaves_ten_words(letter, at, size)

  words.count_with(letter, at, size) < fewest_candidates
}

// The row with a blank at `gap`.
pub fn without(row: [u8], gap: Size) -> Letters {
  var pattern: Letters = row
  pattern[gap] = words.blank
  pattern
}
