// A puzzle, and what makes one fair. The only way to get one is to pass these checks.
import json { Json }
import ./words { Letters }

// A row's answer has to leave at least this many words that the missing strip could be.
const fewest_candidates = 10

// In the finished panel, the letter at `start` lies in the top row.
pub data Strip { letters: Letters, start: Size }
pub Strip is Json

// The strips are in their finished order. The one at `gap` is the missing one, so its letters are
// the answer and are never supplied.
pub type Puzzle {
  pub readonly rows: List<Letters>,
  pub readonly strips: List<Strip>,
  pub readonly gap: Size,
}
  claim @gap < @strips.size and @strips[@gap].letters.size == @rows.size
  claim every strip in @strips { strip.start + @rows.size <= strip.letters.size }
  claim every row in @rows { row.size == @strips.size }
  // It has a solution: the strips spell the rows, and the rows and the missing strip are words.
  // allow(slow-guard): this looks at each letter once.
  claim every down, row in @rows {
    every across, strip in @strips { strip.letters[strip.start + down] == row[across] }
  }
  claim every row in @rows { words.is_listed(row) }
  claim words.is_listed(@strips[@gap].letters)
  // No single row gives the missing strip away.
  claim every down, row in @rows { not gives_away(row, down, @gap, @strips[@gap].letters) }

pub Puzzle is Json

// Whatever `gives_away` may come to say, the missing word can never be copied out of one row.
pub proof fn no_row_holds_the_missing_word(puzzle: Puzzle) {
  claim every row in puzzle.rows {
    any letter in puzzle.missing() { not row.has(letter) }
  }
}

// Returns none unless these make a fair puzzle that can be solved.
pub fn Puzzle.checked(take rows: List<Letters>, take strips: List<Strip>, gap: Size) -> Puzzle? {
  missing = try strips.get(gap)
  if missing.letters.size != rows.size or not words.is_listed(missing.letters) { return none }
  if strips.any(strip => strip.start + rows.size > strip.letters.size) { return none }
  if rows.any(row => row.size != strips.size or not words.is_listed(row)) { return none }

  for down, row in rows {
    if gives_away(row, down, gap, missing.letters) { return none }
    for across, strip in strips {
      if strip.letters[strip.start + down] != row[across] { return none }
    }
  }

  Puzzle { rows, strips, gap }
}

pub fn Puzzle.width(self) -> Size { @strips.size }
pub fn Puzzle.height(self) -> Size { @rows.size }
pub fn Puzzle.missing(self) -> [u8] { @strips[@gap].letters }

// How far a strip can slide and still cross every row.
pub fn Puzzle.slack(self, strip: Size) -> Size { @strips[strip].letters.size - @rows.size }

// Whether someone who had only this row, which is `down` from the top, could guess the missing
// word.
pub fn gives_away(row: [u8], down: Size, gap: Size, missing: [u8]) -> Bool {
  nearly_spells(row, missing)
    or forces_letter(row, gap)
    or leaves_few_words(row[gap], down, missing.size)
}

// The row has all of the word's letters, or all but one, in any order.
fn nearly_spells(row: [u8], word: [u8]) -> Bool { word.count(letter => not row.has(letter)) < 2 }

// Only one letter fits the row's gap, so it could be filled in without a look at the other rows.
fn forces_letter(row: [u8], gap: Size) -> Bool { words.count_fits(without(row, gap)) < 2 }

// Hardly any words have this letter in this place, as with a J that comes third.
fn leaves_few_words(letter: u8, at: Size, size: Size) -> Bool {
  var known = List.filled(size, words.blank)
  known[at] = letter
  words.count_fits(known) < fewest_candidates
}

// The row with a blank at `gap`.
pub fn without(row: [u8], gap: Size) -> Letters {
  var pattern: Letters = row
  pattern[gap] = words.blank
  pattern
}
