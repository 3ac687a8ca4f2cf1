// What the cloth says so far. This only looks at what the player can see, and never at the answer.
import ./loom { Loom }
import ./words { Letters, blank }

// An open row has a blank, and that many letters would make it a word.
pub type Verdict = no_word | open(fits: Int) | word

// A row's thread runs from the left for `reach` letters, which is as far as they could begin a
// word.
pub data RowReading { letters: Letters, reach: Int, verdict: Verdict }

pub fn read_rows(cloth: Loom) -> List<RowReading> {
  claim result.size == cloth.puzzle.height()
  claim every down, found in result {
    found.letters == cloth.row_with(down, cloth.lettering[down])
      and words.is_reach(found.letters, found.reach)
      and is_verdict(found.letters, found.verdict)
  }

  // A thread gets all the way across just when its knot isn't a cross.
  claim every found in result {
    (found.reach == found.letters.size) == (found.verdict != :no_word) or found.letters.is_empty()
  }

  cloth.rows().map(row => RowReading { letters: row, reach: words.reach(row), verdict: judge(row) })
}

spec fn is_verdict(row: [u8], verdict: Verdict) -> Bool {
  listed = words.dictionary(row.size)
  match verdict {
    :no_word => every word in listed { not words.could_become(row, word) }
    :open(fits) =>
      row.has(blank) and 0 < fits and fits == listed.count(word => words.could_become(row, word))
    :word => not row.has(blank) and words.is_word(row)
  }
}

fn judge(row: [u8]) -> Verdict {
  claim is_verdict(row, result)

  fits = words.count_fits(row)
  if fits == 0 { :no_word } else if row.has(blank) { :open(fits) } else { :word }
}

pub type Stage =
  // Some row can't be a word, whatever is lettered.
  | arranging
  // Each row could be a word, but not with a word running down the missing strip too.
  | dead_end
  // From here on, the panel can be finished without moving a strip.
  | lettering
  | wrong_row(Letters)
  | wrong_strip
  | finished

pub fn stage(cloth: Loom) -> Stage {
  // Nobody is sent to move strips that would do, or left to letter strips that won't.
  claim (result is not :arranging | :dead_end) == cloth.can_finish_as_laid()

  claim (result == :finished) == cloth.is_solved_by(cloth.lettering)
  claim (result == :arranging)
    == any down in 0..cloth.puzzle.height() { not can_be_word(cloth, down) }
  claim match result {
    :lettering => cloth.lettering.has(blank)
      and every down in 0..cloth.puzzle.height() { not is_wrong_row(cloth, down) }
    :wrong_row(row) => any down in 0..cloth.puzzle.height() {
      is_wrong_row(cloth, down) and row == cloth.row_with(down, cloth.lettering[down])
    }
    :wrong_strip => not words.is_word(cloth.lettering) and every down, letter in cloth.lettering {
      letter != blank and words.is_word(cloth.row_with(down, letter))
    }
    else => true
  }

  proof cloth.planned_word_fits_stitches()
  if cloth.is_finished() {
    prove every down, letter in cloth.lettering {
      words.is_word(cloth.row_with(down, letter)) and can_be_word(cloth, down)
    }

    return :finished
  }

  rows = cloth.rows()
  choices = cloth.gap_fillings()
  if choices.any(letters => letters.is_empty()) { return :arranging }
  prove every down, letters in choices {
    letters.has(letters[0])
      and words.is_word(cloth.row_with(down, letters[0]))
      and can_be_word(cloth, down)
  }

  if not words.listed(rows.size).any(word => words.is_spelled_from(word, choices)) {
    return :dead_end
  }

  for down, row in rows {
    if cloth.lettering[down] != blank and not words.is_listed(row) { return :wrong_row(row) }
  }

  if cloth.lettering.has(blank) { :lettering } else { :wrong_strip }
}

spec fn can_be_word(cloth: Loom, down: Int) -> Bool {
  require 0 <= down < cloth.puzzle.height()

  any letter: u8 { words.is_word(cloth.row_with(down, letter)) }
}

spec fn is_wrong_row(cloth: Loom, down: Int) -> Bool {
  require 0 <= down < cloth.puzzle.height()

  letter = cloth.lettering[down]
  letter != blank and not words.is_word(cloth.row_with(down, letter))
}
