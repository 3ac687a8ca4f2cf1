// What the cloth says so far. This only looks at what the player can see, and never at the answer.
import ./loom { Loom }
import ./words { Letters, blank }

// An open row has a blank, and that many letters would make it a word.
pub type Verdict = no_word | open(fits: Int) | word

// A row's thread runs from the left for `reach` letters, which is as far as they could begin a
// word.
pub data RowReading { letters: Letters, reach: Int, verdict: Verdict }

pub fn read_rows(cloth: Loom) -> List<RowReading> {
  cloth.rows().map(row => RowReading { letters: row, reach: words.reach(row), verdict: judge(row) })
}

fn judge(row: [u8]) -> Verdict {
  fits = words.count_fits(row)
  if fits == 0 { :no_word } else if row.has(blank) { :open(fits) } else { :word }
}

pub type Stage =
  // Some row can't be a word, whatever is lettered.
  | arranging
  // Each row could be a word, but not with a word running down the missing strip too.
  | dead_end
  // From here on, the panel can be finished without moving a strip.
  | lettering
  | wrong_row(Letters)
  | wrong_strip
  | finished

pub fn stage(cloth: Loom) -> Stage {
  if cloth.is_finished() { return :finished }

  rows = cloth.rows()
  gap = cloth.position(cloth.puzzle.gap).place
  choices = rows.map(row => words.fillings(row, gap))
  if choices.any(letters => letters.is_empty()) { return :arranging }
  if not words.listed(rows.size).any(word => words.is_spelled_from(word, choices)) {
    return :dead_end
  }

  if rows.first_where(row => not row.has(blank) and not words.is_listed(row)) is some(row) {
    return :wrong_row(row)
  }

  if cloth.lettering.has(blank) { :lettering } else { :wrong_strip }
}
