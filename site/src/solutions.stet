// Any way of finishing a panel counts, so the test for guessing has to hold for every one of them.
import ./loom { Loom }
import ./puzzle { Puzzle }
import ./words

// However the panel is finished, with its first `pins` strips pinned, no row gives the word away.
pub spec fn is_fair(made: Puzzle, pins: Int) -> Bool {
  every cloth: Loom {
    if is_solution(cloth, made, pins) { is_fair_solution(cloth) }
  }
}

pub spec fn is_solution(cloth: Loom, made: Puzzle, pins: Int) -> Bool {
  identical(cloth.puzzle, made) and cloth.pinned >= pins and cloth.is_solved_by(cloth.lettering)
}

// With the strips laid and lettered like this, no row gives the word away.
pub spec fn is_fair_solution(cloth: Loom) -> Bool {
  opaque
  every place, strip in cloth.order {
    if strip == cloth.puzzle.gap {
      every down, letter in cloth.lettering {
        puzzle.row_keeps_secret(cloth.row_with(down, letter), down, place, cloth.lettering)
      }
    }
  }
}

pub fn are_all_fair(made: Puzzle, pins: Size) -> Bool {
  claim if result { is_fair(made, pins) }

  listed = words.listed(made.width())
  var rows = List<[u8]>()
  for word in listed { rows.push(word) }
  are_fair_from(made, pins, [], List.filled(made.height(), rows))
}

// Tries each way of laying the other strips to the right of those in `laid`. `options` has the
// words that each row could still be.
fn are_fair_from(made: Puzzle, pins: Size, laid: [Size], options: [List<[u8]>]) -> Bool {
  require laid.size <= made.width() and options.size == made.height()
  proved require have_size(options, made.width())
  decreases made.width() - laid.size
  claim if result {
    every cloth: Loom {
      if is_solution(cloth, made, pins) and is_among(cloth, laid, options) {
        is_fair_solution(cloth)
      }
    }
  }

  if options.any(rows => rows.is_empty()) { return true }
  place = laid.size
  if place == made.width() {
    gap = laid.find(made.gap) else return true
    return are_fair_letterings(options, gap)
  }

  for strip in 0..made.width() {
    invariant every cloth: Loom {
      if is_solution(cloth, made, pins)
          and is_among(cloth, laid, options)
          and cloth.order[place] < strip {
        is_fair_solution(cloth)
      }
    }

    if laid.has(strip) or (place < pins and strip != place) { continue }
    longer = laid + [strip]
    for slide in 0..made.slack(strip) + 1 {
      invariant every cloth: Loom {
        if is_solution(cloth, made, pins)
            and is_among(cloth, laid, options)
            and cloth.order[place] == strip
            and cloth.slides[strip] < slide {
          is_fair_solution(cloth)
        }
      }

      if place < pins and slide != made.strips[strip].start { continue }
      left = narrowed(options, made, strip, slide, place)
      prove every cloth: Loom {
        if is_solution(cloth, made, pins)
            and is_among(cloth, laid, options)
            and cloth.order[place] == strip
            and cloth.slides[strip] == slide {
          is_among(cloth, longer, left)
        }
      }

      if not are_fair_from(made, pins, longer, left) { return false }
    }
  }

  true
}

spec fn have_size(options: [List<[u8]>], size: Int) -> Bool {
  every rows in options {
    every row in rows { row.size == size }
  }
}

spec fn is_among(cloth: Loom, laid: [Size], options: [List<[u8]>]) -> Bool {
  laid.is_prefix_of(cloth.order)
    and options.size == cloth.lettering.size
    and every down, letter in cloth.lettering { options[down].has(cloth.row_with(down, letter)) }
}

// The options that are left once a strip is laid in this place.
fn narrowed(
  options: [List<[u8]>],
  made: Puzzle,
  strip: Size,
  slide: Size,
  place: Size,
) -> List<List<[u8]>> {
  require strip < made.width() and slide <= made.slack(strip) and place < made.width()
  require options.size == made.height()
  proved require have_size(options, made.width())
  claim result.size == options.size and have_size(result, made.width())
  claim every down, rows in options {
    every row in rows {
      if strip == made.gap or row[place] == made.strips[strip].letters[slide + down] {
        result[down].has(row)
      }
    }
  }

  if strip == made.gap { return options }
  letters = made.strips[strip].letters[slide..]
  List.filled_by(options.size, down => options[down].filter(row => row[place] == letters[down]))
}

// Every strip has been laid, so a row's options differ only at `gap`.
fn are_fair_letterings(options: [List<[u8]>], gap: Size) -> Bool {
  proved require every rows in options {
    every row in rows { gap < row.size }
  }

  claim if result {
    every word in words.dictionary(options.size) {
      if can_run_down(word, options, gap) { is_fair_lettering(word, options, gap) }
    }
  }

  choices = options.map(rows => rows.map(row => row[gap]))
  for word in words.listed(options.size) {
    if not words.is_spelled_from(word, choices) { continue }
    for down, rows in options {
      if rows.any(row => row[gap] == word[down] and puzzle.gives_away(row, down, gap, word)) {
        return false
      }
    }
  }

  true
}

spec fn can_run_down(word: [u8], options: [List<[u8]>], gap: Size) -> Bool {
  every down, rows in options {
    any row in rows { row.get(gap) == word.get(down) }
  }
}

// No row that this word could run through gives it away.
spec fn is_fair_lettering(word: [u8], options: [List<[u8]>], gap: Size) -> Bool {
  every down, rows in options {
    every row in rows {
      if row.get(gap) == word.get(down) { puzzle.row_keeps_secret(row, down, gap, word) }
    }
  }
}
