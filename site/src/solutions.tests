import random
import ./generator { Shape }
import ./puzzle { Strip }
import ./robe
import ./samples { letters, strip }
import ./words { Letters }

// This was panel 30. It can also be finished as BOIL, TRIO, SPUN and SLAG, with LONG down them.
test "a puzzle is discarded if an unplanned solution gives its word away" {
  strips = [strip("BTSSPF", 0), strip("AEORPL", 2), strip("RSIIUA", 1), strip("SONG", 0)]
  made = Puzzle.checked(["BOSS", "TRIO", "SPIN", "SLUG"].map(letters), strips, 3)
    else panic("its plan is valid")
  expect puzzle.gives_away("BOIL", 0, 3, "LONG")
  expect not are_all_fair(made, 1) and robe.puzzle_for(30) != made

  // That solution slides the third strip, so it's out of reach if three are pinned.
  expect not are_all_fair(made, 2) and are_all_fair(made, 3)
}

// A plain model, which lays the strips in every way and tries every word down the missing one.
data Laid { strip: Size, slide: Size }
data Solution { rows: List<Letters>, gap: Size, word: Letters }

// Each listed word, with each of its letters blanked in turn.
const gapped = Set.of([3, 4, 5].flat_map(size => words.listed(size).flat_map(blanked)))

fn blanked(word: Letters) -> List<Letters> {
  List.filled_by(word.size, gap => puzzle.without(word, gap))
}

fn all_solutions(made: Puzzle, pins: Size) -> List<Solution> {
  var laid = List.filled_by(pins, at => Laid { strip: at, slide: made.strips[at].start })
  var found = List<Solution>()
  lay_rest(made, edit laid, edit found)
  found
}

fn lay_rest(made: Puzzle, edit laid: List<Laid>, edit found: List<Solution>) {
  if laid.size == made.width() { return letter_it(made, laid, edit found) }
  for next in 0..made.width() {
    if laid.any(one => one.strip == next) { continue }
    for slide in 0..=made.slack(next) {
      laid.push(Laid { strip: next, slide })
      lay_rest(made, edit laid, edit found)
      _ = laid.pop()
    }
  }
}

fn letter_it(made: Puzzle, laid: [Laid], edit found: List<Solution>) {
  gap = laid.find_where(one => one.strip == made.gap) else panic("every strip is laid")
  var rows = List<Letters>()
  for down in 0..made.height() {
    row = laid.map(one => made.strips[one.strip].letters[one.slide + down])
    if not gapped.has(puzzle.without(row, gap)) { return }
    rows.push(row)
  }

  choices = rows.map(row => words.fillings(row, gap))
  for word in words.listed(made.height()) {
    if not words.is_spelled_from(word, choices) { continue }
    for down, letter in word { rows[down][gap] = letter }
    found.push(Solution { rows: copy rows, gap, word })
  }
}

fn is_given_away(found: Solution) -> Bool {
  any down, row in found.rows { puzzle.gives_away(row, down, found.gap, found.word) }
}

// The proof says that nothing unfair is let through, and this shows that nothing fair is refused.
test "the search agrees with trying everything" {
  // With every strip pinned, the generator only looks at the planned solution.
  size = each(3, 4)
  shape = Shape { width: size, height: size, slack: 2, pins: size }
  var rng = random.new(size), answers = Set<Bool>()
  for _ in 0..20 {
    made = generator.generate(shape, rng.sample(words.mottoes(size), 10), 50, edit rng)
      else panic("none was found")
    for pins in 0..=2 {
      expected = not all_solutions(made, pins).any(is_given_away)
      expect are_all_fair(made, pins) == expected
      answers.add(expected)
    }
  }

  expect answers.size == 2
}

test "no solution is given away, and only five of the first 280 panels have an unplanned one" {
  set_time_limit(120s)
  number = each(0..40)
  for part in robe.Part.all {
    panel = robe.panel_of(number, part)
    made = robe.puzzle_for(panel)
    found = all_solutions(made, part.pins)
    expect not found.is_empty() and not found.any(is_given_away)

    is_unplanned = found.any(one => one.rows != made.rows or one.gap != made.gap)
    expect is_unplanned == [70, 86, 147, 205, 268].has(panel)
  }
}
