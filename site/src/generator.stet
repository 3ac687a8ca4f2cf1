// Proposes puzzles at random. Nothing here has to be trusted, since `Puzzle.checked` and
// `solutions.are_all_fair` decide.
import random { Rng }
import ./puzzle { Puzzle, Strip }
import ./solutions
import ./words { Letters }

// A row such as _ILL takes so many letters that it's no help in finding the missing word.
const most_fits = 6

const attempts_per_motto = 40

// A supplied strip has `slack` more letters than the panel has rows, so it can slide that far.
// `pins` is how many strips the player won't be able to move.
pub data Shape { width: Size, height: Size, slack: Size, pins: Size = 0 }

// Makes a puzzle whose missing strip reads one of the mottoes. The earlier ones are tried first.
// Each round tries them all, and the result is none if no round finds one.
pub fn generate(shape: Shape, mottoes: [Letters], rounds: Size, edit rng: Rng) -> Puzzle? {
  require shape.width > 0
  claim if result is some(made) { solutions.is_fair(made, shape.pins) }

  for _ in 0..rounds {
    gap = rng.below(shape.width)
    choices = row_choices(shape.width, gap)
    for motto in mottoes {
      if build_around(motto, gap, choices, shape, edit rng) is some(found) { return found }
    }
  }

  none
}

// A word that could be a row, with all the letters that would fit its gap.
data RowChoice { word: Letters, fits: Letters }

fn row_choices(width: Size, gap: Size) -> List<RowChoice> {
  require gap < width
  claim every choice in result { choice.word.size == width }
  claim never panics

  var fits = Map<Letters, Letters>()
  for word in words.listed(width) {
    fits.get_or_insert(puzzle.without(word, gap), []).push(word[gap])
  }

  choices = words.common(width)
    .map(word => RowChoice { word, fits: fits.get(puzzle.without(word, gap)) else [] })
  choices.filter(choice => 2 <= choice.fits.size <= most_fits)
}

fn build_around(
  motto: Letters,
  gap: Size,
  choices: [RowChoice],
  shape: Shape,
  edit rng: Rng,
) -> Puzzle? {
  require gap < shape.width and every choice in choices { choice.word.size == shape.width }
  claim if result is some(made) { solutions.is_fair(made, shape.pins) }
  claim never panics except ["deep recursion"]

  crossing = motto.map(letter => choices.filter(choice => choice.word[gap] == letter))
  rivals = words.listed(motto.size).filter(word => word != motto)

  prove every options in crossing {
    every choice in options { choice.word.size == shape.width }
  }

  for _ in 0..attempts_per_motto {
    var picked = List<RowChoice>()
    for at, options in crossing {
      invariant picked.size == at and every choice in picked { choice.word.size == shape.width }

      picked.push(try rng.choice(options))
    }

    // Though no row settles the missing word alone, all of them together should.
    fits = picked.map(choice => choice.fits)
    if rivals.any(rival => words.is_spelled_from(rival, fits)) { continue }
    rows = picked.map(choice => choice.word)
    if Set.of(rows).size < rows.size { continue }

    strips = cut_strips(rows, gap, shape, edit rng)
    found = Puzzle.checked(rows, strips, gap) else continue
    if solutions.are_all_fair(found, shape.pins) { return found }
  }

  none
}

// The spare letters come from the same column of other words, so that they look as if they belong.
fn cut_strips(rows: [Letters], gap: Size, shape: Shape, edit rng: Rng) -> List<Strip> {
  require every row in rows { row.size == shape.width }
  claim never panics

  decoys = words.common(shape.width)
  var strips = List<Strip>()
  for across in 0..shape.width {
    spare = rng.sample(decoys, if across == gap { 0 } else { shape.slack })
    start = rng.between(0, spare.size)
    stacked = spare[..start] + rows + spare[start..]
    strips.push(Strip { letters: stacked.map(word => word[across]), start })
  }

  strips
}
