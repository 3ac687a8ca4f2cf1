// Proposes puzzles at random. Nothing here has to be trusted, since `Puzzle.checked` and
// `vetting.accepts` decide.
import random { Rng }
import ./puzzle { Puzzle, Strip }
import ./vetting
import ./words { Letters }

// A row such as _ILL takes so many letters that it's no help in finding the missing word.
const most_fits = 6

const attempts_per_motto = 40

// A supplied strip has `slack` more letters than the panel has rows, so it can slide that far.
// `pins` is how many strips the player won't be able to move.
pub data Shape { width: Size, height: Size, slack: Size, pins: Size = 0 }

// Makes a puzzle whose missing strip reads one of the mottoes. The earlier ones are tried first.
// Each round tries them all, and the result is none if no round finds one.
pub fn generate(shape: Shape, mottoes: [Letters], rounds: Size, edit rng: Rng) -> Puzzle? {
  require shape.width > 0
  claim if result is some(made) { mottoes.has(made.missing()) }
  claim if result is some(made) { vetting.is_sound(made, shape.pins) }

  for _ in 0..rounds {
    gap = rng.below(shape.width)
    choices = row_choices(shape.width, gap)
    for motto in mottoes {
      if build_around(motto, gap, choices, shape, edit rng) is some(found) { return found }
    }
  }

  none
}

// Makes `count` puzzles around a motto of three letters, each from another choice of rows, or as
// many as there are. For most such mottoes so few choices will do that `generate` would miss them,
// so this draws from them all.
pub fn variations(shape: Shape, motto: Letters, count: Size, edit rng: Rng) -> List<Puzzle> {
  require motto.size == 3
  claim every made in result { vetting.is_sound(made, shape.pins) }
  claim never panics except ["deep recursion"]

  crossings = List.filled_by(shape.width, gap => cross(motto, gap, row_choices(shape.width, gap)))
  prove every crossing in crossings {
    crossing.size == 3 and every options in crossing {
      every choice in options { choice.word.size == shape.width }
    }
  }

  rivals = rivals_of(motto)
  var draws = every_draw(crossings), found = List<Puzzle>()
  while found.size < count and not draws.is_empty() {
    invariant every draw in draws { draw.is_from(crossings) }
    decreases draws.size

    draw = draws.swap_remove(rng.below(draws.size))
    crossing = crossings[draw.gap]
    picked = [crossing[0][draw.top], crossing[1][draw.middle], crossing[2][draw.bottom]]
    if build_from(picked, draw.gap, rivals, shape, edit rng) is some(made) { found.push(made) }
  }

  found
}

// A gap, and which of that gap's choices to take for each of three rows.
data Draw { gap: Size, top: Size, middle: Size, bottom: Size }

spec fn Draw.is_from(self, crossings: [Crossing]) -> Bool {
  crossings.get(@gap) is some([tops, middles, bottoms])
    and @top < tops.size
    and @middle < middles.size
    and @bottom < bottoms.size
}

fn every_draw(crossings: [Crossing]) -> List<Draw> {
  require every crossing in crossings { crossing.size == 3 }
  claim every draw in result { draw.is_from(crossings) }

  var draws = List<Draw>()
  for gap, crossing in crossings {
    for top in 0..crossing[0].size {
      for middle in 0..crossing[1].size {
        for bottom in 0..crossing[2].size { draws.push(Draw { gap, top, middle, bottom }) }
      }
    }
  }

  draws
}

// A word that could be a row, with all the letters that would fit its gap.
data RowChoice { word: Letters, fits: Letters }

fn row_choices(width: Size, gap: Size) -> List<RowChoice> {
  require gap < width
  claim every choice in result { choice.word.size == width }
  claim never panics

  var fits = Map<Letters, Letters>()
  for word in words.listed(width) {
    fits.get_or_insert(puzzle.without(word, gap), []).push(word[gap])
  }

  choices = words.common(width)
    .map(word => RowChoice { word, fits: fits.get(puzzle.without(word, gap)) else [] })
  choices.filter(choice => 2 <= choice.fits.size <= most_fits)
}

// The choices for each row, if a motto runs down the gap.
type Crossing = List<List<RowChoice>>

fn cross(motto: Letters, gap: Size, choices: [RowChoice]) -> Crossing {
  claim result.size == motto.size
  claim every down, options in result {
    every choice in options { choices.has(choice) and choice.word.get(gap) == motto[down] }
  }

  motto.map(letter => choices.filter(choice => choice.word[gap] == letter))
}

fn rivals_of(motto: Letters) -> List<Letters> {
  words.listed(motto.size).filter(word => word != motto)
}

fn build_around(
  motto: Letters,
  gap: Size,
  choices: [RowChoice],
  shape: Shape,
  edit rng: Rng,
) -> Puzzle? {
  require gap < shape.width and every choice in choices { choice.word.size == shape.width }
  claim if result is some(made) { vetting.is_sound(made, shape.pins) }
  claim if result is some(made) { made.missing() == motto }
  claim never panics except ["deep recursion"]

  crossing = cross(motto, gap, choices)
  rivals = rivals_of(motto)

  prove every options in crossing {
    every choice in options { choice.word.size == shape.width }
  }

  for _ in 0..attempts_per_motto {
    var picked = List<RowChoice>()
    for at, options in crossing {
      invariant picked.size == at and every choice in picked { choice.word.size == shape.width }
      invariant every down, choice in picked { choice.word.get(gap) == motto[down] }

      picked.push(try rng.choice(options))
    }

    if build_from(picked, gap, rivals, shape, edit rng) is some(found) { return found }
  }

  none
}

fn build_from(
  picked: [RowChoice],
  gap: Size,
  rivals: [Letters],
  shape: Shape,
  edit rng: Rng,
) -> Puzzle? {
  require every choice in picked { choice.word.size == shape.width }
  require every rival in rivals { rival.size == picked.size }
  claim if result is some(made) { vetting.is_sound(made, shape.pins) }
  claim if result is some(made) {
    made.height() == picked.size
      and every down, choice in picked { choice.word.get(gap) == made.missing()[down] }
  }

  claim never panics except ["deep recursion"]

  // Though no row settles the missing word alone, all of them together should.
  fits = picked.map(choice => choice.fits)
  if rivals.any(rival => words.is_spelled_from(rival, fits)) { return none }
  rows = picked.map(choice => choice.word)
  if Set.of(rows).size < rows.size { return none }

  strips = cut_strips(rows, gap, shape, edit rng)
  found = try Puzzle.checked(rows, strips, gap)
  if vetting.accepts(found, shape.pins) { found } else { none }
}

// The spare letters come from the same column of other words, so that they look as if they belong.
fn cut_strips(rows: [Letters], gap: Size, shape: Shape, edit rng: Rng) -> List<Strip> {
  require every row in rows { row.size == shape.width }
  claim never panics

  decoys = words.common(shape.width)
  var strips = List<Strip>()
  for across in 0..shape.width {
    spare = rng.sample(decoys, if across == gap { 0 } else { shape.slack })
    start = rng.between(0, spare.size)
    stacked = spare[..start] + rows + spare[start..]
    strips.push(Strip { letters: stacked.map(word => word[across]), start })
  }

  strips
}
