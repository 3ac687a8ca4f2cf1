// A robe's parts, and the puzzle that goes with each. They're numbered from pocket to chest, but
// can be woven in any order.
import random { Rng }
import ./generator { Shape }
import ./loom { Loom, Position }
import ./pockets
import ./puzzle { Puzzle }
import ./vetting
import ./words { Letters }

// `pins` is how many strips are already pinned in place at the start.
pub table Part | title: Str     | width: Size | height: Size | slack: Size | pins: Size {
  pocket       | "Pocket"       | 3           | 3            | 1           | 1
  left_sleeve  | "Left sleeve"  | 4           | 4            | 1           | 1
  right_sleeve | "Right sleeve" | 4           | 4            | 2           | 1
  left_side    | "Left side"    | 4           | 5            | 1           | 0
  right_side   | "Right side"   | 5           | 4            | 1           | 1
  skirt        | "Skirt"        | 5           | 5            | 2           | 1
  chest        | "Chest"        | 5           | 5            | 2           | 0
}

pub const part_count = Part.all.size
const most_rounds = 50
const most_jumbles = 100

// Panels are numbered from 0, and the numbers run on from one robe to the next.
pub fn part_of(panel: Size) -> Part { Part.all[panel % part_count] }
pub fn robe_of(panel: Size) -> Size { panel / part_count }
pub fn panel_of(robe: Size, part: Part) -> Size { robe * part_count + Int(part) }

// The number of the pocket on this panel's robe.
pub fn first_panel_of(panel: Size) -> Size { panel_of(robe_of(panel), :pocket) }

// If the generator finds nothing, the part has its puzzle from the first robe again. Without that,
// its robe could never be finished.
pub fn puzzle_for(panel: Size, rounds: Size = most_rounds) -> Puzzle {
  claim vetting.is_sound(result, part_of(panel).pins)

  own_puzzle(panel, rounds) else first_robe_puzzle(part_of(panel))
}

// This only has seven cases, and a test tries them all.
pub fn first_robe_puzzle(part: Part) -> Puzzle {
  own_puzzle(panel_of(0, part), most_rounds) else panic("the first robe can be woven")
}

// A panel's number is its seed, so everyone gets the same puzzles and can compare notes.
fn own_puzzle(panel: Size, rounds: Size) -> Puzzle? {
  part = part_of(panel)
  shape = shape_of(part)
  if part == :pocket { return pockets.puzzle_for(robe_of(panel), shape) }
  var rng = random.stream(robe_of(panel), Int(part))
  generator.generate(shape, mottoes_for(panel), rounds, edit rng)
}

fn shape_of(part: Part) -> Shape {
  Shape { width: part.width, height: part.height, slack: part.slack, pins: part.pins }
}

// The mottoes are dealt out among a robe's parts like cards, so that no two parts share one.
fn mottoes_for(panel: Size) -> List<Letters> {
  part = part_of(panel)
  var rng = random.new(robe_of(panel)), deck = words.mottoes(part.height)
  rng.shuffle(edit deck)

  players = Part.all.filter(other => other.height == part.height)
  seat = players.find(part) else panic("a part has its own height")
  var hand = List<Letters>()
  for at in seat..deck.size by players.size { hand.push(deck[at]) }
  hand
}

// A part's first puzzle, laid on the loom.
pub fn loom_for(panel: Size) -> Loom {
  claim result.is_bare() and result.pinned == part_of(panel).pins
  claim vetting.is_sound(result.puzzle, result.pinned)

  // The only recursion is the search for solutions, which goes one call deeper for each strip.
  claim never panics except [first_robe_puzzle, "deep recursion"]
  claim terminates

  var rng = random.new(panel)
  jumbled(puzzle_for(panel), part_of(panel).pins, edit rng)
}

// A fresh puzzle for a part that has already had some. `planned` has their words, and the new one's
// isn't among `barred`.
pub fn reweaving_for(panel: Size, planned: [Letters], barred: [Letters]) -> Loom {
  claim result.is_bare() and result.pinned == part_of(panel).pins
  claim vetting.is_sound(result.puzzle, result.pinned)
  claim not barred.has(result.puzzle.missing())

  // A save from an earlier release doesn't say what was planned, so the first word is looked up.
  first = puzzle_for(panel)
  var rng = random.stream(panel, planned.size)
  var hand = mottoes_for(panel).filter(motto => motto != first.missing() and not barred.has(motto))
  rng.shuffle(edit hand)

  // A small word has few puzzles, so it waits for all the others before it comes back.
  hand.sort_by(motto => planned.count(word => word == motto))

  part = part_of(panel)
  for motto in hand {
    made = generator.generate(shape_of(part), [motto], most_rounds, edit rng) else continue
    return jumbled(made, part.pins, edit rng)
  }

  panic("a part has many mottoes that can be woven")
}

fn jumbled(take made: Puzzle, pins: Size, edit rng: Rng) -> Loom {
  claim identical(result.puzzle, old made) and result.is_bare() and result.pinned == pins

  var start = Loom(made)
  for _ in 0..pins { _ = start.pin_next() }

  // Some small puzzles look plausible however they lie, so this can't go on until it succeeds.
  for _ in 0..most_jumbles {
    jumble(edit start, edit rng)
    if is_plainly_wrong(start) { return start }
  }

  // Those make do with any jumble that isn't a solution.
  for _ in 0..most_jumbles {
    if start.finishing_words().is_empty() { break }
    jumble(edit start, edit rng)
  }

  start
}

fn jumble(edit cloth: Loom, edit rng: Rng) {
  for strip in 0..cloth.puzzle.width() {
    place = rng.below(cloth.puzzle.width())
    cloth.move(strip, Position { place, slide: rng.between(0, cloth.puzzle.slack(strip)) })
  }
}

fn is_plainly_wrong(cloth: Loom) -> Bool {
  cloth.order != cloth.order.sorted() and cloth.rows().any(row => words.count_fits(row) == 0)
}
