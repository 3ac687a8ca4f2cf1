// There are few puzzles as small as a pocket, so they're given out in turn and not left to chance.
// The robes go through the mottoes in laps, and each lap has every motto once.
import random
import ./generator { Shape }
import ./puzzle { Puzzle }
import ./vetting
import ./words { Letters }

// A pocket's word isn't that of any of this many pockets before it.
const word_rest = 20

// No two of the first this many pockets have the same rows.
const fresh_pockets = 100

const mottoes = words.mottoes(3)
const fresh_laps = fresh_pockets.ceil_div(mottoes.size)

// Each lap shuffles the mottoes within blocks, which are too short to bring one back too soon.
const block_size = mottoes.size - word_rest

// The order that the blocks are cut from, so that the alphabet is no clue to a word.
const deck = {
  var rng = random.new(0)
  rng.sample(mottoes, mottoes.size)
}

// Where this robe's motto is in the deck.
fn card_for(robe: Size) -> Size {
  (lap, turn) = (robe / deck.size, robe % deck.size)
  first = turn - turn % block_size
  var rng = random.stream(lap, first)
  var cards = List.filled_by(min(block_size, deck.size - first), at => first + at)
  rng.shuffle(edit cards)
  cards[turn - first]
}

// For `fresh_laps` laps a motto keeps its seed, and each of them takes its next variation.
pub fn puzzle_for(robe: Size, shape: Shape) -> Puzzle? {
  claim if result is some(made) { vetting.is_sound(made, shape.pins) }

  (lap, card) = (robe / deck.size, card_for(robe))
  var rng = random.stream(lap / fresh_laps, card)
  generator.variations(shape, deck[card], lap % fresh_laps + 1, edit rng).last()
}
