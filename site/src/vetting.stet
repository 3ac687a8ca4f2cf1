// What a new puzzle must be. Every one is checked here as it's made, so another condition goes in
// both of these functions and nowhere else.
import ./puzzle { Puzzle }
import ./screening
import ./solutions

// `pins` is how many strips it starts with pinned. This isn't one of Puzzle's own claims, since a
// saved game keeps whatever puzzle it has begun.
pub spec fn is_sound(made: Puzzle, pins: Int) -> Bool {
  solutions.is_fair(made, pins) and screening.is_clean(made)
}

pub fn accepts(made: Puzzle, pins: Size) -> Bool {
  claim if result { is_sound(made, pins) }

  screening.passes(made) and solutions.are_all_fair(made, pins)
}
