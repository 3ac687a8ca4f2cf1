// Games that tests play by the rules alone, with no page.
import ./loom { Position }
import ./pieces { Panel }
import ./workshop { Workshop }

// Every panel that has been sewn on, in the order of their numbers.
pub fn sewn(game: Workshop) -> List<Panel> { game.pieces.filter_map(piece => piece.sewn) }

// Finishes the panel on the loom as it was planned, with no more hints.
pub fn solve(edit game: Workshop) {
  made = copy game.loom.puzzle
  for place, strip in made.strips {
    game.play(:shift(place, Position { place, slide: strip.start }))
  }

  for down, letter in made.missing() { game.play(:write(down, letter)) }
}

// Takes this many hints, and then finishes the panel.
pub fn solve_with(edit game: Workshop, hints: Size) {
  for _ in 0..hints { game.play(:hint) }

  solve(edit game)
}

// A new game, once these panels have been chosen in turn and finished unaided.
pub fn game_with(panels: [Size]) -> Workshop {
  var game = Workshop()
  for panel in panels {
    if panel >= game.pieces.size { game.begin_robe() }
    game.choose(panel)
    solve(edit game)
  }

  game
}

// A game that has just reached this panel.
pub fn game_at(panel: Size) -> Workshop {
  var game = Workshop()
  while game.panel < panel {
    game.play(:hint)
    game.start_next()
  }

  game
}

// A new game, once this panel has been chosen and finished with this many hints.
pub fn hinted_game(panel: Size, hints: Size) -> Workshop {
  var game = Workshop()
  game.choose(panel)
  solve_with(edit game, hints)
  game
}

// The same, with that part's reweaving on the loom.
pub fn reweaving_game(panel: Size, hints: Size) -> Workshop {
  var game = hinted_game(panel, hints)
  game.reweave(panel)
  game
}
