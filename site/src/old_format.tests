import ./games { sewn }
import ./samples
import ./saves
import ./workshop { read_saved }

test "a game that the fourth release saved has its panels, its stars and its loom" {
  game = read_saved(saves.fourth_release_chest) else panic("it's refused")
  expect sewn(game).map(panel => panel.hints) == [0, 0, 0, 0, 0, 0, 9]
  expect game.panel == 6 and game.is_done() and game.hints == 9 and game.newest_robe() == 0
  expect read_saved(json.encode(game)) == game
}

test "an earlier release's save is read wherever on a robe it stopped, unless it skips a panel" {
  (panel, count) = (each(0..16), each(0..17))
  rows = ["DOG", "HAT", "FRY"].map(samples.letters)
  loom = saves.loom_text(rows, 1, "___")
  found = read_saved(saves.game_text(panel, loom, List.filled(count, saves.panel_text(rows, 1))))
  expect (found is not none) == (count == panel or count == panel + 1)

  game = found else return
  expect game.panel == panel and game.is_done() == (count > panel)
  expect game.newest_robe() == panel / 7
  expect every at, piece in game.pieces { (piece.sewn is not none) == (at < count) }
}
