import ./games { solve_with }
import ./loom { Position }
import ./samples { rows_of }

// What the loom shows after each Undo, until there's nothing more to undo.
fn way_back(take history: History, take game: Workshop) -> List<Text> {
  var seen = List<Text>()
  while history.last_step(game) is not none {
    history.undo(edit game)
    seen.push(rows_of(game.loom))
  }

  seen
}

fn chest_game() -> Workshop {
  var game = Workshop()
  game.choose(6)
  game
}

const new_chest = chest_game()

type Deed =
  | shift(strip: u8, place: u8, slide: u8)
  | write(down: u8, letter: u8)
  | clear
  | hint
  | undo

fn move_for(deed: Deed) -> Move? {
  match deed {
    :shift(strip, place, slide) =>
      :shift(strip % 5, Position { place: place % 5, slide: slide % 3 })
    :write(down, letter) => :write(down % 5, "_QX".bytes[letter % 3])
    :clear => :unpick
    :hint => :hint
    :undo => none
  }
}

test "without hints, Undo agrees with a pile of whole games" (deeds: List<Deed>) {
  var game = copy new_chest, history = History(), pile = List<Workshop>()
  for deed in deeds.filter(it => it != :hint) {
    var expected = copy game
    if move_for(deed) is some(move) {
      expected.play(move)
      if expected != game { pile.push(game) }
      history.play(edit game, move)
    } else {
      expected = pile.pop() else expected
      history.undo(edit game)
    }

    expect game == expected and (history.last_step(game) is none) == pile.is_empty()
  }
}

test "among hints, every Undo changes the loom, and none takes back any help" (deeds: List<Deed>) {
  var game = copy new_chest, history = History()
  for deed in deeds + List.filled(deeds.size, Deed.undo) {
    if move_for(deed) is some(move) {
      history.play(edit game, move)
      continue
    }

    (before, can_undo) = (copy game, history.last_step(game) is not none)
    history.undo(edit game)
    expect (game != before) == can_undo and game.hints == before.hints
    expect game.loom.pinned == before.loom.pinned and game.loom.stitched == before.loom.stitched
  }

  expect history.last_step(game) is none
}

test "Undo goes back past a hint, and passes over the steps that it has overruled" {
  var game = Workshop(), history = History()
  history.play(edit game, :write(1, 'Q'))
  history.play(edit game, :shift(1, Position { place: 2, slide: 1 }))
  history.play(edit game, :write(0, 'X'))
  expect way_back(history, game) == ["A_R IQL G_U", "A_E IQR G_L", "A_E I_R G_L"]

  history.play(edit game, :hint)
  expect rows_of(game.loom) == "ARX ILQ GU_"
  expect way_back(history, game) == ["AR_ ILQ GU_", "AR_ IL_ GU_"]

  history.play(edit game, :hint)
  expect rows_of(game.loom) == "ARE ILQ GU_" and way_back(history, game) == ["ARE IL_ GU_"]
}

test "steps don't lead back from a loom that was changed elsewhere" {
  var game = Workshop(), history = History()
  history.play(edit game, :write(0, 'Q'))
  match each("move", "hint", "part", "reweaving") {
    "move" => game.play(:write(1, 'X'))
    "hint" => game.play(:hint)
    "part" => game.choose(6)
    else => {
      solve_with(edit game, 1)
      game.reweave(0)
    }
  }

  theirs = copy game
  history.undo(edit game)
  expect game == theirs

  history.play(edit game, :write(2, 'J'))
  expect way_back(history, game) == [rows_of(theirs.loom)]
}

test "a thousand steps can all be undone" {
  var game = copy new_chest, history = History()
  for step in 0..1000 {
    history.play(edit game, :write(step % 5, "QXJ".bytes[step % 3]))
  }

  seen = way_back(history, game)
  expect seen.size == 1000 and seen.last() == rows_of(new_chest.loom)
}
