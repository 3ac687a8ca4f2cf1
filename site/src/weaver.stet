// What one tab keeps to itself while a puzzle is on the loom. None of it is saved.
import ./history { History }
import ./loom { Loom }
import ./words { blank }
import ./workshop { Move, Workshop }

pub type Weaver {
  // The strip that the arrows move.
  pub chosen: Size,
  // The row of the missing strip that the next letter goes in.
  pub readonly cursor: Size = 0,
  steps: History = History(),
}

pub fn Weaver.new(cloth: Loom) -> Weaver {
  var fresh = Weaver { chosen: cloth.puzzle.gap }
  fresh.aim_at(cloth, cloth.next_row())
  fresh
}

// The cursor keeps off the rows that the tailor has stitched.
pub fn Weaver.aim_at(edit self, cloth: Loom, down: Int) {
  @cursor = min(max(down, cloth.stitched), cloth.puzzle.height() - 1)
}

pub fn Weaver.play(edit self, edit game: Workshop, move: Move) { @steps.play(edit game, move) }

pub fn Weaver.write(edit self, edit game: Workshop, letter: u8) {
  @chosen = game.loom.puzzle.gap
  @play(edit game, :write(@cursor, letter))
  @aim_at(game.loom, @cursor + 1)
}

// Unpicks the letter at the cursor, or if there's none, the one above it.
pub fn Weaver.erase(edit self, edit game: Workshop) {
  if game.loom.lettering[@cursor] == blank { @aim_at(game.loom, @cursor - 1) }
  @play(edit game, :write(@cursor, blank))
}

pub fn Weaver.can_undo(self, game: Workshop) -> Bool { @steps.last_step(game) is not none }

// Takes back the last step, and goes to the strip or the row that it changed.
pub fn Weaver.undo(edit self, edit game: Workshop) {
  step = @steps.last_step(game) else return
  match step.move {
    :shift(strip, _) => @chosen = strip
    :write(down, _) => @aim_at(game.loom, down)
    :unpick => @aim_at(game.loom, step.before.next_row())
    :hint | :go_back(_) => panic("neither a hint nor an Undo is a step")
  }

  @steps.undo(edit game)
}
