// The steps that one tab has taken on the loom, which Undo takes back.
import ./loom { Loom }
import ./workshop { Move, Workshop }

pub data Step { move: Move, before: Loom }

// Which puzzle is on the loom, and how it lies.
pub type Sight { panel: Size, weaving: Size, loom: Loom }

pub fn sight_of(game: Workshop) -> Sight {
  Sight { panel: game.panel, weaving: game.weaving(), loom: game.loom }
}

// Whether the game has this puzzle on its loom, however it lies. The numbers alone could be those
// of another game's puzzle.
pub fn Sight.has_same_puzzle(self, game: Workshop) -> Bool {
  @panel == game.panel and @weaving == game.weaving() and @loom.puzzle == game.loom.puzzle
}

pub type History {
  // These are shared, since the page copies its history for every move.
  steps: List<Frozen<Step>> = [],
  // How this tab left the loom. The steps only lead back from there.
  left: Sight? = none,
}
  // No step comes from another puzzle.
  claim every step in @steps { @left is some(left) and step.before.could_precede(left.loom) }

pub fn History.new() -> History { History {} }

// The same puzzle is on the loom as when this tab last moved, and it lies the same way.
spec fn History.is_current(self, game: Workshop) -> Bool {
  @left is some(left)
    and left.panel == game.panel
    and left.weaving == game.weaving()
    and left.loom == game.loom
}

// Makes a move, and remembers it if it's a step.
pub fn History.play(edit self, edit game: Workshop, move: Move) {
  // If anything else has changed the loom, no step from before that is left to be undone.
  spec kept = if old @is_current(game) { old @steps.size } else { 0 }
  claim @is_current(game)
    and every at in 0..kept { identical(@steps.get(at), (old @steps).get(at)) }
  claim if move != :hint and game.loom != old game.loom {
    @steps.size == kept + 1 and @steps[kept].move == move and @steps[kept].before == old game.loom
  } else {
    @steps.size == kept
  }

  found = sight_of(game)
  if @left != found { @steps.clear() }
  game.play(move)
  if move != :hint and game.loom != found.loom {
    @steps.push(Frozen.of(Step { move, before: found.loom }))
  }

  @left = sight_of(game)
}

// The step that Undo would take back, if there's one.
pub fn History.last_step(self, game: Workshop) -> Step? {
  claim never panics
  claim terminates

  @steps[try @find_last_step(game)]
}

pub fn History.undo(edit self, edit game: Workshop) {
  claim if old @last_step(game) is some(step) {
    game.loom.is_put_back(old game.loom, step.before) and @is_current(game)
  } else {
    identical(game, old game) and identical(self, old self)
  }

  // It touches no finished panel, and nothing that was done elsewhere.
  claim if old game.is_done() or not old @is_current(game) { identical(game, old game) }

  // It changes no other puzzle, and it neither costs a hint nor gives one back.
  claim game.panel == old game.panel and identical(game.loom.puzzle, old game.loom.puzzle)
  claim game.pieces.size == old game.pieces.size and every panel, was in old game.pieces {
    identical(game.pieces[panel], was) or (panel == game.panel and game.loom.is_finished())
  }

  claim game.hints == old game.hints
  claim game.loom.pinned == old game.loom.pinned and game.loom.stitched == old game.loom.stitched

  at = @find_last_step(game) else return
  game.play(:go_back(@steps[at].before))
  @steps.truncate(at)
  @left = sight_of(game)
}

fn History.find_last_step(self, game: Workshop) -> Size? {
  if game.is_done() or @left != sight_of(game) { return none }
  @steps.find_last_where(step => step.can_be_undone(game.loom))
}

// A hint may since have pinned the strip that the step moved, or stitched the row that it lettered.
fn Step.can_be_undone(self, now: Loom) -> Bool {
  var back = copy now
  back.go_back(@before)
  back != now
}

// Unless it finishes the panel, a step and then Undo leave the whole game just as it was.
pub proof fn undo_takes_back_a_step(history: History, game: Workshop, move: Move) {
  require not game.loom.is_finished() and move != :hint
  claim after_step_and_undo(history, game, move) is none
    or after_step_and_undo(history, game, move) == game
}

// This is none if the move finishes the panel or isn't a step.
fn after_step_and_undo(take history: History, take game: Workshop, move: Move) -> Workshop? {
  before = copy game.loom
  history.play(edit game, move)
  if game.is_done() or game.loom == before { return none }
  history.undo(edit game)
  game
}
