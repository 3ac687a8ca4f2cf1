// The steps that one tab has taken on the loom, which Undo takes back.
import ./loom { Loom }
import ./workshop { Move, Workshop }

pub data Step { move: Move, before: Loom }

// Which puzzle is on the loom, and how it lies.
data Sight { panel: Size, weaving: Size, loom: Loom }

fn sight_of(game: Workshop) -> Sight {
  Sight { panel: game.panel, weaving: game.weaving(), loom: game.loom }
}

pub type History {
  // These are shared, since the page copies its history for every move.
  steps: List<Frozen<Step>> = [],
  // How this tab left the loom. The steps only lead back from there.
  left: Sight? = none,
}

pub fn History.new() -> History { History {} }

// Makes a move, and remembers it if it's a step.
pub fn History.play(edit self, edit game: Workshop, move: Move) {
  found = sight_of(game)
  if @left != found { @steps.clear() }
  game.play(move)
  if move != :hint and game.loom != found.loom {
    @steps.push(Frozen.of(Step { move, before: found.loom }))
  }

  @left = sight_of(game)
}

// The step that Undo would take back, if there's one.
pub fn History.last_step(self, game: Workshop) -> Step? { @steps[try @find_last_step(game)] }

pub fn History.undo(edit self, edit game: Workshop) {
  at = @find_last_step(game) else return
  game.play(:go_back(@steps[at].before))
  @steps.truncate(at)
  @left = sight_of(game)
}

fn History.find_last_step(self, game: Workshop) -> Size? {
  if game.is_done() or @left != sight_of(game) { return none }
  @steps.find_last_where(step => step.can_be_undone(game.loom))
}

// A hint may since have pinned the strip that the step moved, or stitched the row that it lettered.
fn Step.can_be_undone(self, now: Loom) -> Bool {
  var back = copy now
  back.go_back(@before)
  back != now
}
