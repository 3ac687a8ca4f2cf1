// The page's state, and everything that changes it.
//
// Another tab may have saved since this one last heard, so an action changes the game in one of two
// ways. It uses `change_puzzle` if it's meant for the puzzle that the player is looking at, and
// `choose_on_stand` if it makes sense whatever is on the loom.
import storage
import ./history
import ./layout { Point }
import ./loom { Loom, Position }
import ./robe
import ./stand
import ./weaver { Weaver }
import ./weaves
import ./words { blank }
import ./workshop { Move, Workshop }

// A strip that's being dragged, and where its top left corner is.
pub data Hold { strip: Size, corner: Point }

const save_key = "workshop"

live saved = storage.slot(
  save_key,
  Workshop(),
  from_text: workshop.read_saved,
  on.outside_change: forget_unsaved(),
)

pub live game = @saved.value
pub live is_unreadable = @saved.is_unreadable

pub var hold: Hold? = none

var weaver = Weaver(@game.loom)

pub live chosen = @weaver.chosen
pub live cursor = @weaver.cursor
pub live can_undo = @hold is not none or @weaver.can_undo(@game)

// The loom as it would be if the held strip were let go. The game only changes when it really is.
pub live cloth = with_hold(@game.loom, @hold)
pub live robe_panels = stand.panels_on(@game, robe.robe_of(@game.panel))
pub live is_robe_finished = stand.count_sewn(@robe_panels) == robe.part_count
pub live strip_weaves = weaves.for_panel(@game.panel, @game.weaving())

fn with_hold(take laid: Loom, held: Hold?) -> Loom {
  if held is some(Hold { strip, corner }) { laid.move(strip, layout.nearest(corner)) }
  laid
}

// The change is dropped if another tab has put a different puzzle on the loom. Otherwise it's given
// the newest game, and a weaver who has caught up with that.
fn change_puzzle(make_change: pure fn(edit Workshop, edit Weaver)) {
  seen = history.sight_of(@game)
  save((it, mine) => {
    if seen.has_same_puzzle(it) { make_change(edit it, edit mine) }
  })
}

fn choose_on_stand(make_choice: pure fn(edit Workshop)) {
  save((it, _) => make_choice(edit it))
  return_to_loom()
}

// No change may replace a save that can't be read, which could hold all of the player's robes.
fn save(make_change: pure fn(edit Workshop, edit Weaver)) {
  @saved.read_again()
  if @is_unreadable { return forget_unsaved() }
  (before, so_far) = (history.sight_of(@game), @weaver)

  // This runs again if another tab saves meanwhile, so each try has its own copy of the weaver.
  @weaver = @saved.change(it => {
    var mine = copy so_far
    make_change(edit it, edit mine)
    mine
  })

  // The change itself may have brought another puzzle, as choosing a part or going on does.
  if not before.has_same_puzzle(@game) { forget_unsaved() }
}

// Lets go of any strip, and starts the steps, the chosen strip and the cursor afresh.
fn forget_unsaved() {
  @hold = none
  @weaver = Weaver(@game.loom)
}

// Gives up a save that can't be read, unless another tab has since put a good one there. A copy is
// kept if there's room.
pub fn start_over() {
  @saved.read_again()
  if not @is_unreadable { return }
  _ = Storage.set(:local, "{save_key}.unread", Storage.get(:local, save_key))
  _ = Storage.set(:local, save_key, none)
  @saved.read_again()
}

pub fn lift(strip: Size) {
  if @game.is_done() or @game.loom.is_pinned(strip) { return }
  @hold = Hold { strip, corner: layout.corner(@game.loom.position(strip)) }
}

// `offset` is how far the pointer has moved since it was pressed.
pub fn carry(offset: Point) {
  strip = @hold?.strip else return
  @hold = Hold { strip, corner: layout.carried(@game.loom, strip, offset) }
}

// How a drag has ended, once the pointer is let go. It may have been cancelled before that, by
// Undo, a move or another tab's change. A pinned strip was never held, so there was none to cancel.
pub type Landing = laid | pinned | cancelled

// The strip that was pressed is taken to be the chosen one, as README.md's limits say.
pub fn put_down() -> Landing {
  held = @hold else return if @game.loom.is_pinned(@chosen) { :pinned } else { :cancelled }
  play(:shift(held.strip, layout.nearest(held.corner)))
  :laid
}

pub fn put_back() { @hold = none }

// Any move cancels a drag that's under way.
fn play(move: Move) {
  put_back()
  change_puzzle((it, mine) => mine.play(edit it, move))
}

pub fn choose_strip(strip: Size) { @weaver.chosen = strip }

pub fn choose_neighbor(step: Int) {
  choose_strip(@game.loom.order.get(@game.loom.position(@chosen).place + step) else @chosen)
}

pub fn move_chosen(step: Int) {
  at = @game.loom.position(@chosen)
  play(:shift(@chosen, Position { ..at, place: at.place + step }))
}

// The missing strip can't slide, so there it's the cursor that moves.
pub fn slide_chosen(step: Int) {
  if @chosen == @game.loom.puzzle.gap { return aim_at(@cursor - step) }
  at = @game.loom.position(@chosen)
  play(:shift(@chosen, Position { ..at, slide: at.slide + step }))
}

pub fn aim_at(down: Int) { @weaver.aim_at(@game.loom, down) }

pub fn write(letter: u8) {
  put_back()
  change_puzzle((it, mine) => mine.write(edit it, letter))
}

pub fn erase() {
  put_back()
  change_puzzle((it, mine) => mine.erase(edit it))
}

// The cursor goes to the top even if the move is dropped, as README.md's limits say.
pub fn clear() {
  play(:unpick)
  aim_at(0)
}

pub fn undo() {
  if @hold is not none { return put_back() }
  if @can_undo { change_puzzle((it, mine) => mine.undo(edit it)) }
}

// If the hint is a letter at the cursor, the cursor moves on, so that it isn't typed over.
pub fn ask_for_hint() {
  was = @game.loom.lettering[@cursor]
  play(:hint)
  now = @game.loom.lettering[@cursor]
  aim_at(if now == was or now == blank { @cursor } else { @cursor + 1 })
}

// The pause lets the panel fade out, and keeps a double click from landing on the next one's tools.
pub action start_next() {
  skip if running

  await sleep(400ms)
  change_puzzle((it, _) => it.start_next())
}

pub fn choose_panel(panel: Size) { choose_on_stand(it => it.choose(panel)) }

pub fn reweave(panel: Size) { choose_on_stand(it => it.reweave(panel)) }

pub fn begin_robe() { choose_on_stand(it => it.begin_robe()) }

// On a phone, this scrolls the tools to where the finger is. They ignore it while this runs, so
// that a double tap on the stand can't take a hint.
pub action return_to_loom() {
  restart if running

  start_next.stop()
  Window.focus("bench")
  Window.scroll("html", 0, 0)
  Window.scroll_into_view("bench")
  await sleep(400ms)
}
