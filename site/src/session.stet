// The page's state, and everything that changes it.
import storage
import ./history { History }
import ./layout { Point }
import ./loom { Loom, Position }
import ./puzzle { Puzzle }
import ./robe
import ./weaves
import ./words { blank }
import ./workshop { Move, Workshop }

// A strip that's being dragged, and where its top left corner is.
pub data Hold { strip: Size, corner: Point }

const save_key = "workshop"

live saved = storage.slot(
  save_key,
  Workshop(),
  from_text: workshop.read_saved,
  on.outside_change: reset_hands(),
)

pub live game = @saved.value
pub live is_unreadable = @saved.is_unreadable

pub var hold: Hold? = none

// The strip that the arrows move.
pub var chosen: Size = @game.loom.puzzle.gap

// The row of the missing strip that the next letter goes in.
pub var cursor: Size = @game.loom.next_row()

var steps = History()

pub live can_undo = @hold is not none or @steps.last_step(@game) is not none

// The loom as it would be if the held strip were let go. The game only changes when it really is.
pub live cloth = with_hold(@game.loom, @hold)
pub live robe_panels = @game.robe_panels(robe.robe_of(@game.panel))
pub live is_robe_finished = workshop.count_sewn(@robe_panels) == robe.part_count
pub live strip_weaves = weaves.for_panel(@game.panel, @game.weaving())

fn with_hold(take laid: Loom, held: Hold?) -> Loom {
  if held is some(Hold { strip, corner }) { laid.move(strip, layout.nearest(corner)) }
  laid
}

fn play(move: Move) {
  @hold = none
  change_if_unmoved((it, taken) => taken.play(edit it, move))
}

// Which puzzle is on the loom. Its numbers alone could be those of another game's puzzle.
fn puzzle_on_loom(shown: Workshop) -> (Size, Size, Puzzle) {
  (shown.panel, shown.weaving(), shown.loom.puzzle)
}

// Another tab may have put a different puzzle on the loom, which a move that was meant for this one
// mustn't touch.
fn change_if_unmoved(make_change: pure fn(edit Workshop, edit History)) {
  seen = puzzle_on_loom(@game)
  change((it, taken) => {
    if puzzle_on_loom(it) == seen { make_change(edit it, edit taken) }
  })
}

// No change may replace a save that can't be read, which could hold all of the player's robes.
fn change(make_change: pure fn(edit Workshop, edit History)) {
  @saved.read_again()
  if @is_unreadable { return reset_hands() }
  seen = puzzle_on_loom(@game)
  so_far = @steps

  // This runs again if another tab saves meanwhile, so each try has its own copy of the steps.
  @steps = @saved.change(it => {
    var taken = copy so_far
    make_change(edit it, edit taken)
    taken
  })

  if puzzle_on_loom(@game) != seen { reset_hands() }
}

// Gives up a save that can't be read, unless another tab has since put a good one there. A copy is
// kept if there's room.
pub fn start_over() {
  @saved.read_again()
  if not @is_unreadable { return }
  _ = Storage.set(:local, "{save_key}.unread", Storage.get(:local, save_key))
  _ = Storage.set(:local, save_key, none)
  @saved.read_again()
}

fn reset_hands() {
  @steps = History()
  @hold = none
  @chosen = @game.loom.puzzle.gap
  aim_at(@game.loom.next_row())
}

pub fn lift(strip: Size) {
  if @game.is_done() or @game.loom.is_pinned(strip) { return }
  @hold = Hold { strip, corner: layout.corner(@game.loom.position(strip)) }
}

// `offset` is how far the pointer has moved since it was pressed.
pub fn carry(offset: Point) {
  strip = @hold?.strip else return
  @hold = Hold { strip, corner: layout.carried(@game.loom, strip, offset) }
}

pub fn put_down() {
  held = @hold else return
  play(:shift(held.strip, layout.nearest(held.corner)))
}

pub fn put_back() { @hold = none }

pub fn choose(strip: Size) { @chosen = strip }

pub fn choose_neighbor(step: Int) {
  @chosen = @game.loom.order.get(@game.loom.position(@chosen).place + step) else @chosen
}

pub fn move_chosen(step: Int) {
  at = @game.loom.position(@chosen)
  play(:shift(@chosen, Position { ..at, place: at.place + step }))
}

// The missing strip can't slide, so there it's the cursor that moves.
pub fn slide_chosen(step: Int) {
  if @chosen == @game.loom.puzzle.gap { return aim_at(@cursor - step) }
  at = @game.loom.position(@chosen)
  play(:shift(@chosen, Position { ..at, slide: at.slide + step }))
}

// The cursor keeps off the rows that the tailor has stitched.
pub fn aim_at(down: Int) {
  @cursor = min(max(down, @game.loom.stitched), @game.loom.puzzle.height() - 1)
}

// A change that this tab hasn't yet heard of moves the cursor, so it's read before the cursor is
// used. Returns false if it put another puzzle on the loom.
fn catch_up() -> Bool {
  seen = puzzle_on_loom(@game)
  @saved.read_again()
  puzzle_on_loom(@game) == seen
}

pub fn write(letter: u8) {
  if not catch_up() { return }
  @chosen = @game.loom.puzzle.gap
  seen = puzzle_on_loom(@game)
  play(:write(@cursor, letter))
  if puzzle_on_loom(@game) == seen { aim_at(@cursor + 1) }
}

// Unpicks the letter at the cursor, or if there's none, the one above it.
pub fn erase() {
  if not catch_up() { return }
  if @game.loom.lettering[@cursor] == blank { aim_at(@cursor - 1) }
  play(:write(@cursor, blank))
}

pub fn unpick() {
  play(:unpick)
  aim_at(0)
}

// The hands go to the step first, so that they're reset if another tab turns out to have moved.
pub fn undo() {
  if @hold is not none { return put_back() }
  step = @steps.last_step(@game) else return
  match step.move {
    :shift(strip, _) => choose(strip)
    :write(down, _) => aim_at(down)
    else => aim_at(step.before.next_row())
  }

  change((it, taken) => taken.undo(edit it))
}

// If the hint is a letter at the cursor, the cursor moves on, so that it isn't typed over.
pub fn ask_for_hint() {
  was = @game.loom.lettering[@cursor]
  play(:hint)
  now = @game.loom.lettering[@cursor]
  aim_at(if now == was or now == blank { @cursor } else { @cursor + 1 })
}

// The pause lets the panel fade out, and keeps a double click from landing on the next one's tools.
pub action start_next() {
  skip if running

  await sleep(400ms)
  change_if_unmoved((it, _) => it.start_next())
}

pub fn choose_panel(panel: Size) {
  change((it, _) => it.choose(panel))
  return_to_loom()
}

pub fn reweave(panel: Size) {
  change((it, _) => it.reweave(panel))
  return_to_loom()
}

pub fn begin_robe() {
  change((it, _) => it.begin_robe())
  return_to_loom()
}

// On a phone, this scrolls the tools to where the finger is. They ignore it while this runs, so
// that a double tap on the stand can't take a hint.
pub action return_to_loom() {
  restart if running

  start_next.stop()
  Window.focus("bench")
  Window.scroll("html", 0, 0)
  Window.scroll_into_view("bench")
  await sleep(400ms)
}
