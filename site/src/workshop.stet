// A whole game: the panel on the loom, those that are set aside, and those that are sewn onto
// robes.
import json { Json }
import ./loom { Loom, Position }
import ./pieces { Outcome, Panel, Piece, Work }
import ./robe { part_count }
import ./solutions

pub type Move = shift(strip: Size, to: Position) | write(down: Size, letter: u8) | unpick | hint

// A new robe can be begun once the newest has this many panels.
const enough_panels = 6

pub type Workshop {
  // The number of the panel that's on the loom, and how many hints it has taken.
  pub readonly panel: Size = 0,
  pub readonly hints: Size = 0,
  pub readonly loom: Loom,
  // This is none until that panel is finished.
  pub readonly outcome: Outcome? = none,
  // Every part of every robe that has been begun, by its panel's number.
  pub readonly pieces: List<Piece>,
}
  claim @pieces.size % part_count == 0 and @panel < @pieces.size
  claim not @pieces[@panel].planned.is_empty() and @pieces[@panel].aside is none
  claim @outcome is none or @pieces[@panel].sewn is not none
  // A puzzle that has been begun is never mislaid, so it can't be begun again without its hints.
  claim every at, piece in @pieces {
    at == @panel or piece.planned.is_empty() or piece.sewn is not none or piece.aside is not none
  }

pub Workshop is Json {
  is_saved = true
  version = 2

  fn upgrade(take old: WorkshopV1) -> Workshop {
    claim never panics

    // The plan behind a sewn panel wasn't saved, so the word that was woven stands for it.
    var carried = old.sewn[..old.panel].map(sewn => Piece.carried_over(sewn, sewn.motto))
    finished = copy old.sewn.get(old.panel)
    carried.push(Piece.carried_over(finished, old.loom.puzzle.missing()))
    carried.grow_by(part_count - 1 - old.panel % part_count, Piece.bare())

    outcome = finished.map(_ => Outcome.sewn_on)
    Workshop { panel: old.panel, hints: old.hints, loom: old.loom, outcome, pieces: carried }
  }
}

// A game as the first four releases saved it, when panels could only be woven in order.
type WorkshopV1 { panel: Size = 0, hints: Size = 0, loom: Loom, sewn: List<Panel> = [] }
  where panel <= sewn.size <= panel + 1

pub WorkshopV1 is Json

// However the panel on the loom is finished, no row will give its word away. This isn't one of the
// type's claims, since a game that the first release saved may be partway through a panel that
// fails it.
spec fn Workshop.is_fair(self) -> Bool { solutions.is_fair(@loom.puzzle, @loom.pinned) }

// The tailor has given no help yet, beyond the pins that this part starts with.
spec fn Workshop.is_fresh(self) -> Bool {
  @hints == 0 and @loom.is_bare() and @loom.pinned == robe.part_of(@panel).pins
}

pub fn Workshop.new() -> Workshop {
  claim result.is_fresh() and result.is_fair()
  claim every piece in result.pieces { piece.sewn is none }

  start = robe.loom_for(0)
  var first_robe = List.filled(part_count, Piece.bare())
  first_robe[0].begin(start)
  Workshop { loom: start, pieces: first_robe }
}

// Reads a saved game. Words may have been listed since, and one of those may finish the panel on
// the loom or one that's set aside.
pub fn read_saved(text: Str) -> Workshop? {
  claim if result is some(game) { game.is_done() or not game.loom.is_finished() }

  var game = try json.try_decode<Workshop>(text)
  game.sew_if_finished()
  for edit piece in game.pieces { piece.sew_if_finished() }
  game
}

// The tailor deals with a finished panel at once, and it also stays on the loom to be admired.
pub fn Workshop.is_done(self) -> Bool { @outcome is not none }

// Which of its part's puzzles is on the loom, counting from 0.
pub fn Workshop.weaving(self) -> Size { @pieces[@panel].weaving() }

pub fn Workshop.newest_robe(self) -> Size { robe.robe_of(@pieces.size - 1) }

// What's sewn on each part of a robe that has been begun.
pub fn Workshop.robe_panels(self, number: Size) -> List<Panel?> {
  require number <= @newest_robe()
  claim result.size == part_count
  claim every part, sewn in result { sewn == @pieces[number * part_count + part].sewn }

  List.filled_by(part_count, part => @pieces[number * part_count + part].sewn)
}

// Where a part's unfinished panel is, if it has one.
pub type Progress = idle | on_loom | set_aside

pub fn Workshop.progress(self, panel: Size) -> Progress {
  require panel < @pieces.size

  if panel == @panel and not @is_done() { return :on_loom }
  if @pieces[panel].aside is none { :idle } else { :set_aside }
}

// A part's unfinished panel, whether that's on the loom or set aside.
pub fn Workshop.work_on(self, panel: Size) -> Work? {
  if panel == @panel and not @is_done() { return Work { loom: @loom, hints: @hints } }
  (try @pieces.get(panel)).aside
}

pub fn Workshop.play(edit self, move: Move) {
  claim if old @is_done() { identical(self, old self) } else { @is_done() == @loom.is_finished() }
  claim identical(@loom.puzzle, old @loom.puzzle) and @panel == old @panel
  claim @pieces.size == old @pieces.size and every at, was in old @pieces {
    identical(@pieces[at], was) or (at == @panel and @is_done())
  }

  claim if @outcome != old @outcome {
    @pieces[@panel].sewn is some(sewn)
      and sewn.is_cut_from(@loom)
      and sewn.hints == @hints
      and sewn.is_listed()
      and (sewn.keeps_secret() or not old @is_fair())
  }

  claim if not old @is_done() { is_made(move, old @loom, @loom) }

  // Every hint is counted, and the tailor gives no help without one, so a star is always earned.
  claim if not old @is_done() { @hints == old @hints + Int(move == :hint) }
  claim move == :hint or (@loom.pinned == old @loom.pinned and @loom.stitched == old @loom.stitched)

  claim if old @is_fair() { @is_fair() }

  if @is_done() { return }
  match move {
    :shift(strip, to) => @loom.move(strip, to)
    :write(down, letter) => @loom.write(down, letter)
    :unpick => @loom.unpick()
    :hint => {
      @loom.take_hint()
      @hints += 1
    }
  }

  @sew_if_finished()
}

fn Workshop.sew_if_finished(edit self) {
  if @is_done() or not @loom.is_finished() { return }
  @outcome = @pieces[@panel].receive(@loom, @hints)
}

spec fn is_made(move: Move, before: Loom, after: Loom) -> Bool {
  match move {
    :shift(strip, to) => after.is_moved(before, strip, to)
    :write(down, letter) => after.is_written(before, down, letter)
    :unpick => after.is_unpicked(before)
    :hint => after.is_helped(before)
  }
}

// Puts a part's unfinished panel on the loom, or its first puzzle if it has had none. Any other
// choice is ignored, since a tab that has fallen behind may make one.
pub fn Workshop.choose(edit self, panel: Size) {
  if panel >= @pieces.size { return }
  if @pieces[panel].planned.is_empty() { return @begin(panel, robe.loom_for(panel)) }
  work = @pieces[panel].take_up() else return
  @put_on_loom(panel, work)
}

// A part can only have one reweaving at a time.
pub fn Workshop.offers_reweaving(self, panel: Size) -> Bool {
  @pieces.get(panel)?.sewn is some(sewn) and not sewn.has_star() and @progress(panel) == :idle
}

// If the part doesn't offer a reweaving, this just chooses it, which resumes any that it has.
pub fn Workshop.reweave(edit self, panel: Size) {
  if not @offers_reweaving(panel) { return @choose(panel) }
  first = panel - panel % part_count
  barred = @pieces[first..first + part_count].flat_map(piece => piece.barred_words())
  @begin(panel, robe.reweaving_for(panel, @pieces[panel].planned, barred))
}

fn Workshop.begin(edit self, panel: Size, take start: Loom) {
  @pieces[panel].begin(start)
  @put_on_loom(panel, Work { loom: start, hints: 0 })
}

fn Workshop.put_on_loom(edit self, panel: Size, take work: Work) {
  if not @is_done() {
    @pieces[@panel].set_aside(Work { loom: @loom, hints: @hints })
  }

  @panel = panel
  @loom = work.loom
  @hints = work.hints
  @outcome = none
}

pub fn Workshop.offers_robe(self) -> Bool {
  count_sewn(@robe_panels(@newest_robe())) >= enough_panels
}

pub fn Workshop.begin_robe(edit self) {
  if not @offers_robe() { return }
  pocket = @pieces.size
  @pieces.grow_by(part_count, Piece.bare())
  @choose(pocket)
}

// The part to go on to after the one on the loom, or none if it's time for a new robe.
pub fn Workshop.next_panel(self) -> Size? {
  first = @panel - @panel % part_count
  @first_unsewn(@panel + 1, first + part_count)
    else @first_unsewn(first, @panel)
    else @first_unsewn(@pieces.size - part_count, @pieces.size)
}

fn Workshop.first_unsewn(self, from: Size, to: Size) -> Size? {
  require to <= @pieces.size

  for panel in from..to {
    if @pieces[panel].sewn is none { return panel }
  }

  none
}

pub fn Workshop.start_next(edit self) {
  // A saved game can always go on. `robe.loom_for` explains the exceptions.
  claim never panics except [robe.first_robe_puzzle, "deep recursion"]
  claim terminates

  if not @is_done() { return }
  if @next_panel() is some(panel) { @choose(panel) } else { @begin_robe() }
}

pub fn count_sewn(panels: [Panel?]) -> Size { panels.count(panel => panel is not none) }

pub fn count_stars(panels: [Panel?]) -> Size {
  panels.count(panel => panel is some(sewn) and sewn.has_star())
}
