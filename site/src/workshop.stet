// A whole game: the panel on the loom, those that are set aside, and those that are sewn onto
// robes.
import json { Json }
import ./loom { Loom, Position }
import ./old_format { WorkshopV1 }
import ./pieces { Outcome, Panel, Piece, Work }
import ./robe { part_count }
import ./solutions
import ./vetting
import ./words { Letters }

pub type Move =
  | shift(strip: Size, to: Position)
  | write(down: Size, letter: u8)
  | unpick
  | hint
  | go_back(to: Loom)

// A new robe can be begun once the newest has this many panels.
const enough_panels = 6

// The rules say that a robe has seven parts. The claims about which parts make up a robe use this,
// and not `part_count` or robe.stet's sums, so that a slip in those can't change them to match.
const seven_parts = 7

spec fn share_a_robe(panel: Int, other: Int) -> Bool { panel / seven_parts == other / seven_parts }

// How many parts lie ahead from one panel to another of its robe, going round from chest to pocket.
spec fn parts_ahead(from: Int, to: Int) -> Int { (to - from + seven_parts) % seven_parts }

pub type Workshop {
  // The number of the panel that's on the loom, and how many hints it has taken.
  pub readonly panel: Size = 0,
  pub readonly hints: Size = 0,
  pub readonly loom: Loom,
  // This is none until that panel is finished.
  pub readonly outcome: Outcome? = none,
  // Every part of every robe that has been begun, by its panel's number.
  pub readonly pieces: List<Piece>,
}
  claim @pieces.size % part_count == 0 and @panel < @pieces.size
  claim not @pieces[@panel].planned.is_empty() and @pieces[@panel].aside is none
  claim @outcome is none or @pieces[@panel].sewn is not none
  // A puzzle that has been begun is never mislaid, so it can't be begun again without its hints.
  claim every at, piece in @pieces {
    at == @panel or piece.planned.is_empty() or piece.sewn is not none or piece.aside is not none
  }
  claim every method { @does_no_harm(old self) }

pub Workshop is Json {
  is_saved = true
  version = 2

  fn upgrade(take old: WorkshopV1) -> Workshop {
    claim never panics

    outcome: Outcome? = if old.panel < old.sewn.size { :sewn_on } else { none }
    Workshop { panel: old.panel, hints: old.hints, loom: old.loom, outcome, pieces: old.pieces() }
  }
}

// However the panel on the loom is finished, no row will give its word away. This isn't one of the
// type's claims, since a game that the first release saved may be partway through a panel that
// fails it.
spec fn Workshop.is_fair(self) -> Bool { solutions.is_fair(@loom.puzzle, @loom.pinned) }

spec fn Workshop.sewn_on(self, panel: Size) -> Panel? { (try @pieces.get(panel)).sewn }

spec fn Workshop.planned_on(self, panel: Size) -> List<Letters> {
  @pieces.get(panel)?.planned else []
}

// Whatever the player does, no part goes bare or gains hints. Unfinished work keeps its puzzle and
// its count of hints until it's finished, and only then can it be sewn on, with that count.
spec fn Workshop.does_no_harm(self, before: Workshop) -> Bool {
  every panel: Size {
    (had, has) = (before.sewn_on(panel), @sewn_on(panel))
    is_no_worse = if had is some(was) { has is some(now) and now.hints <= was.hints } else { true }
    is_no_worse and match (before.work_on(panel), @work_on(panel)) {
      (none, _) => identical(has, had)
      (some(was), some(now)) => {
        identical(has, had)
          and identical(now.loom.puzzle, was.loom.puzzle)
          and now.hints >= was.hints
      }
      (some(was), none) => {
        panel == @panel
          and @loom.is_finished()
          and identical(@loom.puzzle, was.loom.puzzle)
          and (identical(has, had) or (has is some(now) and now.hints >= was.hints))
      }
    }
  }
}

// This part's unfinished panel is now on the loom. If it had none, it has a fresh one, whose word
// is noted. Every other panel is just as it was, whether it's sewn on or not.
spec fn Workshop.has_turned_to(self, panel: Size, before: Workshop) -> Bool {
  @panel == panel and not @is_done() and every at: Size {
    identical(@sewn_on(at), before.sewn_on(at))
      and if at == panel and before.work_on(at) is none {
        @is_fresh() and @planned_on(at) == before.planned_on(at) + [@loom.puzzle.missing()]
      } else {
        identical(@work_on(at), before.work_on(at)) and @planned_on(at) == before.planned_on(at)
      }
  }
}

// The puzzle is all that a new one must be, and the tailor has given no help yet, beyond the pins
// that this part starts with.
spec fn Workshop.is_fresh(self) -> Bool {
  vetting.is_sound(@loom.puzzle, @loom.pinned)
    and @hints == 0
    and @loom.is_bare()
    and @loom.pinned == robe.part_of(@panel).pins
}

pub fn Workshop.new() -> Workshop {
  claim result.is_fresh()
  claim every piece in result.pieces { piece.sewn is none }

  var first_robe = List.filled(part_count, Piece.bare())
  first_robe[0].begin(robe.loom_for(0))
  work = first_robe[0].take_up() else panic("it has just been begun")
  Workshop { loom: work.loom, pieces: first_robe }
}

// Reads a saved game. Words may have been listed since, and one of those may finish the panel on
// the loom or one that's set aside.
pub fn read_saved(text: Str) -> Workshop? {
  claim if result is some(game) {
    every panel: Size {
      not (game.work_on(panel) is some(work) and work.loom.is_finished())
    }
  }

  var game = try json.try_decode<Workshop>(text)
  game.sew_if_finished()
  for edit piece in game.pieces { piece.sew_if_finished() }
  game
}

// The tailor deals with a finished panel at once, and it also stays on the loom to be admired.
pub fn Workshop.is_done(self) -> Bool { @outcome is not none }

// Which of its part's puzzles is on the loom, counting from 0.
pub fn Workshop.weaving(self) -> Size { @pieces[@panel].weaving() }

// The hints of the sewn panel that the one on the loom is judged against. It's none unless this is
// a reweaving, or once that has replaced the old panel.
pub fn Workshop.hints_to_beat(self) -> Size? {
  if @outcome is some(:sewn_on | :replaced) { return none }
  @pieces[@panel].sewn?.hints
}

pub fn Workshop.newest_robe(self) -> Size {
  claim (result + 1) * seven_parts == @pieces.size

  robe.robe_of(@pieces.size - 1)
}

// Where a part's unfinished panel is, if it has one.
pub type Progress = idle | on_loom | set_aside

pub fn Workshop.progress(self, panel: Size) -> Progress {
  require panel < @pieces.size

  if panel == @panel and not @is_done() { return :on_loom }
  if @pieces[panel].aside is none { :idle } else { :set_aside }
}

// A part's unfinished panel, whether that's on the loom or set aside.
pub fn Workshop.work_on(self, panel: Size) -> Work? {
  if panel == @panel and not @is_done() { return Work { loom: @loom, hints: @hints } }
  (try @pieces.get(panel)).aside
}

pub fn Workshop.play(edit self, move: Move) {
  // A move does just what was asked.
  claim if not old @is_done() { is_made(move, old @loom, @loom) }

  // A finished panel takes no more moves, and any other is done just when a move finishes it.
  claim if old @is_done() { identical(self, old self) } else { @is_done() == @loom.is_finished() }

  // The same puzzle stays on the loom. No part of any robe changes, but for sewing that one on.
  claim identical(@loom.puzzle, old @loom.puzzle) and @panel == old @panel
  claim identical(@pieces[@panel].planned, old @pieces[@panel].planned)
  claim @pieces.size == old @pieces.size and every at, was in old @pieces {
    identical(@pieces[at], was) or (at == @panel and @is_done())
  }

  // The move that finishes a panel sews it on as it lies, unless the one that's there is as good.
  claim if not old @is_done() and @outcome is some(outcome) {
    pieces.is_judged(outcome, old @sewn_on(@panel), @sewn_on(@panel), @loom, @hints)
  }

  // The two counts that are shown by the loom are all that a panel is judged by.
  claim if not old @is_done() and @outcome is some(outcome) {
    match old @hints_to_beat() {
      none => outcome == :sewn_on
      some(rival) => outcome == if @hints < rival { Outcome.replaced } else { Outcome.kept }
    }
  }

  // Every hint is counted, and the tailor gives no help without one, so a star is always earned.
  claim if not old @is_done() { @hints == old @hints + Int(move == :hint) }
  claim move == :hint or (@loom.pinned == old @loom.pinned and @loom.stitched == old @loom.stitched)

  // A fair puzzle stays fair, so no row of the panel that's sewn from it gives its word away.
  claim if old @is_fair() { @is_fair() }
  claim if old @is_fair() and not old @is_done() and @outcome is some(:sewn_on | :replaced) {
    @sewn_on(@panel) is some(sewn) and sewn.hides_motto()
  }

  if @is_done() { return }
  match move {
    :shift(strip, to) => @loom.move(strip, to)
    :write(down, letter) => @loom.write(down, letter)
    :unpick => @loom.unpick()
    :go_back(earlier) => @loom.go_back(earlier)
    :hint => {
      @loom.take_hint()
      @hints += 1
    }
  }

  @sew_if_finished()
}

fn Workshop.sew_if_finished(edit self) {
  claim if not old @is_done() and @outcome is some(outcome) {
    pieces.is_judged(outcome, old @sewn_on(@panel), @sewn_on(@panel), @loom, @hints)
  }

  if @is_done() or not @loom.is_finished() { return }
  @outcome = @pieces[@panel].receive(@loom, @hints)
}

spec fn is_made(move: Move, before: Loom, after: Loom) -> Bool {
  match move {
    :shift(strip, to) => after.is_moved(before, strip, to)
    :write(down, letter) => after.is_written(before, down, letter)
    :unpick => after.is_unpicked(before)
    :go_back(earlier) => after.is_put_back(before, earlier)
    :hint => after.is_helped(before)
  }
}

// Puts a part's unfinished panel on the loom, or its first puzzle if it has had none. Any other
// choice is ignored, since a tab that has fallen behind may make one.
pub fn Workshop.choose(edit self, panel: Size) {
  claim @pieces.size == old @pieces.size
  claim if panel < @pieces.size
      and (old @sewn_on(panel) is none or old @work_on(panel) is not none) {
    @has_turned_to(panel, old self)
  } else {
    identical(self, old self)
  }

  if panel >= @pieces.size { return }
  if @pieces[panel].planned.is_empty() {
    @put_on_loom(panel, robe.loom_for(panel))
  } else if @pieces[panel].aside is not none {
    @put_on_loom(panel, none)
  }
}

// A part can only have one reweaving at a time.
pub fn Workshop.offers_reweaving(self, panel: Size) -> Bool {
  claim result == (@sewn_on(panel) is some(sewn) and sewn.hints > 0 and @work_on(panel) is none)

  @pieces.get(panel)?.sewn is some(sewn) and not sewn.has_star() and @progress(panel) == :idle
}

// Begins a reweaving, which `choose` never does. A tab that has fallen behind may ask for one that
// another has already begun, so if none is on offer, this chooses the part, which resumes that one.
pub fn Workshop.reweave(edit self, panel: Size) {
  claim @pieces.size == old @pieces.size
  claim if old @offers_reweaving(panel)
      or old @work_on(panel) is not none
      or (panel < @pieces.size and old @sewn_on(panel) is none) {
    @has_turned_to(panel, old self)
  } else {
    identical(self, old self)
  }

  // The new word isn't one that any part of this robe wears, or has lately had.
  claim if old @offers_reweaving(panel) {
    every at, piece in old @pieces {
      not share_a_robe(at, panel) or not piece.has_lately_had(@loom.puzzle.missing())
    }
  }

  if not @offers_reweaving(panel) { return @choose(panel) }
  first = robe.first_panel_of(panel)
  barred = @pieces[first..first + part_count].flat_map(piece => piece.barred_words())
  @put_on_loom(panel, robe.reweaving_for(panel, @pieces[panel].planned, barred))
}

// Takes up a fresh puzzle for this part, or else the panel that's set aside for it.
fn Workshop.put_on_loom(edit self, panel: Size, take fresh: Loom?) {
  require panel < @pieces.size
  require @progress(panel) == if fresh is none { :set_aside } else { :idle }

  if not @is_done() {
    @pieces[@panel].set_aside(Work { loom: @loom, hints: @hints })
  }

  if fresh is some(start) { @pieces[panel].begin(start) }
  work = @pieces[panel].take_up() else panic("there's a panel to take up")
  @panel = panel
  @loom = work.loom
  @hints = work.hints
  @outcome = none
}

pub fn Workshop.offers_robe(self) -> Bool {
  claim result == (@pieces[@pieces.size - seven_parts..].count(piece => piece.sewn is none) <= 1)

  @pieces[@pieces.size - part_count..].count(piece => piece.sewn is not none) >= enough_panels
}

pub fn Workshop.begin_robe(edit self) {
  claim if old @offers_robe() {
    @has_turned_to(old @pieces.size, old self) and @pieces.size == old @pieces.size + part_count
  } else {
    identical(self, old self)
  }

  if not @offers_robe() { return }
  pocket = @pieces.size
  @pieces.grow_by(part_count, Piece.bare())
  @choose(pocket)
}

// The part to go on to after the one on the loom, or none if it's time for a new robe.
pub fn Workshop.next_panel(self) -> Size? {
  spec newest_pocket = @pieces.size - seven_parts
  spec has_gap = any at, piece in @pieces {
    at != @panel and share_a_robe(at, @panel) and piece.sewn is none
  }

  // Nothing unsewn is passed over on the way round this robe, or from the newest robe's pocket.
  claim if result is some(next) { next < @pieces.size and @pieces[next].sewn is none }
  claim if has_gap {
    result is some(next)
      and next != @panel
      and share_a_robe(next, @panel)
      and every at, piece in @pieces {
        if share_a_robe(at, @panel) and 0 < parts_ahead(@panel, at) < parts_ahead(@panel, next) {
          piece.sewn is not none
        }
      }
  } else {
    (result else @pieces.size) >= newest_pocket
      and every at in newest_pocket..(result else @pieces.size) { @pieces[at].sewn is not none }
  }

  first = robe.first_panel_of(@panel)
  @first_unsewn(@panel + 1, first + part_count)
    else @first_unsewn(first, @panel)
    else @first_unsewn(@pieces.size - part_count, @pieces.size)
}

fn Workshop.first_unsewn(self, from: Size, to: Size) -> Size? {
  require to <= @pieces.size
  claim if result is some(found) { from <= found < to and @pieces[found].sewn is none }
  claim every at in from..(result else to) { @pieces[at].sewn is not none }

  for panel in from..to {
    if @pieces[panel].sewn is none { return panel }
  }

  none
}

pub fn Workshop.start_next(edit self) {
  claim if old @is_done() {
    @has_turned_to(old @next_panel() else old @pieces.size, old self)
  } else {
    identical(self, old self)
  }

  // A saved game can always go on. `robe.loom_for` explains the exceptions.
  claim never panics except [robe.first_robe_puzzle, "deep recursion"]
  claim terminates

  if not @is_done() { return }
  if @next_panel() is some(panel) { @choose(panel) } else { @begin_robe() }
}
