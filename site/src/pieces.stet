// One part of one robe, with the panel that's sewn on there and any that's set aside for it.
import json { Json }
import ./loom { Loom }
import ./puzzle
import ./words { Letters }

// A reweaving's planned word isn't that of any of this many puzzles before it.
const word_rest = 5

// A panel as the player finished it, which needn't be the way that the generator had in mind.
pub type Panel {
  pub readonly rows: List<Letters>,
  pub readonly motto: Letters,
  pub readonly motto_place: Int,
  pub readonly order: List<Size>,
  pub readonly hints: Size,
  // Which of its part's puzzles it was, counting from 0. Its colors come from this.
  pub readonly weaving: Size = 0,
}
  // Its words were listed when it was sewn on, though some may have been withdrawn since.
  claim words.was_ever_listed(@motto) and every row in @rows { words.was_ever_listed(row) }
  claim every strip in @order { strip < @order.size }
  // It has a strip for each letter of a row, and the motto runs down one of them.
  claim @rows.size == @motto.size and every down, row in @rows {
    row.size == @order.size and row.get(@motto_place) == @motto[down]
  }

pub Panel is Json

pub fn Panel.has_star(self) -> Bool { @hints == 0 }

// What became of a panel when it was finished: it went on a bare part, or it replaced the old
// panel, or the old one was kept.
pub type Outcome = sewn_on | replaced | kept

pub Outcome is Json

// An unfinished panel, and how many hints it has taken.
pub data Work { loom: Loom, hints: Size }

pub Work is Json

pub type Piece {
  pub readonly sewn: Panel? = none,
  pub readonly aside: Work? = none,
  // The planned word of each puzzle that has been begun here, from the first.
  pub readonly planned: List<Letters> = [],
}
  claim if @planned.is_empty() { @sewn is none and @aside is none }

pub Piece is Json

pub fn Piece.bare() -> Piece { Piece {} }

// A part of a game that an earlier release saved.
pub fn Piece.carried_over(take sewn: Panel?, take planned: Letters) -> Piece {
  Piece { sewn, planned: [planned] }
}

// The number of its latest puzzle, counting from 0.
pub fn Piece.weaving(self) -> Size {
  require not @planned.is_empty()

  @planned.size - 1
}

// The words that no reweaving on this robe may be planned with.
pub fn Piece.barred_words(self) -> List<Letters> {
  claim every word: Letters { result.has(word) == @has_lately_had(word) }

  var barred: List<Letters> = @planned[max(@planned.size - word_rest, 0)..]
  if @sewn is some(panel) { barred.push(panel.motto) }
  barred
}

// It's the word that's sewn here, or the planned word of one of the last five puzzles.
pub spec fn Piece.has_lately_had(self, word: [u8]) -> Bool {
  (@sewn is some(panel) and panel.motto == word)
    or any at, earlier in @planned { at >= @planned.size - 5 and earlier == word }
}

// A new puzzle waits to be taken up, like any other.
pub fn Piece.begin(edit self, take start: Loom) {
  @planned.push(start.puzzle.missing())
  @aside = Work { loom: start, hints: 0 }
}

pub fn Piece.set_aside(edit self, take work: Work) {
  require not @planned.is_empty()

  @aside = work
}

pub fn Piece.take_up(edit self) -> Work? { @aside.take() }

// A word that has been listed since a panel was set aside may have finished it.
pub fn Piece.sew_if_finished(edit self) {
  claim @planned == old @planned
  claim if old @aside is some(work) and work.loom.is_finished() {
    @aside is none
      and any outcome: Outcome { is_judged(outcome, old @sewn, @sewn, work.loom, work.hints) }
  } else {
    identical(self, old self)
  }

  work = @aside else return
  if not work.loom.is_finished() { return }
  _ = @receive(work.loom, work.hints)
  @aside = none
}

// Sews on a finished panel, unless there's one here already that took no more hints.
pub fn Piece.receive(edit self, cloth: Loom, hints: Size) -> Outcome {
  require cloth.is_finished() and not @planned.is_empty()
  claim is_judged(result, old @sewn, @sewn, cloth, hints)
  claim identical(self, Piece { ..old self, sewn: @sewn })

  outcome: Outcome = match @sewn {
    none => :sewn_on
    some(there) if hints < there.hints => :replaced
    some(_) => return :kept
  }

  @sewn = Panel {
    rows: cloth.rows(),
    motto: cloth.lettering,
    motto_place: cloth.position(cloth.puzzle.gap).place,
    order: cloth.order,
    hints,
    weaving: @weaving(),
  }

  outcome
}

// What a part wears before and after a finished panel is offered for it.
pub spec fn is_judged(
  outcome: Outcome,
  before: Panel?,
  after: Panel?,
  cloth: Loom,
  hints: Size,
) -> Bool {
  is_sewn_on =
    after is some(panel) and panel.is_cut_from(cloth) and panel.hints == hints and panel.is_listed()
  match outcome {
    :sewn_on => before is none and is_sewn_on
    :replaced => before is some(there) and hints < there.hints and is_sewn_on
    :kept => before is some(there) and hints >= there.hints and identical(after, before)
  }
}

// The panel is just what's on the loom, and its word runs down the place of the missing strip.
spec fn Panel.is_cut_from(self, cloth: Loom) -> Bool {
  @motto == cloth.lettering
    and @order == cloth.order
    and @order.get(@motto_place) == cloth.puzzle.gap
    and @rows.size == cloth.puzzle.height()
    and every down, row in @rows {
      row == cloth.row_with(down, cloth.lettering[down])
        and row.get(@motto_place) == @motto.get(down)
    }
}

// Nothing but the words that are listed today gets onto a robe today.
spec fn Panel.is_listed(self) -> Bool {
  words.is_word(@motto) and every row in @rows { words.is_word(row) }
}

// None of its rows gives its word away.
pub spec fn Panel.hides_motto(self) -> Bool {
  0 <= @motto_place < @order.size
    and every down, row in @rows { puzzle.row_keeps_secret(row, down, @motto_place, @motto) }
}
