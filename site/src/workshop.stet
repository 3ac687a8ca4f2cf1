// A whole game: the panel on the loom, and those that have been sewn onto robes.
import json { Json }
import ./loom { Loom, Position }
import ./puzzle
import ./robe
import ./solutions
import ./words { Letters }

pub type Move = shift(strip: Size, to: Position) | write(down: Size, letter: u8) | unpick | hint

// A panel as the player finished it, which needn't be the way that the generator had in mind.
pub type Panel {
  pub readonly rows: List<Letters>,
  pub readonly motto: Letters,
  pub readonly motto_place: Int,
  pub readonly order: List<Size>,
  pub readonly hints: Size,
}
  // Its words were listed when it was sewn on, though some may have been withdrawn since.
  claim words.was_ever_listed(@motto) and every row in @rows { words.was_ever_listed(row) }
  claim every strip in @order { strip < @order.size }
  // It has a strip for each letter of a row, and the motto runs down one of them.
  claim @rows.size == @motto.size and every down, row in @rows {
    row.size == @order.size and row.get(@motto_place) == @motto[down]
  }

pub Panel is Json

pub type Workshop {
  // The number of the panel that's on the loom, and how many hints it has taken.
  pub readonly panel: Size = 0,
  pub readonly hints: Size = 0,
  pub readonly loom: Loom,
  pub readonly sewn: List<Panel> = [],
}
  // No panel is skipped, and none is sewn on twice.
  claim @panel <= @sewn.size <= @panel + 1

pub Workshop is Json

// However the panel on the loom is finished, no row will give its word away. This isn't one of the
// type's claims, since a game that the first release saved may be partway through a panel that
// fails it.
spec fn Workshop.is_fair(self) -> Bool { solutions.is_fair(@loom.puzzle, @loom.pinned) }

// The tailor has given no help yet, beyond the pins that this part starts with.
spec fn Workshop.is_fresh(self) -> Bool {
  @hints == 0 and @loom.is_bare() and @loom.pinned == robe.part_of(@panel).pins
}

pub fn Workshop.new() -> Workshop {
  claim result.sewn.is_empty() and result.is_fresh() and result.is_fair()

  Workshop { loom: robe.loom_for(0) }
}

// Reads a saved game. Words may have been listed since, and one of those may finish its panel.
pub fn read_saved(text: Str) -> Workshop? {
  claim if result is some(game) { game.is_sewn() or not game.loom.is_finished() }

  var game = try json.try_decode<Workshop>(text)
  game.sew_if_finished()
  game
}

// A finished panel goes onto the robe at once, and also stays on the loom to be admired.
pub fn Workshop.is_sewn(self) -> Bool { @sewn.size > @panel }

// The finished panels of a robe that has been begun.
pub fn Workshop.robe_panels(self, number: Size) -> List<Panel> {
  claim result.size <= robe.part_count
  claim every part in 0..robe.part_count {
    result.get(part) == @sewn.get(number * robe.part_count + part)
  }

  first = number * robe.part_count
  @sewn[first..min(first + robe.part_count, @sewn.size)]
}

pub fn Workshop.play(edit self, move: Move) {
  claim if old @is_sewn() { identical(self, old self) } else { @is_sewn() == @loom.is_finished() }
  claim identical(@loom.puzzle, old @loom.puzzle) and @panel == old @panel
  claim every at, panel in old @sewn { @sewn.get(at) == panel }
  claim every added in @sewn[old @sewn.size..] {
    added.is_cut_from(@loom) and added.hints == @hints and added.is_listed()
  }

  claim if not old @is_sewn() { is_made(move, old @loom, @loom) }

  // Every hint is counted, and the tailor gives no help without one, so a star is always earned.
  claim if not old @is_sewn() { @hints == old @hints + Int(move == :hint) }
  claim move == :hint or (@loom.pinned == old @loom.pinned and @loom.stitched == old @loom.stitched)

  claim if old @is_fair() {
    @is_fair() and every added in @sewn[old @sewn.size..] { added.keeps_secret() }
  }

  if @is_sewn() { return }
  match move {
    :shift(strip, to) => @loom.move(strip, to)
    :write(down, letter) => @loom.write(down, letter)
    :unpick => @loom.unpick()
    :hint => {
      @loom.take_hint()
      @hints += 1
    }
  }

  @sew_if_finished()
}

fn Workshop.sew_if_finished(edit self) {
  claim every at, panel in old @sewn { @sewn.get(at) == panel }
  claim every added in @sewn[old @sewn.size..] { added.is_listed() }

  if @is_sewn() or not @loom.is_finished() { return }
  @sewn.push(Panel {
    rows: @loom.rows(),
    motto: @loom.lettering,
    motto_place: @loom.position(@loom.puzzle.gap).place,
    order: @loom.order,
    hints: @hints,
  })
}

// The panel is just what's on the loom, and its word runs down the place of the missing strip.
spec fn Panel.is_cut_from(self, cloth: Loom) -> Bool {
  @motto == cloth.lettering
    and @order == cloth.order
    and @order.get(@motto_place) == cloth.puzzle.gap
    and @rows.size == cloth.puzzle.height()
    and every down, row in @rows {
      row == cloth.row_with(down, cloth.lettering[down])
        and row.get(@motto_place) == @motto.get(down)
    }
}

// Nothing but the words that are listed today gets onto a robe today.
spec fn Panel.is_listed(self) -> Bool {
  words.is_word(@motto) and every row in @rows { words.is_word(row) }
}

spec fn Panel.keeps_secret(self) -> Bool {
  0 <= @motto_place < @order.size
    and every down, row in @rows { puzzle.keeps_secret(row, down, @motto_place, @motto) }
}

spec fn is_made(move: Move, before: Loom, after: Loom) -> Bool {
  match move {
    :shift(strip, to) => after.is_moved(before, strip, to)
    :write(down, letter) => after.is_written(before, down, letter)
    :unpick => after.is_unpicked(before)
    :hint => after.is_helped(before)
  }
}

pub fn Workshop.start_next(edit self) {
  claim if old @is_sewn() { @is_fresh() and @is_fair() }
  claim if old @is_sewn() { @panel == old @panel + 1 } else { identical(self, old self) }
  claim identical(@sewn, old @sewn)

  // A saved game can always go on. `robe.loom_for` explains the exceptions.
  claim never panics except [robe.first_robe_puzzle, "deep recursion"]
  claim terminates

  if not @is_sewn() { return }
  @panel = @sewn.size
  @loom = robe.loom_for(@panel)
  @hints = 0
}
