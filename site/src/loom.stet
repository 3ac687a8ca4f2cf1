// A panel as it lies on the loom, and the moves that a player can make.
import json { Json }
import ./puzzle { Puzzle }
import ./words { Letters, blank }

// Where a strip lies. `place` counts from the left, and `slide` is how many of its letters are
// above the top row.
pub data Position { place: Int, slide: Int }

// A strip is known by its index in the puzzle. The loom keeps only where each one lies, and never a
// copy of a supplied strip's letters, so no move can put those out of order.
pub type Loom {
  pub readonly puzzle: Puzzle,
  // The strip that's in each place.
  pub readonly order: List<Size>,
  // How far each strip has been slid.
  pub readonly slides: List<Size>,
  // What the player has written on the missing strip.
  pub readonly lettering: Letters,
  // The tailor helps by pinning strips from the left, and then by stitching letters from the top.
  pub readonly pinned: Size = 0,
  pub readonly stitched: Size = 0,
}
  // No strip is lost, and none is in two places.
  claim @order.size == @puzzle.width() and every strip in @order { strip < @puzzle.width() }
  // allow(slow-guard): a panel is only as wide as a listed word.
  claim every a, first in @order {
    every b, second in @order { a == b or first != second }
  }
  // Every strip crosses all of the rows.
  claim @slides.size == @puzzle.width() and @lettering.size == @puzzle.height()
  claim every strip, slide in @slides { slide <= @puzzle.slack(strip) }
  // Whatever the tailor has fixed is right, and stays so.
  claim @pinned <= @puzzle.width() and @stitched <= @puzzle.height()
  claim @stitched == 0 or @pinned == @puzzle.width()
  claim every strip in 0..@pinned {
    @order[strip] == strip and @slides[strip] == @puzzle.strips[strip].start
  }
  claim every down in 0..@stitched { @lettering[down] == @puzzle.missing()[down] }

pub Loom is Json

pub fn Loom.new(take puzzle: Puzzle) -> Loom {
  claim identical(result.puzzle, old puzzle)
  claim result.is_bare() and result.pinned == 0

  order = List<Size>.filled_by(puzzle.width(), strip => strip)
  slides = List<Size>.filled(puzzle.width(), 0)
  lettering = List.filled(puzzle.height(), blank)
  Loom { puzzle, order, slides, lettering }
}

// Nothing has been lettered, by the player or by the tailor.
pub spec fn Loom.is_bare(self) -> Bool {
  @stitched == 0 and every letter in @lettering { letter == blank }
}

pub fn Loom.position(self, strip: Size) -> Position {
  require strip < @puzzle.width()
  claim @order.get(result.place) == strip and @slides.get(strip) == result.slide
  claim never panics

  proof pigeonhole_in_range(@order, other => other, 0, @order.size)
  prove any other in @order { other == strip }
  place = @order.find(strip) else panic("every strip has a place")
  Position { place, slide: @slides[strip] }
}

pub fn Loom.is_pinned(self, strip: Size) -> Bool { strip < @pinned }

// Whether there are any letters that the player could unpick.
pub fn Loom.has_guesses(self) -> Bool { @lettering[@stitched..].any(letter => letter != blank) }

// The first unlettered row, or else the last.
pub fn Loom.next_row(self) -> Size { @lettering.find(blank) else @lettering.size - 1 }

// What a strip shows, from top to bottom.
pub fn Loom.letters(self, strip: Size) -> [u8] {
  if strip == @puzzle.gap { @lettering } else { @puzzle.strips[strip].letters }
}

// What a full row reads, from left to right.
pub fn Loom.row(self, down: Size) -> Letters {
  claim result.size == @order.size

  // Each row further down shows a supplied strip's next letter, so they're never out of order.
  claim every place, strip in @order {
    result[place]
      == if strip == @puzzle.gap {
        @lettering[down]
      } else {
        @puzzle.strips[strip].letters[@slides[strip] + down]
      }
  }

  @order.map(strip => @letters(strip)[@slides[strip] + down])
}

pub fn Loom.rows(self) -> List<Letters> {
  claim result.size == @puzzle.height()
  claim every down, row in result { row == @row_with(down, @lettering[down]) }

  List.filled_by(@puzzle.height(), down => @row(down))
}

// What a full row would read, if the missing strip had this letter there.
pub spec fn Loom.row_with(self, down: Int, letter: u8) -> Letters {
  require 0 <= down < @puzzle.height()

  @order.map(strip => if strip == @puzzle.gap {
    letter
  } else {
    @puzzle.strips[strip].letters[@slides[strip] + down]
  })
}

// A row is full if every strip reaches it. Rows above the top one have negative numbers.
spec fn Loom.is_full(self, down: Int) -> Bool {
  every strip, slide in @slides { 0 <= slide + down < @letters(strip).size }
}

// However the strips slide, there's a full row for each letter of the missing strip, and no other.
pub proof fn Loom.full_rows_cross_the_missing_strip(self, down: Int) {
  claim @is_full(down) == (0 <= down < @puzzle.height())

  // The missing strip can't slide.
  prove @slides[@puzzle.gap] == 0
}

pub fn Loom.is_finished(self) -> Bool {
  spec has_words_across = every down: Int {
    if @is_full(down) { words.is_listed(@row(down)) }
  }

  claim result == (has_words_across and words.is_listed(@lettering))
  claim result == @is_solved_by(@lettering)

  // Enough hints finish any panel, whatever moves have been made.
  claim if @is_all_given() { result }

  for down in 0..@puzzle.height() {
    row = @row(down)
    prove if @is_all_given() { row == @puzzle.rows[down] }
    if not words.is_listed(row) { return false }
  }

  words.is_listed(@lettering)
}

// With the strips as they lie, this word on the missing strip would finish the panel.
pub spec fn Loom.is_solved_by(self, word: [u8]) -> Bool {
  word.size == @puzzle.height()
    and words.is_word(word)
    and every down, letter in word { words.is_word(@row_with(down, letter)) }
}

// Some word would finish the panel, with no strip moved and none of the tailor's stitches changed.
pub spec fn Loom.can_finish_as_laid(self) -> Bool {
  any word in words.dictionary(@puzzle.height()) {
    @is_solved_by(word) and every down in 0..@stitched { word[down] == @lettering[down] }
  }
}

// The letters that each row would take.
pub fn Loom.gap_fillings(self) -> List<Letters> {
  claim result.size == @puzzle.height()
  claim every down, letters in result {
    every letter: u8 {
      letters.has(letter) == words.is_word(@row_with(down, letter))
    }
  }

  gap = @position(@puzzle.gap).place
  rows = @rows()
  prove every down, row in rows {
    every letter: u8 { row.with_item_at(gap, letter) == @row_with(down, letter) }
  }

  rows.map(row => words.fillings(row, gap))
}

// The words that would finish the panel, with the strips as they lie.
pub fn Loom.finishing_words(self) -> List<Letters> {
  claim every word in result { @is_solved_by(word) }
  claim every word in words.dictionary(@puzzle.height()) { result.has(word) == @is_solved_by(word) }

  choices = @gap_fillings()
  words.listed(@puzzle.height()).filter(word => words.is_spelled_from(word, choices))
}

// The tailor only stitches once every strip is pinned, so a stitch never blocks the way.
pub proof fn Loom.planned_word_fits_stitches(self) {
  claim @stitched == 0 or @is_solved_by(@puzzle.missing())

  // With every strip pinned, the rows are the planned ones.
  prove every down, letter in @puzzle.missing() {
    @stitched == 0 or @row_with(down, letter) == @puzzle.rows[down]
  }
}

// Moves a strip as near to `to` as it can go. The strips that it passes close up behind it.
// A pinned strip neither moves nor makes way.
pub fn Loom.move(edit self, strip: Size, to: Position) {
  require strip < @puzzle.width()
  claim @is_moved(old self, strip, to)
  claim if old @order.get(to.place) == strip { @order == old @order }

  if @is_pinned(strip) { return }
  var place = @position(strip).place
  goal = to.place.clamp(@pinned, @order.size - 1)
  while place != goal {
    invariant @pinned <= place < @order.size and @order[place] == strip
    invariant others(@order, strip) == others(old @order, strip)
    decreases (goal - place).abs()

    next = if place < goal { place + 1 } else { place - 1 }
    spec before = @order
    @order.swap(place, next)
    proof passing_keeps_others(before, @order, min(place, next), strip)
    place = next
  }

  @slides[strip] = to.slide.clamp(0, @puzzle.slack(strip))
}

pub spec fn Loom.is_moved(self, before: Loom, strip: Size, to: Position) -> Bool {
  if before.is_pinned(strip) { return identical(self, before) }
  @has_same_help(before)
    and @lettering == before.lettering
    and strip < @puzzle.width()
    and @order[to.place.clamp(@pinned, @order.size - 1)] == strip
    and @slides[strip] == to.slide.clamp(0, @puzzle.slack(strip))
    and @keeps_others(before, strip)
}

spec fn Loom.has_same_help(self, before: Loom) -> Bool {
  identical(@puzzle, before.puzzle) and @pinned == before.pinned and @stitched == before.stitched
}

// The other strips keep their slides, and their order among themselves.
spec fn Loom.keeps_others(self, before: Loom, strip: Int) -> Bool {
  others(@order, strip) == others(before.order, strip)
    and every other, slide in before.slides { other == strip or @slides.get(other) == slide }
}

spec fn Loom.is_laid_as(self, other: Loom) -> Bool {
  @order == other.order and @slides == other.slides
}

// All the strips but one, from left to right.
spec fn others(order: [Size], strip: Int) -> List<Size> { order.filter(other => other != strip) }

proof fn passing_keeps_others(before: [Size], after: [Size], left: Int, strip: Int) {
  require 0 <= left < before.size - 1 and (before[left] == strip or before[left + 1] == strip)
  require after == before.with_item_at(left, before[left + 1]).with_item_at(left + 1, before[left])
  claim others(after, strip) == others(before, strip)

  // Only the two neighbors have changed places.
  prove after == before[..left] + [before[left + 1]] + [before[left]] + before[left + 2..]
}

// Writes a letter, or a blank, on the missing strip, unless the tailor has stitched that row.
pub fn Loom.write(edit self, down: Size, letter: u8) {
  require down < @puzzle.height()
  claim @is_written(old self, down, letter)

  if down >= @stitched { @lettering[down] = letter }
}

pub spec fn Loom.is_written(self, before: Loom, down: Size, letter: u8) -> Bool {
  @has_same_help(before) and @is_laid_as(before) and every at, was in before.lettering {
    @lettering[at] == if at == down and at >= @stitched { letter } else { was }
  }
}

// Clears the player's own letters.
pub fn Loom.unpick(edit self) {
  claim @is_unpicked(old self)

  for down in @stitched..@puzzle.height() { @lettering[down] = blank }
}

pub spec fn Loom.is_unpicked(self, before: Loom) -> Bool {
  @has_same_help(before) and @is_laid_as(before) and every at, was in before.lettering {
    @lettering[at] == if at >= @stitched { blank } else { was }
  }
}

// Pins the next strip where it belongs, and returns true if it had to be moved.
pub fn Loom.pin_next(edit self) -> Bool {
  require @pinned < @puzzle.width()
  claim identical(self, Loom {
    ..old self,
    order: @order,
    slides: @slides,
    pinned: old @pinned + 1,
  })

  claim result == not @is_laid_as(old self)
  claim @keeps_others(old self, old @pinned)

  strip = @pinned
  home = Position { place: strip, slide: @puzzle.strips[strip].start }
  was_wrong = @position(strip) != home
  @move(strip, home)
  @pinned += 1
  was_wrong
}

// Stitches the next letter, and returns true if it wasn't there already.
fn Loom.stitch_next(edit self) -> Bool {
  require @pinned == @puzzle.width() and @stitched < @puzzle.height()

  letter = @puzzle.missing()[@stitched]
  was_wrong = @lettering[@stitched] != letter
  @lettering[@stitched] = letter
  @stitched += 1
  was_wrong
}

// Whether this could be an earlier state of that loom, since help is never taken away.
pub fn Loom.could_precede(self, later: Loom) -> Bool {
  @puzzle == later.puzzle and @pinned <= later.pinned and @stitched <= later.stitched
}

// Puts the strips and the letters back as they once were, but for those that the tailor has pinned
// or stitched since.
pub fn Loom.go_back(edit self, earlier: Loom) {
  require earlier.could_precede(self)
  claim @is_put_back(old self, earlier)

  var back = copy earlier
  while back.pinned < @pinned {
    invariant loose(back.order, @pinned) == loose(earlier.order, @pinned)

    proof pinned_strip_is_not_loose(back.order, back.pinned, @pinned)
    _ = back.pin_next()
    proof pinned_strip_is_not_loose(back.order, back.pinned - 1, @pinned)
  }

  while back.stitched < @stitched {
    invariant every at in @stitched..@lettering.size {
      earlier.lettering.get(at) == back.lettering[at]
    }

    _ = back.stitch_next()
  }

  self = back
}

pub spec fn Loom.is_put_back(self, before: Loom, earlier: Loom) -> Bool {
  is_unhelped = earlier.pinned == before.pinned and earlier.stitched == before.stitched
  @has_same_help(before)
    and (if is_unhelped { identical(self, earlier) })
    and loose(@order, @pinned) == loose(earlier.order, @pinned)
    and (every strip in @pinned..@slides.size { earlier.slides.get(strip) == @slides[strip] })
    and (every at in @stitched..@lettering.size { earlier.lettering.get(at) == @lettering[at] })
}

// The strips that aren't pinned, from left to right.
spec fn loose(order: [Size], pinned: Int) -> List<Size> { order.filter(strip => strip >= pinned) }

proof fn pinned_strip_is_not_loose(order: [Size], strip: Int, pinned: Int) {
  require strip < pinned
  claim loose(others(order, strip), pinned) == loose(order, pinned)

  if order.size > 0 {
    pinned_strip_is_not_loose(order[..order.size - 1], strip, pinned)
  }
}

pub fn Loom.take_hint(edit self) {
  claim identical(@puzzle, old @puzzle)
  claim @is_helped(old self)

  // A hint never moves strips that would do as they lie, whether or not that's how they were
  // planned.
  claim if (old self).can_finish_as_laid() { @is_laid_as(old self) }

  if not @is_laid_as_planned() {
    if @finishing_words().min_by(word => @count_differences(word)) is some(nearest) {
      return @lend_letter(nearest)
    }
  }

  @fix_next()
}

fn Loom.is_laid_as_planned(self) -> Bool {
  every at, strip in @puzzle.strips { @order[at] == at and @slides[at] == strip.start }
}

fn Loom.count_differences(self, word: [u8]) -> Int {
  List.filled_by(word.size, down => Int(@lettering[down] != word[down])).sum()
}

// Pins and stitches only hold what was planned, so this letter is written as the player's own are.
fn Loom.lend_letter(edit self, word: [u8]) {
  require word.size == @puzzle.height() and @stitched == 0
  claim @is_nearer(old self, word)

  for down, letter in word {
    if @lettering[down] != letter { return @write(down, letter) }
  }
}

// The tailor confirms what's right so far and mends the first thing that isn't, so a hint is never
// spent on something that the player already had.
fn Loom.fix_next(edit self) {
  claim identical(@puzzle, old @puzzle)
  claim @is_fixed_further(old self)
  claim if (old self).is_laid_as_planned() { @is_laid_as(old self) }

  while @pinned < @puzzle.width() {
    if @pin_next() { return }
  }

  while @stitched < @puzzle.height() {
    invariant @is_laid_as(old self) and @lettering == old @lettering

    if @stitch_next() { return }
  }
}

// A player who has found a layout that wasn't planned gets a letter for it.
pub spec fn Loom.is_helped(self, before: Loom) -> Bool {
  if before.is_laid_as_planned() or not before.can_finish_as_laid() {
    return @is_fixed_further(before)
  }

  any word in words.dictionary(before.puzzle.height()) {
    before.is_solved_by(word) and @is_nearer(before, word)
  }
}

// One letter that wasn't the word's now is, unless they all were.
spec fn Loom.is_nearer(self, before: Loom, word: [u8]) -> Bool {
  if before.lettering == word { return identical(self, before) }
  any down, letter in word {
    before.lettering.get(down) != letter
      and @lettering.get(down) == letter
      and @is_written(before, down, letter)
  }
}

spec fn Loom.is_all_given(self) -> Bool {
  @pinned == @puzzle.width() and @stitched == @puzzle.height()
}

// The last strip to be pinned has moved, or else the last letter to be stitched has changed, and
// the rest is as the player had it. Only the final hint may find nothing to mend.
spec fn Loom.is_fixed_further(self, before: Loom) -> Bool {
  (is_same_layout, is_same_lettering) = (@is_laid_as(before), @lettering == before.lettering)
  mends_strip = is_same_lettering and @keeps_others(before, @pinned - 1)
  mends_letter = is_same_layout
    and every at, was in before.lettering { at == @stitched - 1 or @lettering.get(at) == was }

  @pinned >= before.pinned
    and @stitched >= before.stitched
    and (@is_all_given() or @pinned + @stitched > before.pinned + before.stitched)
    and (mends_strip or mends_letter)
    and (@is_all_given() or not (is_same_layout and is_same_lettering))
}
