// The thread that runs across a row, and the knot on the right-hand post that says how it did.
import ./layout { pitch, row_height }
import ./reading { RowReading }

pub view Thread(row: RowReading, down: Size) {
  width = row.letters.size

  <g
    class="thread"
    class.whole={row.verdict != :no_word}
    data-row={down}
    transform="translate(0 {(F64(down) + 0.5) * row_height})"
  >
    // A stitch leads up to each letter, and the last one leads to the knot.
    for at in 0..=width {
      is_sewn = at < row.reach or row.reach == width
      <g transform="translate({F64(at) * pitch - 23.0} 0)">
        <rect
          class="stitch"
          class.sewn={is_sewn}
          y="-3"
          width="42"
          height="6"
          rx="3"
          style.transition-delay="{if is_sewn { at * 50 } else { 0 }}ms"
        />
      </g>
    }
    <circle class="spool" cx="-31" r="10"/>
    <circle class="spindle" cx="-31" r="3"/>
    <g
      class="knot"
      class.tied={row.verdict == :word}
      transform="translate({F64(width) * pitch + 27.0} 0)"
    >
      <circle r="14"/>
      match row.verdict {
        :no_word => <path class="cross" d="M-4 -4l8 8m0 -8l-8 8"/>
        :open(fits) => <text y="5.5">"{fits}"</text>
        :word => <path d="M-6 0l4 5l8 -10"/>
      }
    </g>
  </g>
}

// The same news in words, for a screen reader.
pub fn describe(row: RowReading) -> Text {
  spelled = row.letters.map(letter => "{Char(letter)}").join(" ").replace("_", "blank")
  match row.verdict {
    :no_word => "{spelled}: the thread stops after {row.reach.with_noun("letter", "letters")}"
    :open(fits) => "{spelled}: {fits.with_noun("letter fits", "letters fit")}"
    :word => "{spelled}: a word"
  }
}
