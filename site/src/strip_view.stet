// Draws one strip, with its top left corner at the origin.
import ./layout { row_height, strip_width }
import ./loom { Loom }
import ./weaves { Weave }
import ./words { blank }

// `cursor` is a row to outline, and `on.pick` is told which row was clicked.
pub view Band(loom: Loom, strip: Size, weave: Weave, cursor: Int? = none, on.pick: Int) {
  letters = loom.letters(strip)
  length = F64(letters.size) * row_height

  <path class="fringe" d="M2 -6h73M2 {length + 6.0}h73" stroke={weave.ground.color}/>
  for at, letter in letters key at {
    down = at - loom.slides[strip]
    <g
      class="cell"
      role="presentation"
      class.new={strip == loom.puzzle.gap}
      data-down={down}
      on.click={on.pick(down)}
      class.spare={not 0 <= down < loom.puzzle.height()}
      transform="translate(0 {F64(at) * row_height})"
    >
      if letter == blank {
        <BareWarp weave={weave}/>
      } else {
        <WovenLetter letter={letter} weave={weave}/>
      }
      if strip == loom.puzzle.gap and down < loom.stitched {
        <rect class="tacking" x="19" y="15" width="38" height="34"/>
      }
      if cursor == down {
        <rect class="cursor" x="13" y="9" width="50" height="46" rx="6"/>
      }
    </g>
  }
  if loom.is_pinned(strip) { <Pin y={F64(loom.slides[strip]) * row_height}/> }
}

// The missing strip is only threads, until a letter is woven into it.
view BareWarp(weave: Weave) {
  <rect width={strip_width} height={row_height} fill="transparent"/>
  <path class="warp" d="M2 32h73" stroke={weave.ground.color} stroke-width={row_height}/>
  <rect class="vacancy" x="16" y="12" width="44" height="40" rx="4"/>
  <text class="letter unknown" x="38" y="41">"?"</text>
}

view WovenLetter(letter: u8, weave: Weave) {
  <g class="woven">
    <rect class="ground" width={strip_width} height={row_height} fill={weave.ground.color}/>
    <g fill={weave.accent.color}>
      <path d="M3 0h4v64h-4zM9 0h1.5v64h-1.5zM65.5 0h1.5v64h-1.5zM69 0h4v64h-4z"/>
      <path d={weave.motif.outline} transform="translate(14 0)"/>
      <path d={weave.motif.outline} transform="translate(14 64) scale(1 -1)"/>
    </g>
    <rect class="patch" x="16" y="12" width="44" height="40" rx="2"/>
    <rect width={strip_width} height={row_height} fill="url(#grain)"/>
    <text class="letter" x="38" y="43">"{Char(letter)}"</text>
  </g>
}

view Pin(y: F64) {
  <g class="pin" transform="translate(12 {y - 4.0})">
    <path d="M0 0l46 12"/>
    <circle r="8"/>
    <circle class="glint" cx="-2.5" cy="-2.5" r="2.5"/>
  </g>
}
