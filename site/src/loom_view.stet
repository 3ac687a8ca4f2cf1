// The loom: a wooden frame, and the strips that lie across it.
import ./layout { Area }
import ./press { strip_press }
import ./reading
import ./session
import ./strip_view { Band }
import ./thread_view { Thread }

pub view LoomView() {
  live whole = layout.whole(session.cloth.puzzle)
  live rows = reading.read_rows(session.cloth)

  // Elements that stay in one order can glide, but that order mustn't be the answer.
  live drawing_order =
    session.cloth.order.sorted_by(strip => Int(session.strip_weaves[strip].ground))

  live press = strip_press(@whole)

  <svg
    id="loom"
    class.finished={session.game.is_done()}
    class.leaving={session.start_next.running}
    viewBox="{@whole.x} {@whole.y} {@whole.width} {@whole.height}"
    role="img"
    aria-label="The strips on the loom"
  >
    <Frame rows={layout.full_rows(session.cloth.puzzle)}/>
    for strip in @drawing_order {
      <LaidStrip
        strip={strip}
        on.pointerdown={@press.begin(strip, event)}
        on.pick={if @press.is_click { session.aim_at(value) }}
      />
    }
    for down, row in @rows key down { <Thread row={row} down={down}/> }
    if session.hold is some(held) { <LiftedStrip held={held}/> }
  </svg>
  <ol id="rows" class="sr-only" aria-label="Rows" aria-live="polite">
    for down, row in @rows key down { <li>{thread_view.describe(row)}</li> }
  </ol>
}

view LaidStrip(strip: Size, on.pick: Int, ...g) {
  position = session.cloth.position(strip)
  corner = layout.corner(position)
  takes_letters = strip == session.cloth.puzzle.gap and not session.game.is_done()

  <g
    class="strip"
    class.movable={not session.game.is_done() and not session.cloth.is_pinned(strip)}
    class.chosen={session.chosen == strip and not session.game.is_done()}
    class.held={session.hold?.strip == strip}
    data-place={position.place}
    style.transform="translate({corner.x}px, {corner.y}px)"
    ...
  >
    length = F64(session.cloth.letters(strip).size) * layout.row_height
    <rect class="halo" x="-2" y="-16" width={layout.pitch} height={length + 32.0} rx="6"/>
    <Band
      loom={session.cloth}
      strip={strip}
      weave={session.strip_weaves[strip]}
      cursor={if takes_letters { session.cursor } else { none }}
      on.pick={if takes_letters { on.pick(value) }}
    />
  </g>
}

// SVG has no z-index, so a second copy of the held strip follows the pointer above the rest.
view LiftedStrip(held: session.Hold) {
  <g class="lifted" transform="translate({held.corner.x} {held.corner.y})">
    <Band loom={session.cloth} strip={held.strip} weave={session.strip_weaves[held.strip]}/>
  </g>
}

view Frame(rows: Area) {
  <rect class="backing" x="-20" width={rows.width + 40.0} height={rows.height}/>
  for y in [-10.0, rows.height] key y < 0.0 {
    <rect class="beam" x="-56" y={y} width={rows.width + 112.0} height="10" rx="5"/>
  }
  for x in [-50.0, rows.width + 12.0] key x < 0.0 {
    <rect class="post" x={x} y="-24" width="38" height={rows.height + 48.0} rx="8"/>
    <path class="wood-grain" d="M{x + 8.0} -14V{rows.height}m11 14V-4m11 -10V{rows.height}"/>
  }
}
