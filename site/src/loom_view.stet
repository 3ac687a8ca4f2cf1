// The loom: a wooden frame, and the strips that lie across it.
import ./layout { Area }
import ./session
import ./strip_view { Band, Grain }

pub view LoomView() {
  live whole = layout.whole(session.loom.puzzle)

  // Elements that stay in one order can glide, but that order mustn't be the answer.
  live drawing_order =
    session.loom.order.sorted_by(strip => Int(session.strip_weaves[strip].ground))

  <svg
    id="loom"
    viewBox="{@whole.x} {@whole.y} {@whole.width} {@whole.height}"
    role="img"
    aria-label="The strips on the loom"
  >
    <Grain/>
    <Frame rows={layout.full_rows(session.loom.puzzle)}/>
    for strip in @drawing_order { <LaidStrip strip={strip}/> }
  </svg>
}

view LaidStrip(strip: Size) {
  position = session.loom.position(strip)
  corner = layout.corner(position)

  <g
    class="strip"
    data-place={position.place}
    style.transform="translate({corner.x}px, {corner.y}px)"
  >
    <Band loom={session.loom} strip={strip} weave={session.strip_weaves[strip]}/>
  </g>
}

view Frame(rows: Area) {
  <rect class="backing" x="-20" width={rows.width + 40.0} height={rows.height}/>
  for y in [-10.0, rows.height] key y < 0.0 {
    <rect class="beam" x="-56" y={y} width={rows.width + 112.0} height="10" rx="5"/>
  }
  for x in [-50.0, rows.width + 12.0] key x < 0.0 {
    <rect class="post" x={x} y="-24" width="38" height={rows.height + 48.0} rx="8"/>
    <path class="wood-grain" d="M{x + 8.0} -14V{rows.height}m11 14V-4m11 -10V{rows.height}"/>
  }
}
