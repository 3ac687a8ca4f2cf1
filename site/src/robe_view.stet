// A robe on its stand. Parts that are yet to be woven are plain calico.
import ./cuts { Cut, Quad }
import ./pieces { Panel }
import ./robe { Part, part_count }
import ./stand { count_sewn, count_stars }
import ./weaves { Weave }

// `panels` has what's sewn on each part, and `working_on` is the part that's on the
// loom. `on.choose` is told which unsewn part was clicked.
pub view RobeView(number: Size, panels: [Panel?], working_on: Part? = none, on.choose: Part) {
  has_hem = count_stars(panels) == part_count
  hem = if has_hem { ", and a golden hem" } else { "" }

  <svg
    class="robe"
    viewBox="0 0 440 500"
    role="img"
    aria-label="A robe with {count_sewn(panels)} of its {part_count} panels{hem}"
  >
    <Stand/>
    for part in cuts.back_to_front {
      cut = cuts.cut_of(part)
      <g data-part={part.name}>
        <polygon
          class="calico"
          class.current={working_on == part}
          points={cut.shape.points()}
          role="presentation"
          on.click={on.choose(part)}
        />
        if panels[Int(part)] is some(panel) {
          <SewnPanel
            key={panel.weaving}
            panel={panel}
            cut={cut}
            strip_weaves={weaves.for_panel(robe.panel_of(number, part), panel.weaving)}
          />
        }
      </g>
    }
    if has_hem { <Hem/> }
    <Collar is_embroidered={count_sewn(panels) == part_count}/>
  </svg>
}

view Stand() {
  <ellipse cx="220" cy="490" rx="140" ry="8" fill="#0002"/>
  <g class="wood">
    <rect x="212" y="24" width="16" height="456"/>
    <path d="M140 490q10 -14 62 -20h36q52 6 62 20z"/>
    <path d="M8 72L220 50L432 72v10L220 60L8 82z"/>
    <circle cx="220" cy="20" r="15"/>
    <circle cx="10" cy="77" r="8"/>
    <circle cx="430" cy="77" r="8"/>
  </g>
}

view Collar(is_embroidered: Bool) {
  <g class="collar" class.embroidered={is_embroidered}>
    <path class="facing" d="M176 48C176 128 264 128 264 48z"/>
    <path class="needlework" d="M184 50C184 115 256 115 256 50"/>
    <path class="opening" d="M193 48C193 102 247 102 247 48z"/>
    <rect class="wood" x="212" y="33" width="16" height="54"/>
  </g>
}

view Hem() {
  <g class="hem">
    <path class="braid" d="M83 418L156 430H284L357 418L359 436L284 448H156L81 436z"/>
    <path class="beads" d="M88 428L156 439H284L352 428"/>
  </g>
}

view SewnPanel(panel: Panel, cut: Cut, strip_weaves: [Weave]) {
  for place, strip in panel.order key place {
    weave = strip_weaves[strip]
    <g class="band" style.animation-delay="{place * 140}ms">
      <polygon
        class="length"
        points={cut.shape.cell(place, panel.order.size, 0, 1).points()}
        fill={weave.ground.color}
      />
      for down in 0..cut.blocks {
        block = cut.shape.cell(place, panel.order.size, down, cut.blocks)
        if place == panel.motto_place and panel.motto.get(down - cut.motto_start) is some(letter) {
          <LetterBlock block={block} letter={letter}/>
        } else {
          // As in kente, plain and patterned blocks alternate, and neighboring strips are
          // staggered.
          <WovenBlock block={block} weave={weave} is_plain={(place + down) % 2 == 0}/>
        }
      }
    </g>
  }
  <polygon points={cut.shape.points()} fill="url(#grain)"/>
  <polygon class="seam" points={cut.shape.points()} fill="url(#folds)"/>
}

view WovenBlock(block: Quad, weave: Weave, is_plain: Bool) {
  <g transform={block.fit_square(48.0)} fill={weave.accent.color}>
    if is_plain {
      <path d="M-19 -24h4v48h-4zM15 -24h4v48h-4z"/>
    } else {
      <path d="M-24 -23h48v6h-48zM-24 17h48v6h-48z"/>
      <path d={weave.motif.outline} transform="translate(-24 0) scale(1 1.6)"/>
      <path d={weave.motif.outline} transform="translate(-24 0) scale(1 -1.6)"/>
    }
  </g>
}

view LetterBlock(block: Quad, letter: u8) {
  middle = block.at(0.5, 0.5)

  <rect class="patch" x="-20" y="-20" width="40" height="40" transform={block.fit_square(48.0)}/>
  <text x={middle.x} y={middle.y + 4.5}>"{Char(letter)}"</text>
}
