// The colors and patterns that strips are woven in.
import random
import ./robe

pub table Dye | color: Literal | is_pale: Bool {
  gold        | "#e9a820"      | true
  straw       | "#ecd08b"      | true
  sky         | "#8fc1dc"      | true
  coral       | "#f08a5d"      | true
  rose        | "#eba3b0"      | true
  lime        | "#b9c657"      | true
  madder      | "#b92f2c"      | false
  leaf        | "#1d7a4c"      | false
  cobalt      | "#2659b0"      | false
  indigo      | "#363d8f"      | false
  teal        | "#13747d"      | false
  plum        | "#7a2d6b"      | false
  rust        | "#a34a1f"      | false
  kola        | "#5b3826"      | false
}

// Each robe is dyed from one of these. A set has a dye for each strip of the widest panel.
const dye_sets: List<List<Dye>> = [
  [:gold, :straw, :madder, :leaf, :cobalt],
  [:sky, :straw, :indigo, :cobalt, :teal],
  [:coral, :gold, :plum, :madder, :indigo],
  [:lime, :straw, :leaf, :teal, :kola],
  [:rose, :sky, :plum, :indigo, :madder],
  [:gold, :coral, :rust, :kola, :teal],
]

// Each outline fills a box that's 48 wide and 8 high.
pub table Motif | outline: Literal {
  teeth         | "M0 0l6 8 6-8 6 8 6-8 6 8 6-8 6 8 6-8z"
  checks        | "M0 0h7v8h7v-8h7v8h6v-8h7v8h7v-8h7v4h-48z"
  bars          | "M0 0h48v2h-48zM0 5h48v3h-48z"
  steps         | "M0 0h24v2h-4v3h-4v3h-8v-3h-4v-3h-4zM24 0h24v2h-4v3h-4v3h-8v-3h-4v-3h-4z"
  zigzag        | "M0 0l8 5 8-5 8 5 8-5 8 5 8-5v3l-8 5-8-5-8 5-8-5-8 5-8-5z"
}

pub data Weave { ground: Dye, accent: Dye, motif: Motif }

// A weave for each of a panel's strips. They're shuffled, so the colors are no clue to the order.
// `weaving` counts a part's puzzles from 0. Each has its own shuffle, or the old panel on the robe
// would be a clue.
pub fn for_panel(panel: Size, weaving: Size = 0) -> List<Weave> {
  var rng = if weaving == 0 { random.new(panel) } else { random.stream(panel, weaving) }
  dyes = dye_sets[robe.robe_of(panel) % dye_sets.size]
  motifs = rng.sample(Motif.all, dyes.size)

  var chosen = List<Weave>()
  for strip, ground in rng.sample(dyes, dyes.size) {
    contrasts = dyes.filter(dye => dye.is_pale != ground.is_pale)
    accent = rng.choice(contrasts) else panic("a set has both pale and dark dyes")
    chosen.push(Weave { ground, accent, motif: motifs[strip] })
  }

  chosen
}
