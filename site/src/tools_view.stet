// The controls below the loom.
import icons { Icon }
import ./commands { Command }
import ./session
import ./tray_view { LetterTray }

pub view Tools() {
  <div class="tools">
    <Arrows/>
    <div class="letters"><LetterTray/></div>
  </div>
}

// These do all that a drag can.
view Arrows() {
  <div class="arrows" role="group" aria-label="Move the chosen strip">
    <Arrow command={:move_left}><Icon name={icons.arrow_left}/></Arrow>
    <Arrow command={:slide_up}><Icon name={icons.arrow_up}/></Arrow>
    <Arrow command={:slide_down}><Icon name={icons.arrow_down}/></Arrow>
    <Arrow command={:move_right}><Icon name={icons.arrow_right}/></Arrow>
    <p id="chosen" class="sr-only" aria-live="polite">{describe_chosen()}</p>
  </div>
}

view Arrow(command: Command, children: view()) {
  <button
    class="icon"
    aria-label={command.label}
    data-tip={command.label}
    on.click={commands.run(command)}
  >
    children()
  </button>
}

fn describe_chosen() -> Text {
  strip = session.chosen
  kind = if strip == session.cloth.puzzle.gap { "The missing strip" } else { "A supplied strip" }
  pin = if session.cloth.is_pinned(strip) { ", pinned" } else { "" }
  "{kind}, in place {session.cloth.position(strip).place + 1}{pin}"
}
