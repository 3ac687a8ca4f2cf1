// The controls below the loom.
import browser
import icons { Icon }
import ./commands { Command }
import ./robe
import ./robe_view { RobeView }
import ./session
import ./tray_view { LetterTray }

pub view Tools() {
  <div class="tools" on.mousedown.prevent={keep_focus_off_tools()}>
    if session.game.is_done() {
      <Onward/>
    } else {
      <Arrows/>
      <div class="letters"><LetterTray/></div>
      <Helps/>
    }
  </div>
}

// A tool that had the focus after a click or a tap would be pressed again by Enter or Space. The
// way on from a finished panel keeps it, since Enter is meant to press that. `Window.focus` would
// scroll a short window, and take the tool from under the pointer.
fn keep_focus_off_tools() {
  if session.game.is_done() { return }
  if document.get_element_by_id("bench") is some(bench) { bench.focus(prevent_scroll: true) }
}

view Onward() {
  number = robe.robe_of(session.game.panel)

  <div class="onward">
    <div class="glimpse"><RobeView number={number} panels={session.robe_panels}/></div>
    <button class="primary" autofocus on.click={session.start_next()}>
      if session.game.next_panel() is some(next) {
        owner = if robe.robe_of(next) == number { "the" } else { "robe {robe.robe_of(next) + 1}’s" }
        "Weave {owner} {robe.part_of(next).title.lower_ascii()}"
      } else {
        "Begin a new robe"
      }
      <Icon name={icons.arrow_right}/>
    </button>
  </div>
}

view Helps() {
  <div class="helps">
    <button data-tip="The tailor mends one strip or letter" on.click={session.ask_for_hint()}>
      <Icon name={icons.pin}/>
      "Hint"
    </button>
    <button disabled={not session.cloth.has_guesses()} on.click={session.clear()}>
      <Icon name={icons.scissors}/>
      "Clear"
    </button>
    <button disabled={not session.can_undo} on.click={session.undo()}>
      <Icon name={icons.undo_2}/>
      "Undo"
    </button>
  </div>
}

// These do all that a drag can.
view Arrows() {
  <div class="arrows" role="group" aria-label="Move the chosen strip">
    <Arrow command={:move_left}><Icon name={icons.arrow_left}/></Arrow>
    <Arrow command={:slide_up}><Icon name={icons.arrow_up}/></Arrow>
    <Arrow command={:slide_down}><Icon name={icons.arrow_down}/></Arrow>
    <Arrow command={:move_right}><Icon name={icons.arrow_right}/></Arrow>
    <p id="chosen" class="sr-only" aria-live="polite">{describe_chosen()}</p>
  </div>
}

view Arrow(command: Command, children: view()) {
  <button
    class="icon"
    aria-label={command.label}
    data-tip={command.label}
    on.click={commands.run(command)}
  >
    children()
  </button>
}

fn describe_chosen() -> Text {
  strip = session.chosen
  kind = if strip == session.cloth.puzzle.gap { "The missing strip" } else { "A supplied strip" }
  pin = if session.cloth.is_pinned(strip) { ", pinned" } else { "" }
  "{kind}, in place {session.cloth.position(strip).place + 1}{pin}"
}
