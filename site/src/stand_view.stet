// The corner of the workshop where the robe stands, with the list of its panels.
import icons { Icon }
import ./pieces { Panel }
import ./robe { Part, part_count }
import ./robe_view { RobeView }
import ./session
import ./workshop { count_sewn }

pub view StandView() {
  // The player can look back through the robes that they've finished.
  var robes_back = 0

  live newest = session.game.newest_robe()
  live number: Size = max(@newest - @robes_back, 0)
  live panels = session.game.robe_panels(@number)
  live working_on: Part? = if session.game.is_done() or @number != @newest {
    none
  } else {
    robe.part_of(session.game.panel)
  }

  task return_to_newest {
    restart on session.game.outcome, session.game.panel

    @robes_back = 0
  }

  <section class="stand light" aria-label="Robe">
    <header>
      if @newest > 0 {
        <button
          class="ghost icon"
          aria-label="Earlier robe"
          disabled={@number == 0}
          on.click={@robes_back += 1}
        >
          <Icon name={icons.chevron_left}/>
        </button>
      }
      <hgroup>
        <h2>"Robe {@number + 1}"</h2>
        <p>"{count_sewn(@panels)} of {part_count} panels sewn"</p>
      </hgroup>
      if @newest > 0 {
        <button
          class="ghost icon"
          aria-label="Later robe"
          disabled={@number == @newest}
          on.click={@robes_back -= 1}
        >
          <Icon name={icons.chevron_right}/>
        </button>
      }
    </header>
    <div class="alcove" class.complete={count_sewn(@panels) == part_count}>
      <RobeView key={@number} number={@number} panels={@panels} working_on={@working_on}/>
    </div>
    <ol aria-label="Panels">
      for part in Part.all {
        <Label part={part} panel={@panels[Int(part)]} is_current={@working_on == part}/>
      }
    </ol>
  </section>
}

view Label(part: Part, panel: Panel?, is_current: Bool) {
  <li class.sewn={panel is not none} class.current={is_current}>
    <div>{part.title}</div>
    if panel is some(sewn) {
      <div class="motto">{sewn.motto.utf8_lossy()}</div>
      <div>
        if sewn.hints == 0 { "★ unaided" } else { {sewn.hints.with_noun("hint", "hints")} }
      </div>
    } else if is_current {
      <div><strong>"on the loom"</strong></div>
    }
  </li>
}
