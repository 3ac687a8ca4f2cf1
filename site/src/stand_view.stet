// The corner of the workshop where the robe stands, with the list of its panels.
import icons { Icon }
import ./pieces { Panel }
import ./robe { Part, part_count }
import ./robe_view { RobeView }
import ./session
import ./stand { count_sewn, count_stars }
import ./workshop { Progress }

pub view StandView() {
  // The stand shows the robe that's being woven, until the player turns it to another.
  var turned_to: Size? = none

  live newest = session.game.newest_robe()
  live woven = robe.robe_of(session.game.panel)
  live number: Size = min(@turned_to else @woven, @newest)
  live panels = stand.panels_on(session.game, @number)
  live working_on: Part? = if session.game.is_done() or @number != @woven {
    none
  } else {
    robe.part_of(session.game.panel)
  }

  task follow_the_loom {
    restart on session.game.outcome, session.game.panel, session.game.weaving()

    @turned_to = none
  }

  <section class="stand light" aria-label="Robe">
    <header>
      if @newest > 0 {
        <button
          class="ghost icon"
          aria-label="Earlier robe"
          disabled={@number == 0}
          on.click={@turned_to = @number - 1}
        >
          <Icon name={icons.chevron_left}/>
        </button>
      }
      <hgroup>
        <h2>"Robe {@number + 1}"</h2>
        <p>
          <span>"{count_sewn(@panels)} of {part_count} panels sewn"</span>
          " · "
          <span class="stars">{count_stars(@panels).with_noun("star", "stars")}</span>
        </p>
      </hgroup>
      if @newest > 0 {
        <button
          class="ghost icon"
          aria-label="Later robe"
          disabled={@number == @newest}
          on.click={@turned_to = @number + 1}
        >
          <Icon name={icons.chevron_right}/>
        </button>
      }
    </header>
    if session.game.offers_robe() {
      <button class="offer" on.click={session.begin_robe()}>
        <Icon name={icons.plus}/>
        "Start a new robe"
      </button>
    }
    <div class="alcove" class.complete={count_sewn(@panels) == part_count}>
      <RobeView
        key={@number}
        number={@number}
        panels={@panels}
        working_on={@working_on}
        on.choose={session.choose_panel(robe.panel_of(@number, value))}
      />
    </div>
    <ol aria-label="Panels">
      for part in Part.all {
        panel = robe.panel_of(@number, part)
        offers_reweaving = session.game.offers_reweaving(panel)

        // A click asks for what its label offers. `reweave` alone won't do, since another tab may
        // have just sewn this part with hints, and it would begin a reweaving that nobody asked
        // for.
        <Label
          part={part}
          sewn={@panels[Int(part)]}
          progress={session.game.progress(panel)}
          offers_reweaving={offers_reweaving}
          on.choose={
            if offers_reweaving { session.reweave(panel) } else { session.choose_panel(panel) }
          }
        />
      }
    </ol>
  </section>
}

view Label(part: Part, sewn: Panel?, progress: Progress, offers_reweaving: Bool, on.choose) {
  <li class.sewn={sewn is not none} class.current={progress == :on_loom}>
    <button
      class="plain"
      disabled={sewn is some(panel) and panel.has_star()}
      on.click={on.choose()}
    >
      <span>{part.title}</span>
      if sewn is some(panel) {
        <span class="motto">{panel.motto.utf8_lossy()}</span>
        <span>
          if panel.has_star() { "★ unaided" } else { {panel.hints.with_noun("hint", "hints")} }
        </span>
      }
      match progress {
        :on_loom => <strong>"on the loom"</strong>
        :set_aside => <em>"set aside"</em>
        :idle => if offers_reweaving { <span class="reweave">"Reweave"</span> }
      }
    </button>
  </li>
}
