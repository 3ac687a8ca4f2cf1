import widgets/floating
import widgets/tooltips
import ./advice_view { Advice }
import ./commands
import ./help_view { Help }
import ./loom_view { LoomView }
import ./stand_view { StandView }
import ./tally_view { Tally }
import ./textures_view { Textures }
import ./tools_view { Tools }
import ./unreadable_view { Unreadable }
import ./session

view Page() {
  <div class="workshop dark" on.keydown={commands.press_key(event)}>
    <header><h1>"The Missing Woven Strip"</h1><Help/></header>
    <main>
      if session.is_unreadable {
        <Unreadable/>
      } else {
        <section
          id="bench"
          class="bench"
          class.arriving={session.return_to_loom.running}
          aria-label="Loom"
          tabindex="-1"
        >
          <Advice/>
          // The key also ends any press that began on an earlier puzzle.
          <div class="loom-room">
            <LoomView key={(session.game.panel, session.game.weaving())}/>
          </div>
          <Tally/>
          <Tools/>
        </section>
        <StandView/>
      }
    </main>
    <Textures/>
    <tooltips.Tooltips
      popup_class="tip"
      placement={floating.Placement { side: :top, align: :center }}
    />
  </div>
}
