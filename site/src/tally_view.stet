// Which part is on the loom, and the hints that it will be judged by.
import ./robe
import ./session

pub view Tally() {
  <p class="tally" aria-live="polite">
    <strong>{robe.part_of(session.game.panel).title}</strong>
    <span>" This puzzle: " <b>{session.game.hints.with_noun("hint", "hints")}</b></span>
    if session.game.hints_to_beat() is some(hints) {
      <span>" Sewn panel: " <b>{hints.with_noun("hint", "hints")}</b></span>
    }
  </p>
}
