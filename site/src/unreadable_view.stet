// What's shown in place of the game, while there's a save that this release can't read.
import ./session

pub view Unreadable() {
  <section class="unreadable" role="alert">
    <h2>"Your saved game can’t be read"</h2>
    <p>
      "It hasn’t been changed. A newer version of this page may have saved it, so try reloading."
    </p>
    <button class="danger" on.click={session.start_over()}>
      "Give up those robes and start again"
    </button>
  </section>
}
