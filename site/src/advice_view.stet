// What the tailor says, above the loom.
import ./reading
import ./robe
import ./session

pub view Advice() {
  // This waits for a held strip to be put down, so the words don't flicker during a drag. A panel
  // that's sewn on stays finished, even if one of its words has been withdrawn since.
  live stage: reading.Stage = if session.game.is_done() {
    :finished
  } else {
    reading.stage(session.game.loom)
  }

  live part = robe.part_of(session.game.panel)
  live motto = session.game.loom.lettering.utf8_lossy()
  live hints = session.game.hints.with_noun("hint", "hints")

  <div class="advice" role="status">
    match @stage {
      :arranging => {
        <h2>"Drag the strips sideways, and up or down"</h2>
        if session.game.loom.has_guesses() {
          <p>
            "The letters that you’ve woven can stop a thread too. Clear them to see what could fit."
          </p>
        } else {
          <p>
            "A row’s thread runs as far as its letters could begin a word. Get them all across."
          </p>
        }
      }
      :dead_end => {
        <h2>"Keep moving the strips"</h2>
        <p>"Each row could be a word, but then no word would run down the missing strip."</p>
      }
      :lettering => {
        <h2>"Now letter the missing strip"</h2>
        <p>
          "Each knot counts the letters that fit its row. Choose so that a word runs down, too."
        </p>
      }
      :wrong_row(row) => {
        <h2>"{row.utf8_lossy()} isn’t in the tailor’s word list"</h2>
        <p>"The strips are fine where they are, so try another letter in that row."</p>
      }
      :wrong_strip => {
        <h2>"The rows are words, but {@motto} isn’t listed"</h2>
        <p>"The new strip has to read as a word too. Which rows would take another letter?"</p>
      }
      :finished if session.game.outcome == :kept => {
        <h2>"You wove {@motto}, but the old panel was kept"</h2>
        <p>
          "This one took {@hints}, and the old {@part.title.lower_ascii()} took no more than that."
        </p>
      }
      :finished if session.game.outcome == :replaced => {
        if session.game.hints == 0 {
          <h2>"You wove {@motto}, and earned the star"</h2>
        } else {
          <h2>"You wove {@motto}, with fewer hints"</h2>
        }
        <p>"The tailor has replaced the robe’s old {@part.title.lower_ascii()} with this panel."</p>
      }
      :finished if session.is_robe_finished => {
        <h2>"You wove {@motto}, and the robe is finished"</h2>
        <p>"The tailor has embroidered the collar, and there are fresh dyes for the next one."</p>
      }
      :finished => {
        <h2>"You wove {@motto}"</h2>
        <p>
          "The tailor has trimmed the panel, and sewn it on as the robe’s {@part.title.lower_ascii()}."
        </p>
      }
    }
  </div>
}
