// The "How to play" button, and the sheet that it opens.
import icons { Icon }
import widgets/dialog
import widgets/shortcuts
import ./commands

pub view Help() {
  var is_open = false

  <button class="ghost" aria-label="How to play" on.click={@is_open = true}>
    <Icon name={icons.circle_help}/>
    <span class="wide-only">"How to play"</span>
  </button>
  if @is_open {
    <dialog.Dialog class="help" aria-label="The rules" on.close={@is_open = false}>
      // Otherwise the focus starts at the first control, which a short screen would scroll down to.
      <h2 tabindex="-1" autofocus>"How to play"</h2>
      <p>
        "The tailor is joining handwoven strips into a robe, but every bundle comes one strip short."
      </p>
      <Steps/>
      <details>
        <summary>"Keys"</summary>
        <shortcuts.Sheet commands={commands.all}/>
        <p>"On the missing strip, up and down choose the row to letter."</p>
        <p>
          "Ctrl+Z and Cmd+Z both undo, a step at a time. That’s free, and the tailor’s pins and stitches stay."
        </p>
      </details>
      <button class="primary" on.click={@is_open = false}>"Back to the loom"</button>
    </dialog.Dialog>
  }
}

view Steps() {
  <ol>
    <li>
      <strong>"Lay out the strips. "</strong>
      "Drag them sideways to reorder them, and up or down to slide them. The one marked ? is "
      "the missing strip, which needs its place too. A pinned strip is already right."
    </li>
    <li>
      <strong>"Follow the threads. "</strong>
      "Each runs from the left for as long as its row could still begin a word, so work from left "
      "to right. When one gets across, its knot counts the letters that would fill the gap."
    </li>
    <li>
      <strong>"Weave the missing strip. "</strong>
      "Type or tap its letters, so that every row is a word and the strip reads downward as a word "
      "too. No single row will tell you which."
    </li>
  </ol>
  <p>"If you’re stuck, a hint mends a strip or a letter. Finish without one to earn a star."</p>
  <p>
    <strong>"Work in any order. "</strong>
    "Choose any unsewn part on the stand, and the panel on the loom is set aside until you come "
    "back to it. With six panels sewn, you can start a new robe and fill the gap later."
  </p>
  <p>
    <strong>"Reweave for a star. "</strong>
    "A part that took hints can be woven again, from a fresh puzzle. The new panel replaces the "
    "old one if it takes fewer hints. Seven stars give a robe a golden hem."
  </p>
}
