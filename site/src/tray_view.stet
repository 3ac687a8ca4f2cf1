// The letters to weave with, laid out like a keyboard for those who haven't got one. Those who have
// can type, so Tab skips the letters.
import icons { Icon }
import ./session

const key_rows: List<Text> = ["QWERTYUIOP", "ASDFGHJKL", "ZXCVBNM"]

pub view LetterTray() {
  <div class="tray" role="group" aria-label="Letters for the missing strip">
    for keys in key_rows {
      <div>
        for letter in keys.bytes {
          <button tabindex="-1" on.click={session.write(letter)}>"{Char(letter)}"</button>
        }
        if key_rows.last() == keys {
          <button class="erase" aria-label="Unpick a letter" on.click={session.erase()}>
            <Icon name={icons.delete}/>
          </button>
        }
      </div>
    }
  </div>
}
