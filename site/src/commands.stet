// What the keys do. The buttons and the help sheet are drawn from the same table.
import widgets/shortcuts
import ./session

pub table Command | label: Str                      | keys: Str {
  choose_left     | "Choose the strip to the left"  | "left"
  choose_right    | "Choose the strip to the right" | "right"
  move_left       | "Move left"                     | "shift+left"
  move_right      | "Move right"                    | "shift+right"
  slide_up        | "Slide up"                      | "up"
  slide_down      | "Slide down"                    | "down"
  erase           | "Unpick a letter"               | "backspace"
  undo            | "Undo"                          | "mod+z"
  put_back        | "Cancel a drag"                 | "escape"
}

pub const all = Command.all.map(id => shortcuts.Command { id, label: id.label, keys: id.keys })

var listener = shortcuts.Listener()

pub fn run(command: Command) {
  match command {
    :choose_left => session.choose_neighbor(-1)
    :choose_right => session.choose_neighbor(1)
    :move_left => session.move_chosen(-1)
    :move_right => session.move_chosen(1)
    :slide_up => session.slide_chosen(1)
    :slide_down => session.slide_chosen(-1)
    :erase => session.erase()
    :undo => session.undo()
    :put_back => session.put_back()
  }
}

pub fn press_key(event: KeyEvent) {
  if @listener.press(event, all) is some(command) { run(command) }
  if event.ctrl or event.meta or event.alt { return }
  if event.key.upper_ascii().bytes is [letter] and letter is 'A'..='Z' { session.write(letter) }
}
