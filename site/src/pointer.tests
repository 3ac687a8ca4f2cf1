// Pressing and dragging on the loom, for the page's tests.
import test_tabs { BrowserTab, css }

pub type Pointer = mouse | finger

// A place and a row. Whole numbers are the middle of a letter.
pub type Spot = (F64, F64)

fn on_loom(spot: Spot) -> (F64, F64) { (38.0 + 80.0 * spot.0, 32.0 + 64.0 * spot.1) }

pub fn press_at(tab: BrowserTab, spot: Spot, using: Pointer = :mouse) {
  (x, y) = on_loom(spot)
  if using == :finger { return tab.finger_down(css("#loom"), x, y) }
  tab.point_at(css("#loom"), x, y)
  tab.pointer_down()
}

pub fn move_to(tab: BrowserTab, spot: Spot, using: Pointer = :mouse) {
  (x, y) = on_loom(spot)
  match using {
    :mouse => tab.point_at(css("#loom"), x, y)
    :finger => tab.finger_move(css("#loom"), x, y)
  }
}

pub fn let_go(tab: BrowserTab, using: Pointer = :mouse) {
  match using {
    :mouse => tab.pointer_up()
    :finger => tab.finger_up()
  }
}

// This leaves the pointer down.
pub fn begin_drag(tab: BrowserTab, from: Spot, to: Spot, using: Pointer = :mouse) {
  press_at(tab, from, using)
  move_to(tab, to, using)
}

pub fn drag(tab: BrowserTab, from: Spot, to: Spot, using: Pointer = :mouse) {
  begin_drag(tab, from, to, using)
  let_go(tab, using)
}
