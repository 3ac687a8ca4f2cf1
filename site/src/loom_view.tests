import test_tabs { BoundingBox, BrowserTab, css, open_tab }
import ./player { open_tea_game, press_keys, rows, saved_game, type_letters }
import ./pointer { Pointer, begin_drag, drag, let_go, move_to }

with test_tabs

test "one drag both reorders a strip and slides it" {
  tab = open_tea_game()
  (width, height) = each((1280, 800), (390, 800), (1400, 620), (667, 375))
  tab.resize(width, height)
  expect rows(tab) == "IT_ PS_ NG_"
  drag(tab, (1.0, 1.0), (1.4, 0.6))
  expect rows(tab) == "IT_ PS_ NG_"
  drag(tab, (1.0, 1.0), (1.6, 0.4))
  expect rows(tab) == "I_S P_G N_P"
}

test "a strip that's dragged too far stops at the edge" {
  tab = open_tea_game()
  drag(tab, (1.0, 2.0), (3.0, -1.0))
  expect rows(tab) == "I_S P_G N_P"
}

test "a pinned strip can't be dragged or pushed aside" {
  tab = open_tea_game()
  drag(tab, (0.0, 1.0), (2.0, 0.0))
  expect rows(tab) == "IT_ PS_ NG_"
  drag(tab, (2.0, 1.0), (0.0, 0.0))
  expect rows(tab) == "I_T P_S N_G"
}

test "a word can be typed as soon as the missing strip has been dragged into place" {
  tab = open_tea_game()
  press_keys(tab, "left up")
  drag(tab, (2.0, 1.0), (1.0, 1.0))
  type_letters(tab, "tea")
  expect rows(tab) == "ITS PEG NAP"
}

test "moving a strip never changes the row that the next letter goes in" {
  set_time_limit(120s)
  tab = open_tea_game()
  tab.set_reduced_motion(true)
  type_letters(tab, "t")
  for place in [1.0, 2.0] {
    for down in [0.0, 2.0] {
      drag(tab, (place, down), (3.0 - place, down))
      expect cursor_row(tab) == "1"
      drag(tab, (place, down), (3.0 - place, down), :finger)
      expect cursor_row(tab) == "1"
    }
  }
}

test "a drag that comes back to where it began leaves the cursor, cancelled or not" {
  tab = open_tab("/")
  tab.set_reduced_motion(true)
  press_keys(tab, "right shift+left up")
  begin_drag(tab, (2.0, 2.0), (1.0, 2.0))
  press_keys(tab, each("ctrl+z", "escape", ""))
  move_to(tab, (2.0, 2.0))
  let_go(tab)
  type_letters(tab, "elm")
  expect rows(tab) == "ARE ILL GUM"
}

// How far a drag goes before it ends, in places and rows. The short ones stay on the same letter.
const reaches: List<(F64, F64)> = [(-1.0, 0.0), (1.0, 0.0), (0.0, -2.0), (0.3, 0.0), (0.0, -0.3)]

test "no drag moves the cursor, whichever way it goes and however it ends" {
  set_time_limit(120s)
  (is_pinned, using) = (each(false, true), each(Pointer.all))
  tab = open_tab("/")
  tab.set_reduced_motion(true)
  if is_pinned {
    for _ in 0..2 { tab.click("Hint") }
  }

  row = cursor_row(tab)
  for (across, down) in reaches {
    for key in ["", "ctrl+z", "escape"] {
      for comes_back in [true, false] {
        place = F64(saved_game(tab).loom.position(2).place)
        far = (place + across, 2.0 + down)
        begin_drag(tab, (place, 2.0), far, using)
        press_keys(tab, key)
        move_to(tab, if comes_back { (place, 2.0) } else { far }, using)
        let_go(tab, using)
        expect cursor_row(tab) == row
      }
    }
  }
}

test "nor does one that's cancelled as soon as the strip is lifted" {
  tab = open_tab("/")
  begin_drag(tab, (1.0, 2.0), (1.08, 2.0))
  tab.press(each("ctrl+z", "escape"))
  move_to(tab, (1.0, 2.0))
  let_go(tab)
  expect cursor_row(tab) == "0"
}

test "a plain click on a row moves the cursor, even after a drag" {
  tab = open_tab("/")
  tab.set_reduced_motion(true)
  press_keys(tab, "right up")
  drag(tab, (1.0, 2.0), (2.0, 2.0))
  drag(tab, (2.0, 2.0), (2.0, 2.0))
  tab.press("m")
  expect rows(tab) == "AR_ IL_ GUM"
}

test "a click or a tap chooses its row, even if the hand shakes" {
  tab = open_tea_game()
  drag(tab, (2.0, 2.0), (2.08, 2.0))
  expect cursor_row(tab) == "2"
  drag(tab, (2.0, 1.0), (2.08, 1.0), :finger)
  expect cursor_row(tab) == "1"
}

fn cursor_row(tab: BrowserTab) -> Text? { tab.attribute(css(".cell:has(.cursor)"), "data-down") }

test "Escape puts a held strip back" {
  tab = open_tea_game()
  begin_drag(tab, (1.0, 1.0), (2.0, 0.0))
  expect rows(tab) == "I_S P_G N_P" and tab.count(css(".lifted")) == 1
  tab.press("escape")
  let_go(tab)
  expect rows(tab) == "IT_ PS_ NG_" and tab.count(css(".lifted")) == 0
}

test "a finger drags a strip, unless it's interrupted" {
  tab = open_tea_game()
  tab.resize(390, 800)
  begin_drag(tab, (1.0, 1.0), (1.0, 0.0), :finger)
  if each(true, false) {
    let_go(tab, :finger)
    expect rows(tab) == "IS_ PG_ NP_"
  } else {
    tab.cancel_touch()
    expect rows(tab) == "IT_ PS_ NG_"
  }

  expect tab.count(css(".lifted")) == 0
}

test "each letter is drawn beside its row's knot, and the cursor is where the next one goes" {
  tab = open_tea_game()
  tab.set_reduced_motion(true)
  press_keys(tab, "left up shift+right t")
  middle_of_row = middle(tab.bounding_box(css("[data-row='1'] .knot")))
  left = middle(tab.bounding_box(css("[data-place='0'] .cell", text: "P")))
  cursor = middle(tab.bounding_box(css(".cursor")))
  right = middle(tab.bounding_box(css(".cell", text: "G")))
  expect left.0 < cursor.0 < right.0 < middle_of_row.0
  expect [left, cursor, right].all(at => (at.1 - middle_of_row.1).abs() < 1.0)
}

fn middle(box: BoundingBox) -> (F64, F64) { (box.x + box.width / 2.0, box.y + box.height / 2.0) }
