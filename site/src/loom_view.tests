import test_tabs { BoundingBox, css }
import ./player { open_tea_game, press_keys, rows }
import ./pointer { begin_drag, drag, let_go }

with test_tabs

test "one drag both reorders a strip and slides it" {
  tab = open_tea_game()
  (width, height) = each((1280, 800), (390, 800), (1400, 620), (667, 375))
  tab.resize(width, height)
  expect rows(tab) == "IT_ PS_ NG_"
  drag(tab, (1.0, 1.0), (1.4, 0.6))
  expect rows(tab) == "IT_ PS_ NG_"
  drag(tab, (1.0, 1.0), (1.6, 0.4))
  expect rows(tab) == "I_S P_G N_P"
}

test "a strip that's dragged too far stops at the edge" {
  tab = open_tea_game()
  drag(tab, (1.0, 2.0), (3.0, -1.0))
  expect rows(tab) == "I_S P_G N_P"
}

test "a pinned strip can't be dragged or pushed aside" {
  tab = open_tea_game()
  drag(tab, (0.0, 1.0), (2.0, 0.0))
  expect rows(tab) == "IT_ PS_ NG_"
  drag(tab, (2.0, 1.0), (0.0, 0.0))
  expect rows(tab) == "I_T P_S N_G"
}

test "Escape puts a held strip back" {
  tab = open_tea_game()
  begin_drag(tab, (1.0, 1.0), (2.0, 0.0))
  expect rows(tab) == "I_S P_G N_P" and tab.count(css(".lifted")) == 1
  tab.press("escape")
  let_go(tab)
  expect rows(tab) == "IT_ PS_ NG_" and tab.count(css(".lifted")) == 0
}

test "a finger drags a strip, unless it's interrupted" {
  tab = open_tea_game()
  tab.resize(390, 800)
  begin_drag(tab, (1.0, 1.0), (1.0, 0.0), :finger)
  if each(true, false) {
    let_go(tab, :finger)
    expect rows(tab) == "IS_ PG_ NP_"
  } else {
    tab.cancel_touch()
    expect rows(tab) == "IT_ PS_ NG_"
  }

  expect tab.count(css(".lifted")) == 0
}

test "each letter is drawn beside its row's knot, and the cursor is where the next one goes" {
  tab = open_tea_game()
  tab.set_reduced_motion(true)
  press_keys(tab, "left up shift+right t")
  middle_of_row = middle(tab.bounding_box(css("[data-row='1'] .knot")))
  left = middle(tab.bounding_box(css("[data-place='0'] .cell", text: "P")))
  cursor = middle(tab.bounding_box(css(".cursor")))
  right = middle(tab.bounding_box(css(".cell", text: "G")))
  expect left.0 < cursor.0 < right.0 < middle_of_row.0
  expect [left, cursor, right].all(at => (at.1 - middle_of_row.1).abs() < 1.0)
}

fn middle(box: BoundingBox) -> (F64, F64) { (box.x + box.width / 2.0, box.y + box.height / 2.0) }
