import test_tabs { css, open_tab }
import ./player { drag, point, rows }

with test_tabs

test "one drag both reorders a strip and slides it" {
  tab = open_tab("/")
  (width, height) = each((1280, 800), (390, 800), (1400, 620))
  tab.resize(width, height)
  expect rows(tab) == "IT_ PS_ NG_"
  drag(tab, (1.0, 1.0), (1.4, 0.6))
  expect rows(tab) == "IT_ PS_ NG_"
  drag(tab, (1.0, 1.0), (1.6, 0.4))
  expect rows(tab) == "I_S P_G N_P"
}

test "a strip that's dragged too far stops at the edge" {
  tab = open_tab("/")
  drag(tab, (1.0, 2.0), (3.0, -1.0))
  expect rows(tab) == "I_S P_G N_P"
}

test "a pinned strip can't be dragged or pushed aside" {
  tab = open_tab("/")
  drag(tab, (0.0, 1.0), (2.0, 0.0))
  expect rows(tab) == "IT_ PS_ NG_"
  drag(tab, (2.0, 1.0), (0.0, 0.0))
  expect rows(tab) == "I_T P_S N_G"
}

test "Escape puts a held strip back" {
  tab = open_tab("/")
  point(tab, 1.0, 1.0)
  tab.pointer_down()
  point(tab, 2.0, 0.0)
  expect rows(tab) == "I_S P_G N_P" and tab.count(css(".lifted")) == 1
  tab.press("escape")
  tab.pointer_up()
  expect rows(tab) == "IT_ PS_ NG_" and tab.count(css(".lifted")) == 0
}

test "a finger drags a strip, unless it's interrupted" {
  tab = open_tab("/")
  tab.resize(390, 800)
  tab.finger_down(css("#loom"), 118.0, 96.0)
  tab.finger_move(css("#loom"), 118.0, 32.0)
  if each(true, false) {
    tab.finger_up()
    expect rows(tab) == "IS_ PG_ NP_"
  } else {
    tab.cancel_touch()
    expect rows(tab) == "IT_ PS_ NG_"
  }

  expect tab.count(css(".lifted")) == 0
}
