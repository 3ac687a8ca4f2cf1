// Which row of the missing strip the next letter goes in.
import test_tabs { css, open_tab }
import ./player { fall_behind, labels, open_tea_game, press_keys, rows }
import ./pointer { begin_drag, drag, let_go }
import ./workshop { Workshop }

with test_tabs

test "a shaky click picks a row of a pinned strip, but a click can't pick a stitched row" {
  tab = open_tab("/")
  tab.set_reduced_motion(true)
  for _ in 0..2 { tab.click("Hint") }
  expect rows(tab) == "ARE IL_ GU_" and tab.count(css("#loom .pin")) == 3
  drag(tab, (2.0, 2.0), (2.08, 2.0))
  tab.press("m")
  expect rows(tab) == "ARE IL_ GUM"
  tab.click(css("[data-place='2'] [data-down='0']"))
  tab.press("q")
  expect rows(tab) == "ARE ILQ GUM"
}

test "a hint for another row leaves the cursor where it was put" {
  tab = open_tab("/")
  press_keys(tab, "right shift+left up")
  tab.click(css("[data-place='2'] [data-down='2']"))
  tab.click("Hint")
  expect rows(tab) == "ARE IL_ GU_"
  tab.press("m")
  expect rows(tab) == "ARE IL_ GUM"
  tab.click("Hint")
  expect labels(tab)[0] == "Pocket ELM 2 hints Reweave"
}

test "after a Clear that was meant for another puzzle, the cursor is in the top row" {
  tab = open_tab("/")
  tab.press("q")
  var ahead = Workshop()
  ahead.choose(1)
  ahead.play(:write(0, 'X'))
  fall_behind(tab, ahead)
  tab.click("Clear")
  expect rows(tab) == "TMXE DP_M SG_A ET_I"
  tab.press("z")
  expect rows(tab) == "TMZE DP_M SG_A ET_I"
}

// The left strip is always pinned. A hint pins the missing one too, and leaves the right one loose.
test "if the keys choose another strip during a shaky press, it's a click if that one is pinned" {
  (hints, keys, expected) =
    each((0, "left left ctrl+z", "IT_ PS_ NGZ"), (1, "right", "IZT P_S N_G"))
  tab = open_tea_game()
  tab.set_reduced_motion(true)
  for _ in 0..hints { tab.click("Hint") }
  place = F64(2 - hints)
  begin_drag(tab, (place, 2.0), (place + 0.08, 2.0))
  press_keys(tab, keys)
  let_go(tab)
  tab.press("z")
  expect rows(tab) == expected
}
