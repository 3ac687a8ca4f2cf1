import test_tabs { css }
import ./player { open_tea_game, press_keys, rows }

test "the help lists the keys, and keeps them from the loom while it's open" with test_tabs {
  tab = open_tea_game()
  tab.click("How to play")
  tab.click(css("summary"))
  expect tab.has_text(css("dialog"), "Choose the strip to the left")
  press_keys(tab, "a shift+left")

  tab.click("Back to the loom")
  expect tab.count(css("dialog")) == 0 and rows(tab) == "IT_ PS_ NG_"
  press_keys(tab, "a shift+left")
  expect rows(tab) == "IAT P_S N_G"
}
