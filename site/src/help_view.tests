import test_tabs { css }
import ./player { open_tea_game, press_keys, rows }

test "the help lists the keys, and keeps them from the loom while it's open" with test_tabs {
  tab = open_tea_game()
  tab.click("How to play")
  tab.click(css("summary"))
  expect tab.has_text(css("dialog"), "Choose the strip to the left")
  press_keys(tab, "a shift+left")

  tab.click("Back to the loom")
  expect tab.count(css("dialog")) == 0 and rows(tab) == "IT_ PS_ NG_"
  press_keys(tab, "a shift+left")
  expect rows(tab) == "IAT P_S N_G"
}

test "the help lists Undo under Keys, and nothing is undone while it's open" with test_tabs {
  tab = open_tea_game()
  tab.press("q")
  tab.click("How to play")
  tab.click(css("summary"))
  expect tab.has_text(css("details dl"), "Undo")
    and tab.has_text(css("details"), "Ctrl+Z and Cmd+Z")
  tab.press("ctrl+z")
  tab.click("Back to the loom")
  expect rows(tab) == "ITQ PS_ NG_"
}

test "the help opens at its heading, however short the screen is" with test_tabs {
  set_time_limit(120s)
  (width, height) = each((667, 375), (844, 300), (390, 844))
  tab = open_tea_game()
  tab.set_reduced_motion(true)
  tab.resize(width, height)
  tab.click("How to play")
  (sheet, heading) = (tab.bounding_box(css("dialog")), tab.bounding_box(css("dialog h2")))
  expect 0.0 <= sheet.y <= heading.y and heading.y + heading.height <= F64(height)
}

test "the help explains setting aside, reweaving and the hem" with test_tabs {
  tab = open_tea_game()
  tab.click("How to play")
  for words in ["set aside", "start a new robe", "Reweave", "fewer hints", "golden hem"] {
    expect tab.has_text(css("dialog"), words)
  }
}
