import test_tabs { BrowserTab, css, open_tab }
import ./player { advice, open_tea_game, press_keys, rows, skip_to }
import ./pointer { drag }

with test_tabs

fn stitches(tab: BrowserTab) -> List<Int> {
  List.filled_by(3, down => tab.count(css("[data-row='{down}'] .stitch.sewn")))
}

test "threads run as far as a word could, and knots count the letters that fit" {
  tab = open_tea_game()

  // The rows could be ITS and PSI, but no word begins with NG.
  expect stitches(tab) == [4, 4, 1] and tab.texts(css(".knot")) == ["1", "1", ""]
  expect tab.texts(css("#rows li")) == [
    "I T blank: 1 letter fits",
    "P S blank: 1 letter fits",
    "N G blank: the thread stops after 1 letter",
  ]
  expect advice(tab) == "Drag the strips sideways, and up or down"

  // These are IDS, IFS, INS and ITS, then PEG, PIG and PUG, and then NAP and NIP.
  drag(tab, (1.0, 1.0), (2.0, 0.0))
  expect stitches(tab) == [4, 4, 4] and tab.texts(css(".knot")) == ["4", "3", "2"]
  expect advice(tab) == "Now letter the missing strip"
}

test "a guess that stops a thread is pointed out" {
  tab = open_tea_game()
  tab.press("x")
  expect stitches(tab) == [2, 4, 1] and tab.has_text(css(".advice"), "Clear them")
  tab.click("Clear")
  expect stitches(tab) == [4, 4, 1] and not tab.has_text(css(".advice"), "Clear them")
}

test "the tailor warns when every thread is across but no word can run down" {
  tab = open_tab("/")
  skip_to(tab, 1)
  press_keys(tab, "left up shift+right shift+right left up")
  expect rows(tab) == "T_MP D_AG S_IT E_GE" and tab.count(css(".thread.whole")) == 4
  expect advice(tab) == "Keep moving the strips"
}
