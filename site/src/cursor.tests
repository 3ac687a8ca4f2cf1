// Which row of the missing strip the next letter goes in.
import json
import test_tabs { BrowserTab, css, open_tab }
import ./games { solve }
import ./player {
  fall_behind, go_on, label, labels, open_game, open_tea_game, press_keys, rows, saved_game,
  store_save, type_letters,
}
import ./pointer { Pointer, begin_drag, drag, let_go, move_to }
import ./workshop { Workshop }

with test_tabs

fn cursor_row(tab: BrowserTab) -> Text? { tab.attribute(css(".cell:has(.cursor)"), "data-down") }

test "coming back to a part-lettered panel, the next letter goes in the row that lacks one" {
  (first, second) = (open_tab("/"), open_tab("/"))
  press_keys(first, "right shift+left up e l")
  way = each("choosing", "reload", "second tab")
  if way == "reload" { first.reload() }
  if way == "choosing" {
    first.click(label(:chest))
    first.click(label(:pocket))
  }

  tab = if way == "second tab" { second } else { first }
  tab.press("m")
  expect rows(tab) == "ARE ILL GUM" and labels(tab)[0] == "Pocket ELM ★ unaided"
}

test "coming back to a panel with a letter in every row, the next one goes in the last" {
  tab = open_tab("/")
  press_keys(tab, "right shift+left up m l q")
  tab.reload()
  tab.press("m")
  expect rows(tab) == "ARM ILL GUM"
}

test "however a lettered panel comes before the player, a key fills its first gap, or the last row" {
  set_time_limit(120s)
  (found, typed) = each(
    ("___", "Z__"),
    ("Q__", "QZ_"),
    ("_Q_", "ZQ_"),
    ("__Q", "Z_Q"),
    ("QQ_", "QQZ"),
    ("Q_Q", "QZQ"),
    ("_QQ", "ZQQ"),
    ("QQQ", "QQZ"),
  )

  var left = Workshop()
  for down, letter in found.bytes { left.play(:write(down, letter)) }
  way = each("opening", "choosing", "going on", "another tab", "another tab, unheard")
  if way == "choosing" or way == "going on" { left.choose(6) }
  if way == "going on" { solve(edit left) }

  tab = if way.starts_with("another tab") { open_tab("/") } else { open_game(left) }
  match way {
    "opening" => {}
    "choosing" => tab.click(label(:pocket))
    "going on" => go_on(tab)
    else => store_save(tab, json.encode(left), is_heard: way == "another tab")
  }

  tab.press("z")
  expect saved_game(tab).loom.lettering == typed.bytes
}

test "Backspace in a tab that has fallen behind unpicks the latest letter, and leaves no gap" {
  tab = open_tab("/")
  tab.press("e")
  var ahead = saved_game(tab)
  ahead.play(:write(1, 'L'))
  fall_behind(tab, ahead)
  press_keys(tab, "backspace z")
  expect rows(tab) == "AEE IZR G_L"
}

test "after a Clear that was meant for another puzzle, the cursor is in the top row" {
  tab = open_tab("/")
  tab.press("q")
  var ahead = Workshop()
  ahead.choose(1)
  ahead.play(:write(0, 'X'))
  fall_behind(tab, ahead)
  tab.click("Clear")
  expect rows(tab) == "TMXE DP_M SG_A ET_I"
  tab.press("z")
  expect rows(tab) == "TMZE DP_M SG_A ET_I"
}

test "typing chooses the missing strip, where up and down choose a row" {
  tab = open_tea_game()
  press_keys(tab, "left a down c up b")
  expect rows(tab) == "ITA PSB NGC"
}

test "a hint for another row leaves the cursor where it was put" {
  tab = open_tab("/")
  press_keys(tab, "right shift+left up")
  tab.click(css("[data-place='2'] [data-down='2']"))
  tab.click("Hint")
  expect rows(tab) == "ARE IL_ GU_"
  tab.press("m")
  expect rows(tab) == "ARE IL_ GUM"
  tab.click("Hint")
  expect labels(tab)[0] == "Pocket ELM 2 hints Reweave"
}

test "the next letter goes in the row that was undone, or after those that Clear had wiped" {
  tab = open_tab("/")
  press_keys(tab, "q x backspace up ctrl+z")
  expect rows(tab) == "AQE IXR G_L"
  tab.press("j")
  expect rows(tab) == "AQE IJR G_L"

  tab.click("Clear")
  press_keys(tab, "ctrl+z v")
  expect rows(tab) == "AQE IJR GVL"
}

test "a click chooses the row to letter, and never letters a supplied strip" {
  tab = open_tea_game()
  tab.click(css("[data-place='2'] [data-down='1']"))
  type_letters(tab, "i")
  expect rows(tab) == "IT_ PSI NG_" and tab.count(css("[data-row='1'] .tied")) == 1
  tab.click(css("[data-place='1'] [data-down='0']"))
  type_letters(tab, "x")
  expect rows(tab) == "IT_ PSI NGX" and tab.count(css(".tied")) == 1
}

test "a click or a tap chooses its row, even if the hand shakes" {
  tab = open_tea_game()
  drag(tab, (2.0, 2.0), (2.08, 2.0))
  expect cursor_row(tab) == "2"
  drag(tab, (2.0, 1.0), (2.08, 1.0), :finger)
  expect cursor_row(tab) == "1"
}

test "a shaky click picks a row of a pinned strip, but a click can't pick a stitched row" {
  tab = open_tab("/")
  tab.set_reduced_motion(true)
  for _ in 0..2 { tab.click("Hint") }
  expect rows(tab) == "ARE IL_ GU_" and tab.count(css("#loom .pin")) == 3
  drag(tab, (2.0, 2.0), (2.08, 2.0))
  tab.press("m")
  expect rows(tab) == "ARE IL_ GUM"
  tab.click(css("[data-place='2'] [data-down='0']"))
  tab.press("q")
  expect rows(tab) == "ARE ILQ GUM"
}

test "a plain click on a row moves the cursor, even after a drag" {
  tab = open_tab("/")
  tab.set_reduced_motion(true)
  press_keys(tab, "right up")
  drag(tab, (1.0, 2.0), (2.0, 2.0))
  drag(tab, (2.0, 2.0), (2.0, 2.0))
  tab.press("m")
  expect rows(tab) == "AR_ IL_ GUM"
}

test "a word can be typed as soon as the missing strip has been dragged into place" {
  tab = open_tea_game()
  press_keys(tab, "left up")
  drag(tab, (2.0, 1.0), (1.0, 1.0))
  type_letters(tab, "tea")
  expect rows(tab) == "ITS PEG NAP"
}

test "moving a strip never changes the row that the next letter goes in" {
  set_time_limit(120s)
  tab = open_tea_game()
  tab.set_reduced_motion(true)
  type_letters(tab, "t")
  for place in [1.0, 2.0] {
    for down in [0.0, 2.0] {
      drag(tab, (place, down), (3.0 - place, down))
      expect cursor_row(tab) == "1"
      drag(tab, (place, down), (3.0 - place, down), :finger)
      expect cursor_row(tab) == "1"
    }
  }
}

test "a drag that comes back to where it began leaves the cursor, cancelled or not" {
  tab = open_tab("/")
  tab.set_reduced_motion(true)
  press_keys(tab, "right shift+left up")
  begin_drag(tab, (2.0, 2.0), (1.0, 2.0))
  press_keys(tab, each("ctrl+z", "escape", ""))
  move_to(tab, (2.0, 2.0))
  let_go(tab)
  type_letters(tab, "elm")
  expect rows(tab) == "ARE ILL GUM"
}

// How far a drag goes before it ends, in places and rows. The short ones stay on the same letter.
const reaches: List<(F64, F64)> = [(-1.0, 0.0), (1.0, 0.0), (0.0, -2.0), (0.3, 0.0), (0.0, -0.3)]

test "no drag moves the cursor, whichever way it goes and however it ends" {
  set_time_limit(120s)
  (is_pinned, using) = (each(false, true), each(Pointer.all))
  tab = open_tab("/")
  tab.set_reduced_motion(true)
  if is_pinned {
    for _ in 0..2 { tab.click("Hint") }
  }

  row = cursor_row(tab)
  for (across, down) in reaches {
    for key in ["", "ctrl+z", "escape"] {
      for comes_back in [true, false] {
        place = F64(saved_game(tab).loom.position(2).place)
        far = (place + across, 2.0 + down)
        begin_drag(tab, (place, 2.0), far, using)
        press_keys(tab, key)
        move_to(tab, if comes_back { (place, 2.0) } else { far }, using)
        let_go(tab, using)
        expect cursor_row(tab) == row
      }
    }
  }
}

test "a drag that's cancelled as soon as the strip is lifted doesn't move the cursor" {
  tab = open_tab("/")
  begin_drag(tab, (1.0, 2.0), (1.08, 2.0))
  tab.press(each("ctrl+z", "escape"))
  move_to(tab, (1.0, 2.0))
  let_go(tab)
  expect cursor_row(tab) == "0"
}

// The left strip is always pinned. A hint pins the missing one too, and leaves the right one loose.
test "if the keys choose another strip during a shaky press, it's a click if that one is pinned" {
  (hints, keys, expected) =
    each((0, "left left ctrl+z", "IT_ PS_ NGZ"), (1, "right", "IZT P_S N_G"))
  tab = open_tea_game()
  tab.set_reduced_motion(true)
  for _ in 0..hints { tab.click("Hint") }
  place = F64(2 - hints)
  begin_drag(tab, (place, 2.0), (place + 0.08, 2.0))
  press_keys(tab, keys)
  let_go(tab)
  tab.press("z")
  expect rows(tab) == expected
}
