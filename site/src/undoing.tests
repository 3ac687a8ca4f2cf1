// Undo, as a player meets it.
import random
import test_tabs { BrowserTab, css, open_tab, wait }
import ./loom { Position }
import ./player {
  fall_behind, label, labels, open_saved, press_keys, rows, saved_game, saved_text, store_save,
  type_letters,
}
import ./pointer { begin_drag, drag, let_go, move_to }
import ./saves
import ./workshop { Workshop }

with test_tabs

const new_pocket = "A_E I_R G_L"

// The rows after each of this many presses of Ctrl+Z.
fn undo_times(tab: BrowserTab, count: Size) -> List<Text> {
  var seen = List<Text>()
  for _ in 0..count {
    tab.press("ctrl+z")
    seen.push(rows(tab))
  }

  seen
}

test "a whole drag is one step" {
  tab = open_tab("/")
  expect tab.is_disabled("Undo")
  begin_drag(tab, (2.0, 1.0), (1.0, 1.0))
  move_to(tab, (1.0, 0.0))
  let_go(tab)
  expect rows(tab) == "AR_ IL_ GU_"
  tab.click("Undo")
  expect rows(tab) == new_pocket and tab.is_disabled("Undo")

  // The click left the focus on the loom, so the keys still work now that Undo is disabled.
  tab.press("q")
  expect rows(tab) == "AQE I_R G_L"
}

test "each move, slide and letter is a step, and the strip whose move is undone is chosen" {
  tab = open_tab("/")
  press_keys(tab, "right shift+left up e l")
  expect rows(tab) == "ARE ILL GU_"
  expect undo_times(tab, 5) == ["ARE IL_ GU_", "AR_ IL_ GU_", "AE_ IR_ GL_", new_pocket, new_pocket]
  tab.press("up")
  expect rows(tab) == "A_R I_L G_U"
}

test "Cmd+Z undoes too, a plain Z is written, and there's no redo" {
  tab = open_tab("/")
  press_keys(tab, "z z meta+z")
  expect rows(tab) == "AZE I_R G_L"
  press_keys(tab, "ctrl+shift+z meta+shift+z ctrl+y")
  expect rows(tab) == "AZE I_R G_L"
}

test "Clear is one step, Undo costs no star, and a finished panel can't be undone" {
  tab = open_tab("/")
  press_keys(tab, "right shift+left up m l")
  expect rows(tab) == "ARM ILL GU_"
  tab.click("Clear")
  expect undo_times(tab, 3) == ["ARM ILL GU_", "ARM IL_ GU_", "AR_ IL_ GU_"]

  type_letters(tab, "elm")
  finished = saved_text(tab)
  expect undo_times(tab, 1) == ["ARE ILL GUM"] and labels(tab)[0] == "Pocket ELM ★ unaided"
  expect saved_text(tab) == finished
}

test "what leaves the loom as it was isn't a step, and during a drag Undo only cancels that" {
  tab = open_tab("/")
  press_keys(tab, "q up q right down left left shift+right up")
  drag(tab, (0.0, 1.0), (2.0, 0.0))
  drag(tab, (2.0, 1.0), (2.3, 1.0))
  begin_drag(tab, (2.0, 1.0), (1.0, 0.0))
  expect rows(tab) == "ARQ IL_ GU_"
  tab.press("ctrl+z")
  move_to(tab, (1.0, 1.0))
  let_go(tab)
  expect rows(tab) == "AQE I_R G_L"
  tab.click("Undo")
  expect rows(tab) == new_pocket and tab.is_disabled("Undo")
}

test "a letter that's typed during a drag cancels the drag, and is the only step" {
  tab = open_tab("/")
  begin_drag(tab, (2.0, 1.0), (1.0, 0.0))
  expect rows(tab) == "AR_ IL_ GU_"
  tab.press("q")
  expect rows(tab) == "AQE I_R G_L"
  move_to(tab, (1.0, 1.0))
  let_go(tab)
  expect rows(tab) == "AQE I_R G_L"
  tab.click("Undo")
  expect rows(tab) == new_pocket and tab.is_disabled("Undo")
}

test "a mouse's click on Undo cancels a finger's drag, even with no step to undo" {
  tab = open_tab("/")
  has_step = each(true, false)
  if has_step { tab.press("q") }
  before = rows(tab)
  begin_drag(tab, (2.0, 1.0), (1.0, 0.0), :finger)
  expect rows(tab) != before
  tab.click("Undo")
  let_go(tab, :finger)
  expect rows(tab) == before and tab.is_disabled("Undo") == not has_step
}

test "what Undo leaves is saved, but a reload forgets the steps" {
  tab = open_tab("/")
  tab.click("Chest")
  wait(1s)
  expect rows(tab) == "EPCI_ OVDI_ LNSE_ EWCO_ RCSH_"
  drag(tab, (0.0, 1.0), (3.0, 3.0))
  tab.press("s")
  expect rows(tab) == "PCIIS VDIG_ NSEE_ WCOO_ CSHL_"
  tab.click("Undo")
  tab.reload()
  expect rows(tab) == "PCII_ VDIG_ NSEE_ WCOO_ CSHL_" and tab.is_disabled("Undo")
}

test "the steps are forgotten when the panel leaves the loom, and not if it's chosen again" {
  tab = open_tab("/")
  tab.press("q")
  tab.click(label(:pocket))
  expect not tab.is_disabled("Undo")
  tab.click("Chest")
  expect tab.is_disabled("Undo")
  tab.click(label(:pocket))
  expect tab.is_disabled("Undo") and undo_times(tab, 1) == ["AQE I_R G_L"]
}

test "Undo leaves a hint's pins and its count, so it wins no star back" {
  tab = open_tab("/")
  press_keys(tab, "q right up")
  tab.click("Hint")
  expect rows(tab) == "ARQ IL_ GU_"
  tab.click("Undo")
  expect rows(tab) == "AR_ IL_ GU_" and tab.is_disabled("Undo")
  expect tab.count(css("#loom .pin")) == 2
  type_letters(tab, "elm")
  expect labels(tab)[0] == "Pocket ELM 1 hint Reweave"
}

test "Undo takes a hint's unstitched letter back with the step before, and the hint stays counted" {
  tab = open_saved(saves.spa_game)
  press_keys(tab, "right up shift+left")
  tab.click("Hint")
  expect rows(tab) == "SKY SU_ OU_"
  tab.click("Undo")
  expect rows(tab) == "S_K S_U O_U"
  press_keys(tab, "shift+left right up y e t")
  expect labels(tab)[0] == "Pocket YET 1 hint Reweave"
}

test "Undo goes back more than 200 steps, even when the game can't be saved" {
  set_time_limit(120s)
  tab = open_tab("/")
  tab.set_storage_full(each(false, true))
  press_keys(tab, "q right " + "up down ".repeat(105) + "ctrl+z ".repeat(210))
  expect rows(tab) == "AQE I_R G_L" and undo_times(tab, 1) == [new_pocket]
}

test "another tab's move makes this one forget its steps, and only that tab can undo it" {
  (first, second) = (open_tab("/"), open_tab("/"))
  first.press("q")
  press_keys(second, "right up")
  expect first.is_disabled("Undo") and undo_times(first, 1) == ["AQR I_L G_U"]
  expect undo_times(second, 2) == ["AQE I_R G_L", "AQE I_R G_L"]

  // The loom is again as the first tab left it, but its step stays forgotten.
  expect first.is_disabled("Undo") and undo_times(first, 1) == ["AQE I_R G_L"]
}

test "a tab that has fallen behind undoes nothing, whatever the other did" {
  tab = open_tab("/")
  tab.click("Chest")
  press_keys(tab, "shift+left a b c d e")
  var ahead = saved_game(tab)
  match each("letter", "hint", "other part", "there and back", "new game") {
    "letter" => ahead.play(:write(0, 'X'))
    "hint" => ahead.play(:hint)
    "other part" => ahead.choose(0)
    "there and back" => {
      ahead.choose(1)
      ahead.choose(6)
    }
    else => ahead = Workshop()
  }

  fall_behind(tab, ahead)
  press_keys(tab, "ctrl+z ctrl+z")
  expect saved_game(tab) == ahead and tab.is_disabled("Undo")
  tab.press("q")
  expect rows(tab).has('Q')
}

test "a step that's taken while behind is undone as far as the other tab's work" {
  tab = open_tab("/")
  tab.press("q")
  var ahead = saved_game(tab)
  ahead.play(:shift(1, Position { place: 2, slide: 1 }))
  fall_behind(tab, ahead)
  tab.press("x")
  expect rows(tab) == "AQR IXL G_U" and undo_times(tab, 2) == ["AQR I_L G_U", "AQR I_L G_U"]
}

test "Undo doesn't replace a save that can't be read" {
  tab = open_tab("/")
  tab.press("q")
  store_save(tab, "null", is_heard: each(true, false))
  tab.press("ctrl+z")
  expect saved_text(tab) == "null"
}

const keys: List<Text> = ["left", "right", "shift+left", "up", "down", "q", "backspace", "ctrl+z"]

test "two tabs that take turns at random each undo only their own latest run of steps" {
  set_time_limit(120s)
  tabs = [open_tab("/"), open_tab("/")]
  var rng = random.new(each(1, 2, 3)), run = List<Text>(), owner = 0, at = 0
  for _ in 0..200 {
    if rng.below(6) == 0 { at = 1 - at }
    (key, before) = (keys[rng.below(keys.size)], rows(tabs[at]))
    tabs[at].press(key)
    if key == "ctrl+z" {
      expected = if at == owner { run.pop() else before } else { before }
      expect rows(tabs[at]) == expected
    } else if rows(tabs[at]) != before {
      if at != owner { run.clear() }
      owner = at
      run.push(before)
    }

    expect rows(tabs[0]) == rows(tabs[1]) and tabs[1 - owner].is_disabled("Undo")
    expect tabs[owner].is_disabled("Undo") == run.is_empty()
  }
}
