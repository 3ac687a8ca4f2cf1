import test_tabs { BoundingBox, BrowserTab, css, open_tab, role, wait }
import ./player {
  advice, labels, open_saved, open_tea_game, press_keys, rows, saved_game, store_save, type_letters,
}
import ./saves

with test_tabs

test "the keys choose a strip, move it and slide it" {
  tab = open_tea_game()
  expect tab.texts(css("#chosen")) == ["The missing strip, in place 3"]
  press_keys(tab, "left up")
  expect rows(tab) == "IS_ PG_ NP_" and tab.attribute(css(".strip.chosen"), "data-place") == "1"
  press_keys(tab, "shift+right shift+right up")
  expect rows(tab) == "I_S P_G N_P" and tab.attribute(css(".strip.chosen"), "data-place") == "2"
  press_keys(tab, "down shift+left shift+left")
  expect rows(tab) == "IT_ PS_ NG_"

  press_keys(tab, "left left up shift+right")
  expect tab.texts(css("#chosen")) == ["A supplied strip, in place 1, pinned"]
  expect rows(tab) == "IT_ PS_ NG_"
}

test "the buttons move the strip that was clicked" {
  tab = open_tea_game()
  tab.click(css("[data-place='1'] [data-down='1']"))
  tab.click("Slide up")
  tab.click("Move right")
  expect rows(tab) == "I_S P_G N_P"
  tab.click("Slide down")
  tab.click("Move left")
  expect rows(tab) == "IT_ PS_ NG_"
}

test "hints pin strips and then stitch letters, which can't be unpicked" {
  tab = open_tea_game()
  tab.click("Hint")
  expect rows(tab) == "I_T P_S N_G" and tab.count(css("#loom .pin")) == 2
  tab.click("Hint")
  tab.click("Hint")
  expect rows(tab) == "ITS P_G N_P" and tab.count(css(".tacking")) == 1
  expect tab.is_disabled("Clear")

  type_letters(tab, "ui")
  expect rows(tab) == "ITS PUG NIP"
  tab.click("Clear")
  press_keys(tab, "backspace backspace e")
  expect rows(tab) == "ITS PEG N_P"
  tab.click("Hint")
  expect advice(tab) == "You wove TEA"
}

test "a hint helps to finish strips that are laid another way" {
  tab = open_saved(saves.spa_game)
  press_keys(tab, "right up shift+left")
  expect rows(tab) == "SK_ SU_ OU_"
  expect advice(tab) == "Now letter the missing strip"

  tab.click("Hint")
  expect rows(tab) == "SKY SU_ OU_"
  type_letters(tab, "e")
  tab.click("Hint")
  expect advice(tab) == "You wove YET" and labels(tab)[0] == "Pocket YET 2 hints Reweave"
}

test "the next panel starts once, however often it's asked for, with the cursor at the top" {
  tab = open_tea_game()
  expect not tab.is_visible("Weave the left sleeve")
  press_keys(tab, "left up shift+right t e a")
  expect tab.is_focused("Weave the left sleeve")
  press_keys(tab, "enter enter")
  wait(1s)
  type_letters(tab, "x")
  expect rows(tab) == "TMXE DP_M SG_A ET_I"
}

test "Enter and Space take no hint after a click on Hint, and Enter goes on from a finished panel" {
  tab = open_tab("/")
  tab.click("Hint")
  press_keys(tab, "e enter space")
  expect rows(tab) == "ARE IL_ GU_" and saved_game(tab).hints == 1
  type_letters(tab, "lm")
  expect labels(tab)[0] == "Pocket ELM 1 hint Reweave"
  tab.press("enter")
  wait(1s)
  expect rows(tab) == "TM_E DP_M SG_A ET_I"
}

test "Enter doesn't repeat a click on a letter or on Undo" {
  tab = open_tab("/")
  press_keys(tab, "right shift+left up")
  tab.click(role(:button, "E"))
  tab.press("enter")
  expect rows(tab) == "ARE IL_ GU_"
  type_letters(tab, "lq")
  tab.click("Undo")
  tab.press("enter")
  expect rows(tab) == "ARE ILL GU_"
}

fn tab_to(tab: BrowserTab, tool: Str) {
  for _ in 0..40 {
    if tab.is_focused(tool) { return }
    tab.press("tab")
  }

  panic("Tab doesn't reach {tool}")
}

test "a player who reaches Hint by Tab can press it again and again, with Enter or Space" {
  tab = open_tab("/")
  tab_to(tab, "Hint")
  press_keys(tab, each("enter enter", "space space"))
  expect rows(tab) == "ARE IL_ GU_" and saved_game(tab).hints == 2
}

const tools: List<Text> = [
  "Move left", "Slide up", "Slide down", "Move right", "Hint", "Clear", "Undo", "E",
  "Unpick a letter",
]

test "however a pointer last touched a tool, Enter and Space leave the game as it is" {
  set_time_limit(120s)
  (way, was_on_hint) = (each("click", "tap", "slide off"), each(false, true))
  tab = open_tab("/")
  for name in tools {
    store_save(tab, none)
    tab.click("Chest")
    press_keys(tab, "q q q left left up")
    if was_on_hint { tab_to(tab, "Hint") }
    tool = role(:button, name)
    match way {
      "click" => tab.click(tool)
      "tap" => tab.tap(tool)
      else => {
        tab.hover(tool)
        tab.pointer_down()
        tab.point_at(css(".advice"), 1.0, 1.0)
        tab.pointer_up()
      }
    }

    before = saved_game(tab)
    expect before.hints == Int(name == "Hint" and way != "slide off")
    expect tab.count(css(".tools :focus")) == 0
    press_keys(tab, "enter space")
    expect saved_game(tab) == before
  }
}

test "Enter goes on from a panel that a clicked or tapped tool has finished" {
  tab = open_tab("/")
  press_keys(tab, "right shift+left up e l")
  tool = role(:button, each("M", "Hint"))
  if each(true, false) { tab.click(tool) } else { tab.tap(tool) }
  tab.press("enter")
  wait(1s)
  expect rows(tab) == "TM_E DP_M SG_A ET_I"
}

test "in a short window that's scrolled to the tools, a click doesn't scroll it" {
  set_time_limit(120s)
  (width, height) = each((375, 553), (1093, 500))
  tab = open_tab("/")
  tab.set_reduced_motion(true)
  tab.resize(width, height)
  tab.scroll_by(css(".advice"), 0.0, 300.0)
  before = tab.bounding_box("Hint")
  tab.click("Hint")
  expect tab.bounding_box("Hint") == before and saved_game(tab).hints == 1
}

// Moves the pointer to the middle of what two boxes share, whatever lies on top there.
fn point_between(tab: BrowserTab, one: BoundingBox, other: BoundingBox) {
  x = (max(one.x, other.x) + min(one.x + one.width, other.x + other.width)) / 2.0
  y = (max(one.y, other.y) + min(one.y + one.height, other.y + other.height)) / 2.0
  tab.point_at(css("html"), x, y)
}

test "a click on Slide up reaches it, though another arrow's tip was showing" {
  set_time_limit(120s)
  arrow = each("Slide down", "Move right")
  tab = open_tab("/")
  tab.resize(1280, 800)
  tab.click(css("[data-place='2'] [data-down='1']"))
  tab.hover(arrow)
  wait(1s)
  expect tab.texts(role(:tooltip)) == [arrow]
  up = tab.bounding_box(role(:button, "Slide up"))
  point_between(tab, up, up)
  tab.pointer_down()
  tab.pointer_up()
  expect rows(tab) == "A_R I_L G_U"
}

test "wherever a tip lies over a tool, it's the tool that's under the pointer" {
  set_time_limit(120s)
  tab = open_tab("/")
  tab.set_reduced_motion(true)
  var covered = 0
  for (width, height) in [(1280, 800), (700, 900), (360, 700), (667, 375)] {
    tab.resize(width, height)
    buttons = tab.bounding_boxes(css(".tools button"))
    for owner in tab.bounding_boxes(css("[data-tip]")) {
      rest_on(tab, owner)
      tip = tab.bounding_box(role(:tooltip))
      for aim in buttons.filter(button => button.overlaps(tip)) {
        rest_on(tab, owner)
        point_between(tab, tip, aim)
        expect tab.bounding_boxes(css(".tools button:hover")) == [aim]
        covered += 1
      }
    }
  }

  expect covered > 0
}

fn rest_on(tab: BrowserTab, box: BoundingBox) {
  tab.point_at(css("html"), 1.0, 1.0)
  point_between(tab, box, box)
  wait(1s)
  expect tab.count(role(:tooltip)) == 1
}
