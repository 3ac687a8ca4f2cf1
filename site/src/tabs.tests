// Several tabs on one game, some of which have fallen behind. undoing.tests has them with Undo.
import json
import test_tabs { css, open_tab, wait }
import ./games { game_with, hinted_game, reweaving_game }
import ./player {
  fall_behind, finish_unaided, label, labels, open_game, open_saved, open_tea_game, press_keys,
  rows, saved_game, second_panel_save, store_save,
}
import ./pointer { let_go, move_to, press_at }
import ./samples { rows_of }
import ./saves
import ./workshop { Workshop }

with test_tabs

test "two tabs work on one panel, and both asking for the next skips nothing" {
  (first, second) = (open_tea_game(), open_tab("/"))
  press_keys(first, "left up shift+right")
  press_keys(second, "t e a")
  first.click("Weave the left sleeve")
  second.click("Weave the left sleeve")
  wait(1s)
  for tab in [first, second] {
    expect rows(tab) == "TM_E DP_M SG_A ET_I" and tab.is_visible("1 of 7 panels sewn")
  }
}

test "a tab that has fallen behind catches up, and its move is dropped" {
  tab = open_tab("/")
  store_save(tab, second_panel_save(), is_heard: false)
  tab.click("Hint")
  expect rows(tab) == "TM_E DP_M SG_A ET_I" and tab.count(css("#loom .pin")) == 1
}

test "after a move is dropped, the keys work the missing strip of the puzzle that's there" {
  tab = open_tab("/")
  tab.press("right")
  var ahead = Workshop()
  ahead.choose(6)
  fall_behind(tab, ahead)
  tab.press("up")
  expect rows(tab) == "EPCI_ OVDI_ LNSE_ EWCO_ RCSH_"
  tab.press("shift+left")
  expect rows(tab) == "EPC_I OVD_I LNS_E EWC_O RCS_H"
  tab.click(label(:pocket))
  expect rows(tab) == "A_E I_R G_L"
}

test "a move that was made on one reweaving doesn't land on the next" {
  text = json.encode(reweaving_game(0, 1))

  // The first tab is in a browser of its own, so that the second can be kept from hearing it.
  (first, second) = (open_saved(text, browser: "elsewhere"), open_saved(text))
  first.click("Hint")
  finish_unaided(first)
  first.click("Pocket ELM 1 hint Reweave")
  fall_behind(second, saved_game(first))
  expect rows(second) != rows(first)

  if each(true, false) { second.press("q") } else { second.click("Hint") }
  expect saved_game(second) == saved_game(first) and rows(second) == rows(first)
  expect second.count(css(".vacancy")) == 3
  second.press("q")
  expect saved_game(second).loom.lettering == "Q__".bytes
}

test "a move doesn't land on another game's puzzle for the same part" {
  tab = open_tab("/")
  store_save(tab, saves.tea_game, is_heard: false)
  tab.click("Hint")
  expect rows(tab) == "IT_ PS_ NG_" and saved_game(tab).hints == 0
}

test "a strip that's held when the save is erased is let go" {
  tab = open_tab("/")
  store_save(tab, second_panel_save())

  // The first panel has no fourth strip, which is the one that's pressed here.
  press_at(tab, (1.0, 1.0))
  if each(true, false) { move_to(tab, (2.0, 1.0)) }
  store_save(tab, none)
  move_to(tab, (2.0, 0.0))
  let_go(tab)
  expect rows(tab) == rows_of(Workshop().loom)
}

test "a tab that has fallen behind loses none of another's work by choosing" {
  tab = open_tab("/")
  var ahead = game_with([1])
  ahead.choose(6)
  ahead.play(:hint)
  fall_behind(tab, ahead)
  tab.click(each("Pocket on the loom", "Left sleeve", "Skirt", "Chest"))
  tab.click(label(:chest))
  expect rows(tab) == "CEPI_ DOVI_ SLNE_ CEWO_ SRCH_"
  expect labels(tab)[1] == "Left sleeve HAND ★ unaided"
}

test "choosing a part that another tab has just sewn with hints begins no reweaving" {
  tab = open_tab("/")
  var ahead = hinted_game(6, 1)
  ahead.choose(0)
  fall_behind(tab, ahead)
  tab.click("Chest")
  expect saved_game(tab) == ahead and labels(tab)[6] == "Chest CORAL 1 hint Reweave"
}

test "two tabs that both take the offer of a new robe begin just one" {
  var game = game_with([0, 1, 2, 4, 5, 6])
  tab = open_game(game)
  game.begin_robe()
  fall_behind(tab, game)
  tab.click("Start a new robe")
  expect tab.is_visible("Robe 2") and tab.is_disabled("Later robe")
}

test "two tabs that both ask to reweave a part get one puzzle, with its hints" {
  var game = hinted_game(0, 1)
  tab = open_game(game)
  game.reweave(0)
  game.play(:hint)
  game.choose(3)
  fall_behind(tab, game)
  tab.click("Pocket ELM 1 hint Reweave")
  expect saved_game(tab).work_on(0) == game.work_on(0) and saved_game(tab).panel == 0
}
