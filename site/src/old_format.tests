import test_tabs { css, open_tab }
import ./games { sewn }
import ./player {
  finish_unaided, go_on, labels, open_saved, planned_word, press_keys, rows, saved_game, store_save,
  type_letters,
}
import ./samples
import ./saves
import ./workshop { read_saved }

test "a game that the fourth release saved has its panels, its stars and its loom" {
  game = read_saved(saves.fourth_release_chest) else panic("it's refused")
  expect sewn(game).map(panel => panel.hints) == [0, 0, 0, 0, 0, 0, 9]
  expect game.panel == 6 and game.is_done() and game.hints == 9 and game.newest_robe() == 0
  expect read_saved(json.encode(game)) == game
}

test "an earlier release's save is read wherever on a robe it stopped, unless it skips a panel" {
  (panel, count) = (each(0..16), each(0..17))
  rows = ["DOG", "HAT", "FRY"].map(samples.letters)
  loom = saves.loom_text(rows, 1, "___")
  found = read_saved(saves.game_text(panel, loom, List.filled(count, saves.panel_text(rows, 1))))
  expect (found is not none) == (count == panel or count == panel + 1)

  game = found else return
  expect game.panel == panel and game.is_done() == (count > panel)
  expect game.newest_robe() == panel / 7
  expect every at, piece in game.pieces { (piece.sewn is not none) == (at < count) }
}

test "a game that the first release saved carries on" with test_tabs {
  tab = open_tab("/")
  store_save(tab, saves.first_release_sleeve)
  tab.reload()
  expect rows(tab) == "THME D_PM S_GA E_TI" and tab.texts(css(".motto")) == ["TEA"]
}

test "a game that the third release saved keeps its puzzle, its hint and its pockets"
    with test_tabs {
  tab = open_saved(saves.third_release_pocket)
  expect rows(tab) == "SP_ SK_ OU_" and tab.count(css("#loom .pin")) == 2
  expect tab.texts(css("[data-place='0'] .letter")).join("") == "BSSO"
  expect tab.texts(css("[data-place='1'] .letter")).join("") == "PKUU"
  press_keys(tab, "a i r")
  expect labels(tab)[0] == "Pocket AIR 1 hint Reweave"

  tab.click("Earlier robe")
  for robe in ["Robe 2", "Robe 1"] {
    tab.click("Earlier robe")
    expect tab.is_visible(robe) and tab.texts(css(".motto"))[0] == "TEA"
  }
}

test "an earlier release's panel can be rewoven, and its loom waits as it was" with test_tabs {
  set_time_limit(120s)
  tab = open_saved(saves.third_release_pocket)
  before = sewn(saved_game(tab))
  for _ in 0..3 { tab.click("Earlier robe") }
  tab.click("Pocket TEA 5 hints Reweave")
  word = planned_word(tab)
  finish_unaided(tab)
  expect word != "TEA" and labels(tab)[0] == "Pocket {word} ★ unaided" and tab.is_visible("Robe 1")
  expect before.size == 21 and sewn(saved_game(tab))[1..] == before[1..]

  expect tab.is_visible("Weave robe 4’s pocket")
  go_on(tab)
  expect rows(tab) == "SP_ SK_ OU_"
  type_letters(tab, "air")
  expect labels(tab)[0] == "Pocket AIR 1 hint Reweave" and tab.is_visible("Robe 4")
}
