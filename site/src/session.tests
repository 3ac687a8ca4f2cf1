import test_tabs { css, open_tab, role, wait }
import ./player {
  advice, fall_behind, finish_by_hints, go_on, label, labels, open_saved, open_tea_game, press_keys,
  rows, saved_text, store_save,
}
import ./pointer { let_go, move_to, press_at }
import ./samples { rows_of }
import ./saves

with test_tabs

const start_again = "Give up those robes and start again"

// A game that has reached the second panel, in another browser.
fn second_panel_save() -> Text {
  tab = open_saved(saves.tea_game, browser: "elsewhere")
  press_keys(tab, "left up shift+right t e a")
  go_on(tab)
  saved_text(tab)
}

test "a reload keeps the strips, the letters, the hints and the robe" {
  tab = open_tea_game()
  press_keys(tab, "left up shift+right")
  tab.click("Hint")
  tab.reload()
  press_keys(tab, "e")
  tab.reload()
  expect rows(tab) == "ITS PEG N_P" and tab.count(css("#loom .pin")) == 3

  press_keys(tab, "down a")
  tab.reload()
  expect advice(tab) == "You wove TEA" and tab.is_visible("1 of 7 panels sewn")
  go_on(tab)
  tab.reload()
  expect rows(tab) == "TM_E DP_M SG_A ET_I" and labels(tab)[0] == "Pocket TEA 1 hint Reweave"
}

test "a game that the first release saved carries on" {
  tab = open_tab("/")
  store_save(tab, saves.first_release_sleeve)
  tab.reload()
  expect rows(tab) == "THME D_PM S_GA E_TI" and tab.texts(css(".motto")) == ["TEA"]
}

// This is the save of someone who wrote TEA before it was listed. Letters are saved in base64.
test "a panel that a newly listed word has finished is sewn on" {
  tab = open_tea_game()
  press_keys(tab, "left up shift+right t e x")
  store_save(tab, saved_text(tab).replace(`"VEVY"`, `"VEVB"`))
  tab.reload()
  expect advice(tab) == "You wove TEA"
  expect labels(tab)[0] == "Pocket TEA ★ unaided"
  go_on(tab)
  expect rows(tab) == "TM_E DP_M SG_A ET_I"
}

test "two tabs work on one panel, and both asking for the next skips nothing" {
  (first, second) = (open_tea_game(), open_tab("/"))
  press_keys(first, "left up shift+right")
  press_keys(second, "t e a")
  first.click("Weave the left sleeve")
  second.click("Weave the left sleeve")
  wait(1s)
  for tab in [first, second] {
    expect rows(tab) == "TM_E DP_M SG_A ET_I" and tab.is_visible("1 of 7 panels sewn")
  }
}

test "a tab that has fallen behind catches up, and its move is dropped" {
  tab = open_tab("/")
  store_save(tab, second_panel_save(), is_heard: false)
  tab.click("Hint")
  expect rows(tab) == "TM_E DP_M SG_A ET_I" and tab.count(css("#loom .pin")) == 1
}

test "after a move is dropped, the keys work the missing strip of the puzzle that's there" {
  tab = open_tab("/")
  tab.press("right")
  var ahead = Workshop()
  ahead.choose(6)
  fall_behind(tab, ahead)
  tab.press("up")
  expect rows(tab) == "EPCI_ OVDI_ LNSE_ EWCO_ RCSH_"
  tab.press("shift+left")
  expect rows(tab) == "EPC_I OVD_I LNS_E EWC_O RCS_H"
  tab.click(label(:pocket))
  expect rows(tab) == "A_E I_R G_L"
}

test "a strip that's held when the save is erased is let go" {
  tab = open_tab("/")
  store_save(tab, second_panel_save())

  // The first panel has no fourth strip, which is the one that's pressed here.
  press_at(tab, (1.0, 1.0))
  if each(true, false) { move_to(tab, (2.0, 1.0)) }
  store_save(tab, none)
  move_to(tab, (2.0, 0.0))
  let_go(tab)
  expect rows(tab) == rows_of(Workshop().loom)
}

test "a save that breaks the rules is set aside for a new game" {
  (right, wrong) = each(
    (`"panel":1`, `"panel":5`),
    (`"pinned":1`, `"pinned":3`),
    (
      `"lettering":"X19fXw==","pinned":1,"stitched":0`,
      `"lettering":"SF9fXw==","pinned":1,"stitched":1`,
    ),
    (`"order":[0,3,1,2]`, `"order":[0,3,3,2]`),
    (`"order":[0,1,2]`, `"order":[0,1,9]`),
    (`"order":[0,1,2]`, `"order":[0,1,2,3,4,5]`),
  )
  text = second_panel_save()
  expect text.contains(right)

  tab = open_tab("/")
  store_save(tab, text.replace(right, wrong))
  tab.reload()
  tab.click(start_again)
  expect rows(tab) == rows_of(Workshop().loom)
}

// A later release has listed TEX, and the player has sewn it on.
fn newer_save() -> Text {
  second_panel_save().replace(`"motto":"VEVB"`, `"motto":"VEVY"`)
}

test "a tab that can't read a newer release's save says so, and a key doesn't erase it" {
  tab = open_tab("/")
  newer = newer_save()
  store_save(tab, newer)
  tab.press("a")
  expect saved_text(tab) == newer
  expect tab.is_visible("Your saved game can’t be read")
}

test "nothing that's done on the loom replaces a save that can't be read" {
  text = each(newer_save(), second_panel_save().first_bytes(90), "null")
  tab = open_tab("/")
  match each("on opening", "heard", "unheard") {
    "on opening" => {
      store_save(tab, text)
      tab.reload()
    }
    way => store_save(tab, text, is_heard: way == "heard")
  }

  for button in ["Hint", "Q", "Move left"] {
    if tab.count(role(:button, button)) > 0 { tab.click(button) }
  }

  press_keys(tab, "a backspace shift+left left up down escape")
  expect saved_text(tab) == text
}

test "a player can give up a save that can't be read, even if nothing more can be stored" {
  tab = open_tab("/")
  newer = newer_save()
  store_save(tab, newer)
  is_full = each(false, true)
  tab.set_storage_full(is_full)
  tab.click(start_again)
  finish_by_hints(tab)
  expect advice(tab) == "You wove {robe.puzzle_for(0).missing().utf8_lossy()}"
  expect is_full or tab.stored(:local, "workshop.unread") == newer
}

test "a save that has become readable isn't given up" {
  tab = open_tab("/")
  store_save(tab, "null")
  store_save(tab, saves.first_release_sleeve, is_heard: false)
  tab.click(start_again)
  expect rows(tab) == "THME D_PM S_GA E_TI" and saved_text(tab) == saves.first_release_sleeve
}

test "giving up one save doesn't give up the next" {
  tab = open_tab("/")
  store_save(tab, "null")
  tab.click(start_again)
  if each(true, false) { tab.press("a") }
  newer = newer_save()
  store_save(tab, newer, is_heard: each(true, false))
  tab.press("b")
  expect saved_text(tab) == newer and tab.is_visible(start_again)
}

test "the game can still be played when it can't be saved" {
  tab = open_tea_game()
  tab.set_storage_full(true)
  press_keys(tab, "left up shift+right t e a")
  expect advice(tab) == "You wove TEA"
}
