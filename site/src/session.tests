// Saving the game and reading it back, and what becomes of a save that can't be read.
import test_tabs { css, open_tab, role }
import ./player {
  advice, finish_by_hints, go_on, labels, open_tea_game, press_keys, rows, saved_text,
  second_panel_save, store_save,
}
import ./samples { rows_of }
import ./saves

with test_tabs

const start_again = "Give up those robes and start again"

test "a reload keeps the strips, the letters, the hints and the robe" {
  tab = open_tea_game()
  press_keys(tab, "left up shift+right")
  tab.click("Hint")
  tab.reload()
  press_keys(tab, "e")
  tab.reload()
  expect rows(tab) == "ITS PEG N_P" and tab.count(css("#loom .pin")) == 3

  press_keys(tab, "down a")
  tab.reload()
  expect advice(tab) == "You wove TEA" and tab.is_visible("1 of 7 panels sewn")
  go_on(tab)
  tab.reload()
  expect rows(tab) == "TM_E DP_M SG_A ET_I" and labels(tab)[0] == "Pocket TEA 1 hint Reweave"
}

// This is the save of someone who wrote TEA before it was listed. Letters are saved in base64.
test "a panel that a newly listed word has finished is sewn on" {
  tab = open_tea_game()
  press_keys(tab, "left up shift+right t e x")
  store_save(tab, saved_text(tab).replace(`"VEVY"`, `"VEVB"`))
  tab.reload()
  expect advice(tab) == "You wove TEA"
  expect labels(tab)[0] == "Pocket TEA ★ unaided"
  go_on(tab)
  expect rows(tab) == "TM_E DP_M SG_A ET_I"
}

test "a save that breaks the rules is refused, and the player can give it up for a new game" {
  (right, wrong) = each(
    (`"panel":1`, `"panel":5`),
    (`"pinned":1`, `"pinned":3`),
    (
      `"lettering":"X19fXw==","pinned":1,"stitched":0`,
      `"lettering":"SF9fXw==","pinned":1,"stitched":1`,
    ),
    (`"order":[0,3,1,2]`, `"order":[0,3,3,2]`),
    (`"order":[0,1,2]`, `"order":[0,1,9]`),
    (`"order":[0,1,2]`, `"order":[0,1,2,3,4,5]`),
  )
  text = second_panel_save()
  expect text.contains(right)

  tab = open_tab("/")
  store_save(tab, text.replace(right, wrong))
  tab.reload()
  tab.click(start_again)
  expect rows(tab) == rows_of(Workshop().loom)
}

// A later release has listed TEX, and the player has sewn it on.
fn newer_save() -> Text {
  second_panel_save().replace(`"motto":"VEVB"`, `"motto":"VEVY"`)
}

test "a tab that can't read a newer release's save says so, and a key doesn't erase it" {
  tab = open_tab("/")
  newer = newer_save()
  store_save(tab, newer)
  tab.press("a")
  expect saved_text(tab) == newer
  expect tab.is_visible("Your saved game can’t be read")
}

test "nothing that's done on the loom replaces a save that can't be read" {
  text = each(newer_save(), second_panel_save().first_bytes(90), "null")
  tab = open_tab("/")
  match each("on opening", "heard", "unheard") {
    "on opening" => {
      store_save(tab, text)
      tab.reload()
    }
    way => store_save(tab, text, is_heard: way == "heard")
  }

  for button in ["Hint", "Q", "Move left"] {
    if tab.count(role(:button, button)) > 0 { tab.click(button) }
  }

  press_keys(tab, "a backspace shift+left left up down escape")
  expect saved_text(tab) == text
}

test "a player can give up a save that can't be read, even if nothing more can be stored" {
  tab = open_tab("/")
  newer = newer_save()
  store_save(tab, newer)
  is_full = each(false, true)
  tab.set_storage_full(is_full)
  tab.click(start_again)
  finish_by_hints(tab)
  expect advice(tab) == "You wove {robe.puzzle_for(0).missing().utf8_lossy()}"
  expect is_full or tab.stored(:local, "workshop.unread") == newer
}

test "a save that has become readable isn't given up" {
  tab = open_tab("/")
  store_save(tab, "null")
  store_save(tab, saves.first_release_sleeve, is_heard: false)
  tab.click(start_again)
  expect rows(tab) == "THME D_PM S_GA E_TI" and saved_text(tab) == saves.first_release_sleeve
}

test "giving up one save doesn't give up the next" {
  tab = open_tab("/")
  store_save(tab, "null")
  tab.click(start_again)
  if each(true, false) { tab.press("a") }
  newer = newer_save()
  store_save(tab, newer, is_heard: each(true, false))
  tab.press("b")
  expect saved_text(tab) == newer and tab.is_visible(start_again)
}

test "the game can still be played when it can't be saved" {
  tab = open_tea_game()
  tab.set_storage_full(true)
  press_keys(tab, "left up shift+right t e a")
  expect advice(tab) == "You wove TEA"
}
