// What a player does and sees, for the page's tests.
import json
import test_tabs { BrowserTab, css, open_blank_tab, wait }
import ./games { game_at }
import ./robe { Part }
import ./saves
import ./workshop { Workshop }

const save_key = "workshop"

pub fn open_saved(text: Str, browser: Str = "tab", has_touch_screen: Bool = false) -> BrowserTab {
  tab = open_blank_tab(browser: browser)
  if has_touch_screen { tab.add_touch_screen() }
  store_save(tab, text)
  tab.visit("/")
  tab
}

pub fn open_game(game: Workshop, has_touch_screen: Bool = false) -> BrowserTab {
  open_saved(json.encode(game), has_touch_screen: has_touch_screen)
}

pub fn open_tea_game() -> BrowserTab { open_saved(saves.tea_game) }

// Replaces the save as another tab would, or erases it.
pub fn store_save(tab: BrowserTab, text: Str?, is_heard: Bool = true) {
  tab.store(:local, save_key, text, is_heard: is_heard)
}

// Another tab saves this game, and this one doesn't hear of it.
pub fn fall_behind(tab: BrowserTab, ahead: Workshop) {
  store_save(tab, json.encode(ahead), is_heard: false)
}

pub fn skip_to(tab: BrowserTab, panel: Size) { store_save(tab, json.encode(game_at(panel))) }

pub fn saved_text(tab: BrowserTab) -> Text {
  tab.stored(:local, save_key) else panic("nothing is saved")
}

pub fn saved_game(tab: BrowserTab) -> Workshop {
  text = tab.stored(:local, save_key) else return Workshop()
  workshop.read_saved(text) else panic("the save can't be read")
}

// The full rows as they're drawn, with a _ for each letter that's yet to be woven.
pub fn rows(tab: BrowserTab) -> Text {
  var found = List<Text>()
  for place in 0..tab.count(css("[data-place]")) {
    for down, letter in tab.texts(css("[data-place='{place}'] .cell:not(.spare)")) {
      if place == 0 { found.push("") }
      found[down].add(if letter == "?" { "_" } else { letter })
    }
  }

  found.join(" ")
}

pub fn advice(tab: BrowserTab) -> Text { tab.texts(css(".advice h2")).join("") }

pub fn labels(tab: BrowserTab) -> List<Text> { tab.texts(css(".stand li")) }

// The button on the stand for one of the parts of the robe that's there.
pub fn label(part: Part) -> Text { css(".stand li:nth-child({Int(part) + 1}) button") }

pub fn press_keys(tab: BrowserTab, keys: Str) {
  for key in keys.words() { tab.press(key) }
}

pub fn type_letters(tab: BrowserTab, letters: Str) {
  for letter in letters.chars { tab.press("{letter}") }
}

pub fn finish_by_hints(tab: BrowserTab) {
  while tab.count(css(".onward")) == 0 { tab.click("Hint") }
}

pub fn go_on(tab: BrowserTab) {
  tab.click(css(".onward button"))
  wait(1s)
}

// Lays the strips as they were planned and letters the missing one, by the keys. The game is only
// read for its plan.
pub fn finish_unaided(tab: BrowserTab) {
  start = saved_game(tab).loom
  for strip in start.pinned..start.puzzle.width() {
    at = saved_game(tab).loom.position(strip)
    press_keys(tab, "left ".repeat(5) + "right ".repeat(at.place))
    press_keys(tab, "shift+left ".repeat(at.place - strip))
    lift = start.puzzle.strips[strip].start - at.slide
    press_keys(tab, if lift > 0 { "up ".repeat(lift) } else { "down ".repeat(-lift) })
  }

  press_keys(tab, "left ".repeat(5) + "right ".repeat(start.puzzle.gap) + "up ".repeat(5))
  type_letters(tab, start.puzzle.missing()[start.stitched..].utf8_lossy().lower_ascii())
}

// A game that has reached the second panel, in another browser.
pub fn second_panel_save() -> Text {
  tab = open_saved(saves.tea_game, browser: "elsewhere")
  press_keys(tab, "left up shift+right t e a")
  go_on(tab)
  saved_text(tab)
}

pub fn planned_word(tab: BrowserTab) -> Text {
  game = saved_game(tab)
  game.loom.puzzle.missing().utf8_lossy()
}
