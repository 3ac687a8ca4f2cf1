// What a player does and sees, for the page's tests.
import json
import test_tabs { BrowserTab, css, open_blank_tab, wait }
import ./loom { Position }
import ./pieces { Panel }
import ./robe { Part }
import ./saves
import ./workshop { Workshop }

pub fn open_saved(text: Str, browser: Str = "tab") -> BrowserTab {
  tab = open_blank_tab(browser: browser)
  tab.store(:local, "workshop", text)
  tab.visit("/")
  tab
}

pub fn open_tea_game() -> BrowserTab { open_saved(saves.tea_game) }

// The full rows as they're drawn, with a _ for each letter that's yet to be woven.
pub fn rows(tab: BrowserTab) -> Text {
  var found = List<Text>()
  for place in 0..tab.count(css("[data-place]")) {
    for down, letter in tab.texts(css("[data-place='{place}'] .cell:not(.spare)")) {
      if place == 0 { found.push("") }
      found[down].add(if letter == "?" { "_" } else { letter })
    }
  }

  found.join(" ")
}

pub fn advice(tab: BrowserTab) -> Text { tab.texts(css(".advice h2")).join("") }

pub fn press_keys(tab: BrowserTab, keys: Str) {
  for key in keys.words() { tab.press(key) }
}

pub fn type_letters(tab: BrowserTab, letters: Str) {
  for letter in letters.chars { tab.press("{letter}") }
}

pub fn finish_by_hints(tab: BrowserTab) {
  while tab.count(css(".onward")) == 0 { tab.click("Hint") }
}

pub fn go_on(tab: BrowserTab) {
  tab.click(css(".onward button"))
  wait(1s)
}

// Every panel that has been sewn on, in the order of their numbers.
pub fn sewn(game: Workshop) -> List<Panel> { game.pieces.filter_map(piece => piece.sewn) }

// Finishes the panel on the loom as it was planned, with no more hints.
pub fn solve(edit game: Workshop) {
  made = copy game.loom.puzzle
  for place, strip in made.strips {
    game.play(:shift(place, Position { place, slide: strip.start }))
  }

  for down, letter in made.missing() { game.play(:write(down, letter)) }
}

// Takes this many hints, and then finishes the panel.
pub fn solve_with(edit game: Workshop, hints: Size) {
  for _ in 0..hints { game.play(:hint) }

  solve(edit game)
}

// A new game, once these panels have been chosen in turn and finished unaided.
pub fn game_with(panels: [Size]) -> Workshop {
  var game = Workshop()
  for panel in panels {
    if panel >= game.pieces.size { game.begin_robe() }
    game.choose(panel)
    solve(edit game)
  }

  game
}

// A game that has just reached this panel.
pub fn game_at(panel: Size) -> Workshop {
  var game = Workshop()
  while game.panel < panel {
    game.play(:hint)
    game.start_next()
  }

  game
}

pub fn open_game(game: Workshop) -> BrowserTab { open_saved(json.encode(game)) }

pub fn labels(tab: BrowserTab) -> List<Text> { tab.texts(css(".stand li")) }

// The button on the stand for one of the parts of the robe that's there.
pub fn label(part: Part) -> Text { css(".stand li:nth-child({Int(part) + 1}) button") }

// Lays the strips as they were planned and letters the missing one, by the keys. The game is only
// read for its plan.
pub fn finish_unaided(tab: BrowserTab) {
  start = saved_game(tab).loom
  for strip in start.pinned..start.puzzle.width() {
    at = saved_game(tab).loom.position(strip)
    press_keys(tab, "left ".repeat(5) + "right ".repeat(at.place))
    press_keys(tab, "shift+left ".repeat(at.place - strip))
    lift = start.puzzle.strips[strip].start - at.slide
    press_keys(tab, if lift > 0 { "up ".repeat(lift) } else { "down ".repeat(-lift) })
  }

  press_keys(tab, "left ".repeat(5) + "right ".repeat(start.puzzle.gap) + "up ".repeat(5))
  type_letters(tab, start.puzzle.missing()[start.stitched..].utf8_lossy().lower_ascii())
}

pub fn saved_game(tab: BrowserTab) -> Workshop {
  text = tab.stored(:local, "workshop") else return Workshop()
  workshop.read_saved(text) else panic("the save can't be read")
}

pub fn skip_to(tab: BrowserTab, panel: Size) {
  tab.store(:local, "workshop", json.encode(game_at(panel)))
}
