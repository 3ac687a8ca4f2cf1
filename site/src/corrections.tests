// What a player sees once the word list has been corrected, in games that were saved before it was.
import test_tabs { css }
import ./player { advice, labels, open_saved, rows, saved_text, type_letters }
import ./samples { letters }
import ./saves { game_text, loom_text, panel_text }

with test_tabs

fn bare_loom(planned: [Str], gap: Size) -> Text {
  loom_text(planned.map(letters), gap, letters("_".repeat(planned.size)))
}

test "a knot counts a word that has been added" {
  tab = open_saved(game_text(0, bare_loom(["HAIRY", "UDDER", "MONEY"], 0), []))
  expect rows(tab) == "_AIRY _DDER _ONEY" and tab.texts(css("[data-row='1'] .knot")) == ["3"]
}

// SUEDE only passed the test for guessing because SUEDS was listed.
const suede_rows: List<Str> = ["SHOOT", "MANGA", "SCOOP", "SUEDE"]

test "a withdrawn word ties no knot and finishes no panel, which can still be finished" {
  tab = open_saved(game_text(0, bare_loom(suede_rows, 4), []))
  expect rows(tab) == "SHOO_ MANG_ SCOO_ SUED_" and tab.texts(css("[data-row='3'] .knot")) == ["1"]
  type_letters(tab, "taps")
  expect tab.count(css(".tied")) == 3 and tab.count(css("[data-row='3'] .tied")) == 0
  expect advice(tab) == "SUEDS isn’t in the tailor’s word list"
  expect tab.is_visible("0 of 7 panels sewn")
  if each(true, false) { tab.click("Hint") } else { type_letters(tab, "e") }
  expect advice(tab) == "You wove TAPE"
}

test "a panel that a withdrawn word finished is still finished, if it's on the loom" {
  woven = ["SHOOT", "MANGA", "SCOOP", "SUEDS"].map(letters)
  loom = loom_text(suede_rows.map(letters), 4, letters("TAPS"))
  tab = open_saved(game_text(0, loom, [panel_text(woven, 4)]))
  expect advice(tab) == "You wove TAPS" and tab.is_visible("Weave the left sleeve")
}

fn save_with_sleeve(top_row: Str) -> Text {
  pocket = panel_text(["ITS", "PEG", "NAP"].map(letters), 1)
  sleeve = panel_text([top_row, "EDIT", "SNAG", "THEM"].map(letters), 0)
  game_text(2, bare_loom(["POSH", "LEND", "LOOT", "PAWN"], 2), [pocket, sleeve])
}

test "a sewn panel keeps its withdrawn word and its star" {
  tab = open_saved(save_with_sleeve("NTHS"))
  expect labels(tab)[1] == "Left sleeve NEST ★ unaided"
  tab.press("s")
  tab.reload()
  expect rows(tab) == "POSH LE_D LO_T PA_N"
  expect labels(tab)[1] == "Left sleeve NEST ★ unaided"
}

test "a save with a word that was never listed is refused, and left alone" {
  text = save_with_sleeve("NQHS")
  tab = open_saved(text)
  tab.press("s")
  expect tab.is_visible("Your saved game can’t be read") and saved_text(tab) == text
}
