import test_tabs { BrowserTab, css, open_tab }
import ./games { reweaving_game }
import ./player { advice, finish_unaided, label, labels, open_game, rows, type_letters }

with test_tabs

fn tally(tab: BrowserTab) -> Text { tab.texts(css(".tally > *")).join(" | ") }

test "the part's name and its hints are by the loom, and a reweaving has the sewn panel's too" {
  tab = open_tab("/")
  expect tally(tab) == "Pocket | This puzzle: 0 hints"
  tab.click("Hint")
  expect tally(tab) == "Pocket | This puzzle: 1 hint"
  type_letters(tab, "elm")
  expect tally(tab) == "Pocket | This puzzle: 1 hint"

  tab.click(label(:pocket))
  expect rows(tab) == "SY_ RA_ BB_"
  expect tally(tab) == "Pocket | This puzzle: 0 hints | Sewn panel: 1 hint"
  tab.click("Hint")
  tab.click("Hint")
  for _ in 0..2 {
    expect tally(tab) == "Pocket | This puzzle: 2 hints | Sewn panel: 1 hint"
    tab.reload()
  }
}

test "the count of hints goes with its puzzle, is the same in every tab, and isn't lowered by Undo" {
  (first, second) = (open_tab("/"), open_tab("/"))
  first.press("q")
  first.click("Hint")
  first.click("Undo")
  expect tally(second) == "Pocket | This puzzle: 1 hint" and tally(first) == tally(second)
  second.click(label(:left_sleeve))
  expect tally(first) == "Left sleeve | This puzzle: 0 hints"
  second.click(label(:pocket))
  expect tally(first) == "Pocket | This puzzle: 1 hint"
}

test "a reweaving is judged by the two counts, and the sewn panel's stays if that's kept" {
  (hints, shown, worn) = each(
    (1, "Chest | This puzzle: 1 hint", "1 hint"),
    (2, "Chest | This puzzle: 2 hints | Sewn panel: 2 hints", "2 hints"),
    (3, "Chest | This puzzle: 3 hints | Sewn panel: 2 hints", "2 hints"),
  )

  tab = open_game(reweaving_game(6, 2))
  for _ in 0..hints { tab.click("Hint") }
  finish_unaided(tab)
  expect tally(tab) == shown and labels(tab)[6].ends_with("{worn} Reweave")
}

test "once the old panel is kept, the next reweaving counts from no hints against it" {
  tab = open_tab("/")
  tab.click("Hint")
  type_letters(tab, "elm")
  tab.click(label(:pocket))
  tab.click("Hint")
  finish_unaided(tab)
  expect advice(tab) == "You wove PIE, but the old panel was kept"
  tab.reload()
  tab.click(label(:pocket))
  expect rows(tab) == "SE_ DD_ DE_"
  expect tally(tab) == "Pocket | This puzzle: 0 hints | Sewn panel: 1 hint"
}
