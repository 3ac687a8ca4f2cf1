// Weaving a part again, for its star.
import test_tabs { BrowserTab, css, open_tab }
import ./games { reweaving_game }
import ./player {
  advice, finish_by_hints, finish_unaided, go_on, label, labels, open_game, open_saved,
  planned_word, rows, saved_game, type_letters,
}
import ./saves

with test_tabs

fn worn_on_pocket(tab: BrowserTab) -> Text {
  tab.texts(css(".stand [data-part=pocket] text")).join("")
}

test "a reweaving with fewer hints replaces the panel, and one with none earns the star" {
  tab = open_tab("/")
  finish_by_hints(tab)
  expect labels(tab)[0] == "Pocket ELM 4 hints Reweave"
  tab.click(label(:pocket))
  second = planned_word(tab)
  expect tab.count(css("[data-place]")) == 3 and rows(tab).words().list().size == 3
  expect tab.count(css("#loom .pin")) == 1 and second != "ELM" and worn_on_pocket(tab) == "ELM"
  expect labels(tab)[0] == "Pocket ELM 4 hints on the loom" and tab.is_visible("1 of 7 panels sewn")

  tab.click("Hint")
  tab.click("Hint")
  finish_unaided(tab)
  expect advice(tab) == "You wove {second}, with fewer hints" and worn_on_pocket(tab) == second
  expect tab.has_text(css(".advice"), "replaced the robe’s old pocket")
  expect labels(tab)[0] == "Pocket {second} 2 hints Reweave"
    and tab.is_visible("1 of 7 panels sewn")
  expect tab.texts(css(".stars")) == ["0 stars"]

  tab.click(label(:pocket))
  third = planned_word(tab)
  finish_unaided(tab)
  expect advice(tab) == "You wove {third}, and earned the star"
    and third != second
    and third != "ELM"
  expect labels(tab)[0] == "Pocket {third} ★ unaided" and tab.is_disabled(label(:pocket))
  expect tab.is_visible("1 of 7 panels sewn") and tab.texts(css(".stars")) == ["1 star"]
}

test "a chest that hints alone finished is rewoven from a fresh puzzle, for its star" {
  tab = open_tab("/")
  tab.click("Chest")
  finish_by_hints(tab)
  tab.click(label(:chest))
  expect rows(tab) == "KPBA_ SRQI_ RUCI_ LHNV_ EAAG_"
  finish_unaided(tab)
  expect rows(tab) == "BRASS QUIRK CHILI NAVEL ANGEL"
  expect advice(tab) == "You wove SKILL, and earned the star"
}

test "a reweaving can be set aside, and if it's no better the old panel is kept" {
  set_time_limit(120s)
  tab = open_tab("/")
  tab.click("Hint")
  expect rows(tab) == "AR_ IL_ GU_"
  type_letters(tab, "elm")
  tab.click(label(:pocket))
  tab.click("Hint")
  left = rows(tab)
  tab.click("Skirt")
  tab.reload()
  tab.click("Pocket ELM 1 hint set aside")
  expect rows(tab) == left

  var planned = Set<Text>()
  for round in 0..6 {
    if round > 0 {
      tab.click("Pocket ELM 1 hint Reweave")
      tab.click("Hint")
    }

    if round % 2 == 0 { finish_unaided(tab) } else { finish_by_hints(tab) }
    planned.add(planned_word(tab))
    tab.reload()

    // Hints may lead to a solution that wasn't planned.
    woven = saved_game(tab).loom.lettering.utf8_lossy()
    expect advice(tab) == "You wove {woven}, but the old panel was kept"
    expect round > 0 or tab.has_text(css(".advice"), "This one took 1 hint,")
    expect worn_on_pocket(tab) == "ELM"
  }

  expect planned.size == 6 and not planned.has("ELM")
}

fn colors(tab: BrowserTab, selector: fn(Int) -> Text) -> List<Text?> {
  List.filled_by(3, place => tab.attribute(css(selector(place)), "fill"))
}

test "the old panel's colors don't give away a reweaving's order, and the new one keeps its own" {
  tab = open_game(reweaving_game(0, 1))
  before = colors(tab, place => ".stand .band:nth-of-type({place + 1}) .length")
  finish_unaided(tab)
  woven = colors(tab, place => "[data-place='{place}'] [data-down='0'] .ground")
  tab.reload()
  expect woven != before
  expect colors(tab, place => ".stand .band:nth-of-type({place + 1}) .length") == woven
}

test "a robe's seventh star gives it a golden hem, and the next robe starts with none" {
  set_time_limit(120s)
  tab = open_saved(saves.fourth_release_chest)
  expect tab.texts(css(".stars")) == ["6 stars"] and tab.count(css(".hem")) == 0
  tab.click("Chest CORAL 9 hints Reweave")
  finish_unaided(tab)
  for _ in 0..2 {
    expect tab.texts(css(".stars")) == ["7 stars"] and tab.count(css(".stand .hem")) == 1
    expect tab.name_of(css(".stand .robe")) == "A robe with 7 of its 7 panels, and a golden hem"
    tab.reload()
  }

  go_on(tab)
  expect tab.texts(css(".stars")) == ["0 stars"] and tab.count(css(".hem")) == 0
  tab.click("Earlier robe")
  expect tab.texts(css(".stars")) == ["7 stars"] and tab.count(css(".hem")) == 1
}
