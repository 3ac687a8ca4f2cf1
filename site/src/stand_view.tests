import test_tabs { BrowserTab, css, open_tab, wait }
import ./player {
  advice, finish_by_hints, go_on, labels, open_tea_game, press_keys, rows, skip_to, store_save,
}
import ./saves

with test_tabs

fn fill(tab: BrowserTab, selector: Str) -> Text {
  tab.attribute(css(selector), "fill") else panic("{selector} has no fill")
}

test "a finished panel goes onto the robe, with its colors in the same order" {
  tab = open_tea_game()
  expect tab.count(css(".stand .band")) == 0 and tab.is_visible("0 of 7 panels sewn")
  expect labels(tab)[..2] == ["Pocket on the loom", "Left sleeve"]

  press_keys(tab, "left up shift+right t e a")
  expect tab.count(css(".stand .band")) == 3 and tab.is_visible("1 of 7 panels sewn")
  expect tab.texts(css(".stand [data-part=pocket] .band:nth-of-type(2) text")) == ["T", "E", "A"]
  for place in 0..3 {
    on_loom = fill(tab, "[data-place='{place}'] [data-down='0'] .ground")
    expect fill(tab, ".stand [data-part=pocket] .band:nth-of-type({place + 1}) .length") == on_loom
  }

  go_on(tab)
  expect labels(tab)[..2] == ["Pocket TEA ★ unaided", "Left sleeve on the loom"]
  expect tab.count(css(".stand [data-part=left_sleeve] .current")) == 1
}

test "a solution that the generator didn't plan goes onto the robe as the player laid it" {
  set_time_limit(120s)
  tab = open_tab("/")

  // The generator now discards this puzzle, but a player who has it can still finish it. The plan
  // was SIR, EYE and ALL, with the supplied strips the other way round.
  store_save(tab, saves.first_release_pocket)
  press_keys(tab, "right down right down e l f")
  expect rows(tab) == "ERA LEI FLY" and tab.texts(css(".motto")) == ["ELF"]
  expect tab.texts(css(".stand .band:nth-of-type(1) text")) == ["E", "L", "F"]
  for place in 0..3 {
    on_loom = fill(tab, "[data-place='{place}'] [data-down='0'] .ground")
    expect fill(tab, ".stand .band:nth-of-type({place + 1}) .length") == on_loom
  }
}

test "seven panels finish a robe, and then a bare one takes its place" {
  set_time_limit(120s)
  tab = open_tab("/")
  for _ in 0..6 {
    finish_by_hints(tab)
    go_on(tab)
  }

  finish_by_hints(tab)
  expect advice(tab) == "You wove CORAL, and the robe is finished"
  expect tab.texts(css(".motto")) == ["ELM", "HAND", "SNOW", "GRACE", "SOUL", "GLEAM", "CORAL"]
  expect labels(tab)[0] == "Pocket ELM 4 hints Reweave"
  expect tab.count(css(".stand .band")) == 30 and tab.count(css(".stand .embroidered")) == 1
  for (part, motto) in [("left_sleeve", "HAND"), ("left_side", "GRACE"), ("chest", "CORAL")] {
    expect tab.texts(css(".stand [data-part={part}] text")).join("") == motto
  }

  tab.click("Begin a new robe")
  wait(1s)
  expect tab.is_visible("Robe 2") and tab.is_visible("0 of 7 panels sewn")
  expect tab.count(css(".stand .band")) == 0 and tab.count(css(".stand .embroidered")) == 0

  finish_by_hints(tab)
  on_loom = fill(tab, "[data-place='0'] [data-down='0'] .ground")
  expect fill(tab, ".stand .band:nth-of-type(1) .length") == on_loom
}

test "a finished robe can be looked at again, until the next panel is sewn on" {
  set_time_limit(120s)
  tab = open_tab("/")
  expect not tab.is_visible("Earlier robe")
  skip_to(tab, 7)
  expect tab.is_disabled("Later robe") and tab.count(css("li.current")) == 1

  tab.click("Earlier robe")
  expect tab.is_visible("Robe 1") and tab.is_disabled("Earlier robe")
  expect tab.count(css(".stand .band")) == 30 and tab.count(css(".current")) == 0
  tab.click("Later robe")
  expect tab.is_visible("Robe 2")

  tab.click("Earlier robe")
  finish_by_hints(tab)
  expect tab.is_visible("Robe 2") and tab.is_visible("1 of 7 panels sewn")
  tab.click("Earlier robe")
  expect tab.is_visible("7 of 7 panels sewn")
}
