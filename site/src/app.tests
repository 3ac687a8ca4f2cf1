import test_tabs { css, open_tab }
import ./player { finish_by_hints, labels, press_keys, rows, skip_to }

with test_tabs

test "the first panel has two supplied strips, and one that's bare" {
  tab = open_tab("/")
  expect tab.texts(css("[data-place='0'] .letter")).join("") == "EAIG"
  expect tab.texts(css("[data-place='2'] .letter")).join("") == "ERLU"
  expect tab.count(css("[data-place='1'] .vacancy")) == 3
  expect tab.count(css(".pin")) == 1 and tab.count(css("[data-place='0'] .pin")) == 1
}

test "a new player can finish the first panel, and it's saved" {
  tab = open_tab("/")
  press_keys(tab, "right up shift+left e l m")
  tab.reload()
  expect rows(tab) == "ARE ILL GUM" and labels(tab)[0] == "Pocket ELM ★ unaided"
}

test "the loom and its tools fit on one screen" {
  set_time_limit(120s)
  tab = open_tab("/")
  skip_to(tab, 6)
  for (width, height) in [(360, 700), (700, 900), (900, 700), (1280, 720)] {
    tab.resize(width, height)
    tools = tab.bounding_box(css(".tools"))
    expect not tab.overflows_horizontally(css("html"))
      and not tab.overflows_horizontally(css(".tools"))
    expect tools.y + tools.height <= F64(height)
  }
}

test "on a phone, a finished panel shows the robe without any scrolling" {
  tab = open_tab("/")
  tab.resize(340, 700)
  skip_to(tab, 1)
  finish_by_hints(tab)
  glimpse = tab.bounding_box(css(".glimpse"))
  expect tab.count(css(".glimpse .band")) == 7 and glimpse.y + glimpse.height <= 700.0
  expect not tab.overflows_horizontally(css(".tools"))
}

test "random clicks and keys never break the page" {
  set_time_limit(120s)
  open_tab("/").run_random_steps(60)
}
