import test_tabs { css, open_tab, wait }
import ./player { advice, labels, press_keys, rows }

with test_tabs

test "the first panel has two supplied strips, and one that's bare" {
  tab = open_tab("/")
  expect tab.texts(css("[data-place='0'] .letter")).join("") == "EAIG"
  expect tab.texts(css("[data-place='2'] .letter")).join("") == "ERLU"
  expect tab.count(css("[data-place='1'] .vacancy")) == 3
  expect tab.count(css(".pin")) == 1 and tab.count(css("[data-place='0'] .pin")) == 1
}

test "a new player can finish the first panel, and it's saved" {
  tab = open_tab("/")
  press_keys(tab, "right up shift+left e l m")
  tab.reload()
  expect rows(tab) == "ARE ILL GUM" and labels(tab)[0] == "Pocket ELM ★ unaided"
}

test "the example in README.md plays as it's shown" {
  tab = open_tab("/")
  expect rows(tab) == "A_E I_R G_L"
  press_keys(tab, "right shift+left")
  expect rows(tab) == "AE_ IR_ GL_"
  tab.press("up")
  expect rows(tab) == "AR_ IL_ GU_"
  press_keys(tab, "e l m")
  expect rows(tab) == "ARE ILL GUM" and advice(tab) == "You wove ELM"
  tab.press("enter")
  wait(1s)
  expect labels(tab)[1] == "Left sleeve on the loom"
}

test "random clicks and keys never break the page" {
  set_time_limit(120s)
  open_tab("/").run_random_steps(60)
}
