import test_tabs { css, open_tab }

with test_tabs

test "the first panel has two supplied strips, and one that's bare" {
  tab = open_tab("/")
  expect tab.texts(css("[data-place='0'] .letter")).join("") == "IPNJ"
  expect tab.texts(css("[data-place='1'] .letter")).join("") == "TSGP"
  expect tab.count(css("[data-place='2'] .vacancy")) == 3
  expect tab.count(css(".pin")) == 1 and tab.count(css("[data-place='0'] .pin")) == 1
}
