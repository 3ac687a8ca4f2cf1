import test_tabs
import ./player { advice, open_tea_game, rows, type_letters }
import ./pointer { drag }

with test_tabs

test "letters from the tray or the keyboard go down the missing strip, and stop at its end" {
  tab = open_tea_game()
  tab.click("Q")
  tab.press("shift+u")
  expect rows(tab) == "ITQ PSU NG_"
  type_letters(tab, "iz")
  expect rows(tab) == "ITQ PSU NGZ"
}

test "other keys weave nothing" {
  tab = open_tea_game()
  tab.press(each("1", "_", "é", "tab", "ctrl+c", "alt+d"))
  expect rows(tab) == "IT_ PS_ NG_"
}

test "Backspace unpicks from the bottom up, and then does nothing" {
  tab = open_tea_game()
  type_letters(tab, "abc")
  tab.press("backspace")
  expect rows(tab) == "ITA PSB NG_"
  tab.click("Unpick a letter")
  expect rows(tab) == "ITA PS_ NG_"
  for _ in 0..3 { tab.press("backspace") }
  type_letters(tab, "z")
  expect rows(tab) == "ITZ PS_ NG_"
}

test "a panel isn't finished until its rows and its new strip are all words" {
  tab = open_tea_game()
  drag(tab, (1.0, 1.0), (2.0, 0.0))
  type_letters(tab, "ten")
  expect advice(tab) == "NNP isn’t in the tailor’s word list"
  type_letters(tab, "i")
  expect advice(tab) == "The rows are words, but TEI isn’t listed"
  type_letters(tab, "a")
  expect advice(tab) == "You wove TEA"

  type_letters(tab, "x")
  tab.press("backspace")
  drag(tab, (2.0, 1.0), (1.0, 1.0))
  expect rows(tab) == "ITS PEG NAP"
}
