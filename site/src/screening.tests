import test_tabs
import ./player { advice, finish_unaided, label, open_saved, rows }
import ./samples { letters, strip }
import ./saves

// The claims start from `screened`, and this is what ties that to the file.
test "the screened words are those in the file, in capitals" {
  expect screened.map(word => word.utf8_lossy()).join(" ")
    == screened_text.trim().replace("\n", " ")
  expect screened.has(letters("RAPE"))
  expect screened.all(word => word.all(letter => letter is 'A'..='Z'))
}

fn with_last_strip(text: Str, start: Size) -> Puzzle {
  plain = samples.oar_puzzle()
  strips = [plain.strips[0], plain.strips[1], strip(text, start)]
  Puzzle.checked(plain.rows, strips, 1) else panic("the sample's plan is valid")
}

test "a screened word is caught at either end of a strip, even in its spare letters" {
  word = each(screened).utf8_lossy()
  expect not passes(with_last_strip("GTY{word}", 0))
  expect not passes(with_last_strip("{word}GTY", word.size))
}

expect not passes(with_last_strip("FAGTY", 2))
expect passes(with_last_strip("GTYRAP", 0)) and passes(with_last_strip("GTYEPAR", 0))

test "a puzzle that a saved game has begun stays as it is, and can be finished" with test_tabs {
  tab = open_saved(saves.old_skirt_game())
  expect tab.is_visible("Robe 58") and rows(tab) == "MHP_A SYE_H PLE_U STN_P FDC_I"
  tab.click(label(:chest))
  tab.reload()
  tab.click(label(:skirt))
  expect rows(tab) == "MHP_A SYE_H PLE_U STN_P FDC_I"
  finish_unaided(tab)
  expect advice(tab) == "You wove SKILL" and rows(tab) == "MARSH SHAKY PUPIL SPELT FIELD"
}
