import ./samples { letters, oar_puzzle, strip }

expect oar_puzzle().width() == 3 and oar_puzzle().height() == 3

// C_AT could be CHAT too, and a second letter of O says little about HOME.
expect not gives_away("COAT", 1, 1, "HOME")

// The row is the word, an anagram of it, or one letter away from it.
expect gives_away("HOME", 0, 0, "HOME")
expect gives_away("LAMP", 1, 1, "PALM")
expect gives_away("HOLE", 0, 0, "HOME")
expect not gives_away("HOLD", 0, 0, "HOME")

// ROOF lacks only the T of ROOT, and SEAM lacks both of the Os in MOOS.
expect nearly_spells("ROOF", "ROOT") and not nearly_spells("SEAM", "MOOS")

// Nothing but an H fits EC_O.
expect gives_away("ECHO", 0, 2, "HAND") and forces_letter("ECHO", 2)

// Few words of four letters have J second, though A_AR could be AFAR.
expect leaves_few_words('J', 1, 4) and not leaves_few_words('A', 1, 4)
expect gives_away("JUMP", 1, 0, "AJAR")

fn is_accepted(rows: [Str], strips: [Strip], gap: Size) -> Bool {
  Puzzle.checked(rows.map(letters), strips, gap) is not none
}

test "a puzzle that can't be solved is discarded" {
  (left, missing, right) = (strip("DHF", 0), strip("OAR", 0), strip("GTY", 0))
  rows = ["DOG", "HAT", "FRY"]
  expect is_accepted(rows, [left, missing, right], 1)
  expect not is_accepted(rows, [right, missing, left], 1)
  expect not is_accepted(rows, [strip("DHF", 1), missing, right], 1)
  expect not is_accepted(rows, [left, missing], 1)
  expect not is_accepted(rows, [left, missing, right], 3)
  expect not is_accepted(["DOG", "HAT", "FRZ"], [left, missing, strip("GTZ", 0)], 1)
  expect not is_accepted(["DOG", "HIT", "FRY"], [left, strip("OIR", 0), right], 1)
  expect not is_accepted([], [strip("", 0)], 0)
}

test "a puzzle is discarded if just one of its rows gives the strip away" {
  strips = [strip("DCF", 0), strip("OAR", 0), strip("GRY", 0)]
  expect not is_accepted(["DOG", "CAR", "FRY"], strips, 1)
}
