// Puzzles to test with, and short ways to write letters and read rows.
import ./loom { Loom }
import ./puzzle { Puzzle, Strip }
import ./words { Letters }

pub fn letters(text: Str) -> Letters { text.bytes }

pub fn strip(text: Str, start: Size) -> Strip { Strip { letters: letters(text), start } }

// The full rows, with a _ for each letter that's yet to be woven.
pub fn rows_of(cloth: Loom) -> Text { cloth.rows().map(row => row.utf8_lossy()).join(" ") }

// The missing strip is in the middle, and reads OAR.
//
//     P
//     D O G
//     H A T
//     F R Y
//         E
//         N
pub fn oar_puzzle() -> Puzzle {
  strips = [strip("PDHF", 1), strip("OAR", 0), strip("GTYEN", 0)]
  Puzzle.checked(["DOG", "HAT", "FRY"].map(letters), strips, 1)
    else panic("the sample's plan is valid")
}
