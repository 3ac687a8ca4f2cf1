import ./puzzle { Puzzle, Strip }
import ./words { Letters }

pub fn letters(text: Str) -> Letters { text.bytes }

pub fn strip(text: Str, start: Size) -> Strip { Strip { letters: letters(text), start } }

// The missing strip is in the middle, and reads OAR.
//
//     P
//     D O G
//     H A T
//     F R Y
//         E
//         N
pub fn oar_puzzle() -> Puzzle {
  strips = [strip("PDHF", 1), strip("OAR", 0), strip("GTYEN", 0)]
  Puzzle.checked(["DOG", "HAT", "FRY"].map(letters), strips, 1) else panic("the sample is unfair")
}
