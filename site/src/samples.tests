import json
import ./puzzle { Puzzle, Strip }
import ./words { Letters }

pub fn letters(text: Str) -> Letters { text.bytes }

pub fn strip(text: Str, start: Size) -> Strip { Strip { letters: letters(text), start } }

// The missing strip is in the middle, and reads OAR.
//
//     P
//     D O G
//     H A T
//     F R Y
//         E
//         N
pub fn oar_puzzle() -> Puzzle {
  strips = [strip("PDHF", 1), strip("OAR", 0), strip("GTYEN", 0)]
  Puzzle.checked(["DOG", "HAT", "FRY"].map(letters), strips, 1) else panic("the sample is unfair")
}

// A new game, with a pocket that's written out so that it doesn't change with the word list. The
// left strip is pinned, and the solution is ITS, PEG and NAP across, with TEA down the middle.
//
//     I T _
//     P S _
//     N G _
//     J P
pub const tea_game: Text = `{"panel":0,"hints":0,"sewn":[],"loom":{"puzzle":{`
  + `"rows":["SVRT","UEVH","TkFQ"],"gap":1,"strips":[{"letters":"SVBOSg==","start":0},`
  + `{"letters":"VEVB","start":0},{"letters":"VFNHUA==","start":1}]},`
  + `"order":[0,2,1],"slides":[0,0,0],"lettering":"X19f","pinned":1,"stitched":0}}`

// The rest write out saves as the first four releases did, without the types that check them.
fn column(rows: [Letters], place: Size) -> Letters { rows.map(row => row[place]) }

fn in_order(rows: [Letters]) -> Text { json.encode(List.filled_by(rows[0].size, place => place)) }

// A panel that was sewn on without a hint.
pub fn panel_text(rows: [Letters], place: Size) -> Text {
  "\{\"rows\":{json.encode(rows)},\"motto\":{json.encode(column(rows, place))},"
    + "\"motto_place\":{place},\"order\":{in_order(rows)},\"hints\":0}"
}

// A loom whose strips lie as planned, and have no spare letters.
pub fn loom_text(rows: [Letters], gap: Size, lettering: Letters) -> Text {
  strips = List.filled_by(rows[0].size, place => Strip { letters: column(rows, place), start: 0 })
  "\{\"puzzle\":\{\"rows\":{json.encode(rows)},\"strips\":{json.encode(strips)},\"gap\":{gap}},"
    + "\"order\":{in_order(rows)},\"slides\":{json.encode(strips.map(one => one.start))},"
    + "\"lettering\":{json.encode(lettering)},\"pinned\":0,\"stitched\":0}"
}

pub fn game_text(panel: Size, loom: Str, sewn: [Text]) -> Text {
  "\{\"panel\":{panel},\"hints\":0,\"loom\":{loom},\"sewn\":[{sewn.join(",")}]}"
}
