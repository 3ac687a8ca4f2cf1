// The saved games that tests start from.
import json
import ./pieces { Piece }
import ./puzzle { Strip }
import ./samples { letters }
import ./words { Letters }

// Earlier releases wrote these four, so don't write them afresh.

// This is partway through the second panel.
pub const first_release_sleeve: Str = embed "first_release/panel_1.json"

// This is on robe 3's pocket, whose puzzle the generator now discards.
pub const first_release_pocket: Str = embed "first_release/panel_14.json"

// This is on robe 4's pocket, after one hint.
pub const third_release_pocket: Str = embed "third_release/panel_21.json"

// This has a finished chest on the loom.
pub const fourth_release_chest: Str = embed "fourth_release/panel_6.json"

// A new game, with a pocket that's written out so that it doesn't change with the word list. The
// left strip is pinned, and the solution is ITS, PEG and NAP across, with TEA down the middle.
//
//     I T _
//     P S _
//     N G _
//     J P
pub const tea_game: Text = `{"panel":0,"hints":0,"sewn":[],"loom":{"puzzle":{`
  + `"rows":["SVRT","UEVH","TkFQ"],"gap":1,"strips":[{"letters":"SVBOSg==","start":0},`
  + `{"letters":"VEVB","start":0},{"letters":"VFNHUA==","start":1}]},`
  + `"order":[0,2,1],"slides":[0,0,0],"lettering":"X19f","pinned":1,"stitched":0}}`

// A new game whose pocket has a second solution. The plan is SPA, SKI and OUR, with AIR down them.
pub const spa_game: Text = `{"panel":0,"hints":0,"sewn":[],"loom":{"puzzle":{`
  + `"rows":["U1BB","U0tJ","T1VS"],"gap":2,"strips":[{"letters":"QlNTTw==","start":1},`
  + `{"letters":"UEtVVQ==","start":0},{"letters":"QUlS","start":0}]},`
  + `"order":[0,2,1],"slides":[1,0,0],"lettering":"X19f","pinned":1,"stitched":0}}`

// A game on robe 58's skirt, as that was saved before strips were screened.
pub fn old_skirt_game() -> Text {
  var parts = List.filled(58 * 7, Piece.bare())
  parts[404] = Piece.carried_over(none, letters("SKILL"))
  `{"stet_version":2,"panel":404,"hints":0,"loom":`
    + `{"puzzle":{"rows":["TUFSU0g=","U0hBS1k=","UFVQSUw=","U1BFTFQ=","RklFTEQ="],`
    + `"strips":[{"letters":"V1NNU1BTRg==","start":2},{"letters":"T1VBSFVQSQ==","start":2},`
    + `{"letters":"UkFQRUVOQw==","start":0},{"letters":"U0tJTEw=","start":0},`
    + `{"letters":"T1lIWUxURA==","start":2}],"gap":3},`
    + `"order":[0,4,2,3,1],"slides":[2,2,2,0,2],"lettering":"X19fX18=","pinned":1,"stitched":0}`
    + ",\"pieces\":{json.encode(parts)}}"
}

// The rest write out saves as the first four releases did, without the types that check them.
fn column(rows: [Letters], place: Size) -> Letters { rows.map(row => row[place]) }

fn in_order(rows: [Letters]) -> Text { json.encode(List.filled_by(rows[0].size, place => place)) }

// A panel that was sewn on without a hint.
pub fn panel_text(rows: [Letters], place: Size) -> Text {
  "\{\"rows\":{json.encode(rows)},\"motto\":{json.encode(column(rows, place))},"
    + "\"motto_place\":{place},\"order\":{in_order(rows)},\"hints\":0}"
}

// A loom whose strips lie as planned, and have no spare letters.
pub fn loom_text(rows: [Letters], gap: Size, lettering: Letters) -> Text {
  strips = List.filled_by(rows[0].size, place => Strip { letters: column(rows, place), start: 0 })
  "\{\"puzzle\":\{\"rows\":{json.encode(rows)},\"strips\":{json.encode(strips)},\"gap\":{gap}},"
    + "\"order\":{in_order(rows)},\"slides\":{json.encode(strips.map(one => one.start))},"
    + "\"lettering\":{json.encode(lettering)},\"pinned\":0,\"stitched\":0}"
}

pub fn game_text(panel: Size, loom: Str, sewn: [Text]) -> Text {
  "\{\"panel\":{panel},\"hints\":0,\"loom\":{loom},\"sewn\":[{sewn.join(",")}]}"
}
