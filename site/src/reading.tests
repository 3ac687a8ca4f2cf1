import ./loom { Position }
import ./samples { letters, oar_puzzle }

fn laid(left_slide: Int, right_slide: Int, lettering: Str = "") -> Loom {
  var cloth = Loom(oar_puzzle())
  cloth.move(0, Position { place: 0, slide: left_slide })
  cloth.move(2, Position { place: 2, slide: right_slide })
  for down, letter in lettering.bytes { cloth.write(down, letter) }
  cloth
}

test "each row is judged by itself" {
  // DOG is a word, H_T could be HAT, HIT, HOT or HUT, and no word begins with FZ.
  found = read_rows(laid(1, 0, lettering: "O_Z"))
  expect found.map(row => row.verdict) == [:word, :open(4), :no_word]
  expect found.map(row => row.reach) == [3, 3, 1]
}

expect stage(laid(1, 0)) == :lettering and stage(laid(1, 0, lettering: "OA")) == :lettering
expect stage(laid(1, 0, lettering: "O_Z")) == :wrong_row(letters("FZY"))
expect stage(laid(1, 0, lettering: "IOL")) == :wrong_strip
expect stage(laid(1, 0, lettering: "OAR")) == :finished

// The top row is wrong too, and it's the one that's named.
expect stage(laid(1, 0, lettering: "Z_Z")) == :wrong_row(letters("DZG"))

// This isn't the planned way, but DRY, HOE and FEN would do, with ROE down them.
expect stage(laid(1, 2)) == :lettering

// P_T, D_Y and H_E can each be a word, but the nearest thing to one down them is ARE, and HEE
// isn't.
expect stage(laid(0, 1)) == :dead_end

test "a row that no letter can mend is blamed on the strips, and not on the lettering" {
  var cloth = laid(1, 0, lettering: each("", "OAR"))
  cloth.move(1, Position { place: 2, slide: 0 })
  expect stage(cloth) == :arranging
}

// The claims count listed words. This tries what a player would, which is each letter in turn.
test "a knot counts the letters that would tie it, however the strips lie" (
  moves: List<(u8, u8, u8)>,
) {
  var cloth = Loom(oar_puzzle())
  for (strip, place, slide) in moves {
    cloth.move(strip % 3, Position { place: place % 3, slide: slide % 3 })
  }

  for down, found in read_rows(cloth) {
    var fits = 0
    for letter in "ABCDEFGHIJKLMNOPQRSTUVWXYZ".bytes {
      cloth.write(down, letter)
      if words.is_listed(cloth.row(down)) { fits += 1 }
    }

    expect found.verdict == if fits == 0 { Verdict.no_word } else { :open(fits) }
  }
}
