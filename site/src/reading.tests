import ./loom { Position }
import ./samples { letters, oar_puzzle }

fn laid(left_slide: Int, right_slide: Int, lettering: Str = "") -> Loom {
  var cloth = Loom(oar_puzzle())
  cloth.move(0, Position { place: 0, slide: left_slide })
  cloth.move(2, Position { place: 2, slide: right_slide })
  for down, letter in lettering.bytes { cloth.write(down, letter) }
  cloth
}

test "each row is judged by itself" {
  // DOG is a word, H_T could be HAT, HIT, HOT or HUT, and no word begins with FZ.
  found = read_rows(laid(1, 0, lettering: "O_Z"))
  expect found.map(row => row.verdict) == [:word, :open(4), :no_word]
  expect found.map(row => row.reach) == [3, 3, 1]
}

expect stage(laid(1, 0)) == :lettering and stage(laid(1, 0, lettering: "OA")) == :lettering
expect stage(laid(1, 0, lettering: "O_Z")) == :wrong_row(letters("FZY"))
expect stage(laid(1, 0, lettering: "IOL")) == :wrong_strip
expect stage(laid(1, 0, lettering: "OAR")) == :finished

// This isn't the planned way, but DRY, HOE and FEN would do, with ROE down them.
expect stage(laid(1, 2)) == :lettering

// P_T, D_Y and H_E can each be a word, but the nearest thing to one down them is ARE, and HEE
// isn't.
expect stage(laid(0, 1)) == :dead_end

test "a row that no letter can mend is blamed on the strips, and not on the lettering" {
  var cloth = laid(1, 0, lettering: each("", "OAR"))
  cloth.move(1, Position { place: 2, slide: 0 })
  expect stage(cloth) == :arranging
}
