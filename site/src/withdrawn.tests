// Whichever words are withdrawn, play doesn't count them, and no save is lost over them.
import json
import ./games { sewn }
import ./puzzle
import ./samples { letters }
import ./saves { game_text, loom_text, panel_text }
import ./words { Letters }
import ./workshop

const withdrawn_text: Str = embed "words/withdrawn.txt"
const withdrawn = withdrawn_text.words().map(word => letters(word))

test "no question about the word list counts a withdrawn word" {
  word = each(withdrawn)
  expect not words.is_listed(word) and not words.listed(word.size).has(word)
  expect words.count_fits(word) == 0 and words.reach(word) < word.size
  for gap, letter in word { expect not words.fillings(word, gap).has(letter) }
}

fn starting_with(letter: u8, size: Size) -> Letters {
  words.listed(size).first_where(word => word[0] == letter) else panic("no word starts so")
}

test "a sewn panel is read as it was, with a withdrawn word across it or down it" {
  word = each(withdrawn)
  across = [word] + starting_with(word[0], 3)[1..].map(letter => starting_with(letter, word.size))
  down = word.map(letter => starting_with(letter, 3))
  rows = each(across, down)

  loom = loom_text(["DOG", "HAT", "FRY"].map(letters), 1, "___")
  game = workshop.read_saved(game_text(1, loom, [panel_text(rows, 0)])) else panic("it's refused")
  expect sewn(game).size == 1 and sewn(game)[0].rows == rows and sewn(game)[0].hints == 0
  expect sewn(game)[0].motto == rows.map(row => row[0])
}

// Rows that begin with this one, where none of the others gives the missing word away.
fn rows_under(top: Letters, gap: Size) -> List<Letters>? {
  choices = words.common(top.size)
  for missing in words.common(4) {
    if missing[0] != top[gap] or missing.count(letter => not top.has(letter)) < 2 { continue }
    rest = [1, 2, 3].filter_map(down => choices.first_where(row => {
      row[gap] == missing[down] and not puzzle.gives_away(row, down, gap, missing)
    }))

    if rest.size == 3 { return [top] + rest }
  }

  none
}

// Such a row may have passed the test for guessing only because of that word.
test "an unfinished panel is kept and can be finished, though a withdrawn word fitted its gap" {
  set_time_limit(120s)
  is_set_aside = each(false, true)
  var tried = 0
  for word in withdrawn {
    for gap in 0..word.size {
      for row in words.common(word.size) {
        if puzzle.without(row, gap) != puzzle.without(word, gap) { continue }
        rows = rows_under(row, gap) else continue
        lettering = [word[gap]] + letters("___")
        var game = workshop.read_saved(game_text(0, loom_text(rows, gap, lettering), []))
          else panic("{row.utf8_lossy()} is refused")
        if is_set_aside {
          game.choose(1)
          game = workshop.read_saved(json.encode(game)) else panic("it's refused once set aside")
          game.choose(0)
        }

        expect game.loom.puzzle.rows == rows and game.loom.lettering == lettering

        for _ in 0..4 { game.play(:hint) }
        expect sewn(game).map(panel => panel.rows) == [rows]
        tried += 1
      }
    }
  }

  expect tried > 0
}
