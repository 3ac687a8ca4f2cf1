import ./games { game_with, hinted_game, sewn, solve, solve_with }
import ./samples
import ./saves

fn first_panel_lettered(word: Str) -> Workshop {
  var game = read_saved(saves.tea_game) else panic("the sample can be read")
  game.play(:shift(2, Position { place: 2, slide: 1 }))
  for down, letter in word.bytes { game.play(:write(down, letter)) }
  game
}

test "a panel is sewn on by the move that finishes it, and only once" {
  var game = first_panel_lettered("TE")
  expect sewn(game).is_empty()
  game.play(:write(2, 'A'))
  expect sewn(game).map(panel => panel.motto.utf8_lossy()) == ["TEA"]
  expect sewn(game)[0].rows.map(row => row.utf8_lossy()) == ["ITS", "PEG", "NAP"]

  finished = copy game
  game.play(each(Move.write(2, 'A'), Move.unpick, Move.hint))
  expect game == finished
}

test "there's no going on from an unfinished panel" {
  var game = first_panel_lettered("TEX")
  game.start_next()
  expect game == first_panel_lettered("TEX")
}

test "unpicking clears the letters and leaves the strips" {
  var game = first_panel_lettered("TEX")
  game.play(:unpick)
  expect game == first_panel_lettered("")
}

test "going back keeps the count of hints, and sews on a panel that it finishes" {
  var game = first_panel_lettered("")
  game.play(:shift(2, Position { place: 2, slide: 0 }))
  for down, letter in "TEA".bytes { game.play(:write(down, letter)) }
  lettered = copy game.loom
  game.play(:unpick)
  game.play(:hint)
  game.play(:go_back(lettered))
  expect sewn(game).map(panel => (panel.motto.utf8_lossy(), panel.hints)) == [("TEA", 1)]
}

test "hints alone finish two robes, and are counted for each panel" {
  var game = Workshop()
  for panel in 0..14 {
    var asked = 0
    while not game.is_done() {
      game.play(:hint)
      asked += 1
      expect asked <= 10
    }

    expect sewn(game)[panel].hints == asked
      and sewn(game)[panel].rows == robe.puzzle_for(panel).rows
    game.start_next()
  }
}

test "a part's first puzzle and jumble don't depend on the order of play" {
  var game = game_with([6, 5, 4, 2, 1, 0, 9])
  panel = each(3, 7, 8, 13)
  game.choose(panel)
  expect game.panel == panel and game.loom == robe.loom_for(panel) and game.hints == 0
}

test "any number of panels can be set aside, and each comes back from a save as it was left" {
  var game = Workshop(), left = List<Work>()
  for panel in 0..7 {
    game.choose(panel)
    for _ in 0..panel { game.play(:hint) }
    game.play(:write(2, 'Q'))
    left.push(Work { loom: game.loom, hints: panel })
  }

  game = read_saved(json.encode(game)) else panic("it's refused")
  for panel, work in left {
    game.choose(panel)
    expect game.panel == panel and game.loom == work.loom and game.hints == work.hints
  }
}

test "choosing a sewn part, or one of a robe that isn't begun, changes nothing" {
  var game = game_with([0, 1])
  if each(true, false) { game.start_next() }
  before = copy game
  game.choose(each(0, 1, 7))
  expect game == before
}

test "going on tries the rest of the robe, then the newest robe, and then a new one" {
  cases: List<(List<Size>, Size)> = [
    ([3], 4),
    ([4, 3], 5),
    ([6], 0),
    ([0, 6, 5], 1),
    ([0, 1, 2, 4, 5, 6], 3),
    ([0, 1, 2, 4, 5, 6, 3], 7),
    ([0, 1, 2, 4, 5, 6, 7, 9, 3], 8),
    ([0, 1, 2, 4, 5, 6, 7, 8, 9, 10, 11, 12, 13], 14),
    ([0, 1, 2, 4, 5, 6, 7, 8, 9, 10, 11, 12, 14, 3], 15),
  ]

  (finished, next) = each(cases)
  var game = game_with(finished)
  game.start_next()
  expect game.panel == next and not game.is_done() and game.newest_robe() == next / 7
}

test "a new robe can be begun at six panels, and sets aside the one on the loom" {
  var game = game_with([0, 1, 2, 4, 5])
  game.begin_robe()
  expect not game.offers_robe() and game == game_with([0, 1, 2, 4, 5])

  game.choose(6)
  solve(edit game)
  game.choose(3)
  game.play(:hint)
  game.begin_robe()
  game.begin_robe()
  expect game.panel == 7 and game.newest_robe() == 1 and game.work_on(3)?.hints == 1
}

// This is the save of someone who wrote TEA before it was listed. Letters are saved in base64.
test "a panel that's set aside is sewn on if a newly listed word has finished it" {
  var game = first_panel_lettered("")
  game.play(:hint)
  game.play(:write(1, 'E'))
  game.play(:write(2, 'X'))
  game.choose(6)
  game = read_saved(json.encode(game).replace(`"VEVY"`, `"VEVB"`)) else panic("it's refused")
  expect sewn(game).map(panel => (panel.motto.utf8_lossy(), panel.hints)) == [("TEA", 1)]
  expect game.work_on(0) is none and game.panel == 6 and not game.is_done()
}

test "a reweaving replaces the sewn panel only if it takes fewer hints" {
  (had, takes) = (each(1..=3), each(0..=3))
  var game = hinted_game(0, had)
  before = sewn(game)
  game.reweave(0)
  expect game.hints == 0 and not game.is_done() and sewn(game) == before

  solve_with(edit game, takes)
  expect game.hints == takes and game.outcome == if takes < had { :replaced } else { :kept }
  if takes >= had {
    expect sewn(game) == before
  } else {
    expect sewn(game).map(panel => (panel.rows, panel.hints)) == [(game.loom.rows(), takes)]
  }

  expect game.offers_reweaving(0) == (takes > 0)
}

test "a starred part can't be rewoven, and a reweaving can't be swapped for another" {
  var game = hinted_game(0, each(0, 1))
  game.reweave(0)
  game.play(:hint)
  before = copy game
  game.reweave(0)
  expect game == before and game.weaving() == if sewn(game)[0].hints == 0 { 0 } else { 1 }

  game.choose(1)
  game.reweave(0)
  expect game.work_on(0) == before.work_on(0)
}

test "a reweaving's word isn't the sewn one, any of its last five, or another part's" {
  set_time_limit(120s)
  var game = Workshop(), planned = List<List<Text>>()
  for panel in 0..7 {
    game.choose(panel)
    planned.push([game.loom.puzzle.missing().utf8_lossy()])
    solve_with(edit game, 1)
  }

  // That's long enough for every part's words to come round again.
  for _ in 0..40 {
    for panel in 0..7 {
      game.reweave(panel)
      word = game.loom.puzzle.missing().utf8_lossy()
      expect word != planned[panel][0]
        and not planned[panel][max(planned[panel].size - 5, 0)..].has(word)
      expect every other, theirs in planned { other == panel or not theirs.has(word) }
      planned[panel].push(word)
      solve_with(edit game, 1)
    }
  }
}

// An earlier release dealt the mottoes differently, so another part may wear one of this one's.
test "a reweaving's word isn't one that an earlier release put on another part of the robe" {
  var game = hinted_game(0, 1)
  game.reweave(0)
  word = copy game.loom.puzzle.missing()
  rows = copy game.loom.puzzle.rows

  first = saves.panel_text(["ITS", "PEG", "NAP"].map(samples.letters), 1)
  panels = [first.replace(`"hints":0`, `"hints":1`), saves.panel_text(rows, game.loom.puzzle.gap)]
  loom = saves.loom_text(["DOG", "HAT", "FRY"].map(samples.letters), 1, "___")
  game = read_saved(saves.game_text(2, loom, panels)) else panic("it's refused")
  game.reweave(0)
  expect game.panel == 0 and game.loom.puzzle.missing() != word
}

test "a reweaving that a newly listed word has finished is judged, on the loom or set aside" {
  var game = hinted_game(0, 2)
  game.reweave(0)
  (word, takes) = (copy game.loom.puzzle.missing(), each(1, 2))
  for _ in 0..takes { game.play(:hint) }
  var lettered = copy game
  solve(edit lettered)
  if each(true, false) { game.choose(1) }

  unfinished = game.work_on(0) else panic("it's finished")
  text = json.encode(game).replace(json.encode(unfinished.loom), json.encode(lettered.loom))
  game = read_saved(text) else panic("it's refused")
  expect game.work_on(0) is none and sewn(game)[0].hints == takes
  expect sewn(game)[0].motto == if takes == 1 { word } else { samples.letters("ELM") }
}
