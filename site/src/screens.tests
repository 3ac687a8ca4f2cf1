// All that's needed to play is on the screen at once, whichever way a phone is held.
import test_tabs { BoundingBox, BrowserTab, css, wait }
import ./games { game_at, game_with, reweaving_game, solve_with }
import ./loom { Position }
import ./player { finish_by_hints, label, open_game, saved_game, type_letters }

with test_tabs

// One of this panel's supplied strips is slid fully up, and the others fully down.
fn open_stretched(panel: Size) -> BrowserTab {
  var game = game_at(panel)
  made = copy game.loom.puzzle
  raised = made.width() - if made.gap == made.width() - 1 { 2 } else { 1 }
  for strip in 0..made.width() {
    slide = if strip == raised { made.slack(strip) } else { 0 }
    game.play(:shift(strip, Position { ..game.loom.position(strip), slide }))
  }

  tab = open_game(game)
  tab.set_reduced_motion(true)
  tab
}

fn is_within(box: BoundingBox, width: Int, height: Int) -> Bool {
  0.0 <= box.x < box.x + box.width <= F64(width)
    and 0.0 <= box.y < box.y + box.height <= F64(height)
}

// Expects these to be on the screen with none covering another, and returns how many there are.
fn expect_in_plain_view(tab: BrowserTab, selector: Str, width: Int, height: Int) -> Int {
  boxes = tab.bounding_boxes(css(selector))
  for at, box in boxes {
    expect is_within(box, width, height)
    expect not boxes[..at].any(other => other.overlaps(box))
  }

  boxes.size
}

test "a phone that's held sideways shows a whole chest, the advice and every tool" {
  set_time_limit(120s)
  (width, height) = each((844, 390), (667, 375))
  tab = open_stretched(6)
  tab.resize(width, height)

  // That's 33 letters, two lines of advice, four arrows, 27 keys, Hint, Clear and Undo.
  all = "#loom .patch, #loom .vacancy, .advice > *, .tools button"
  expect expect_in_plain_view(tab, all, width, height) == 33 + 2 + 4 + 27 + 3

  finish_by_hints(tab)
  expect expect_in_plain_view(tab, "h1, #loom, .advice > *, .onward button", width, height) == 5
}

// Buttons are larger on a touch screen.
test "a chest, the advice and every tool fit a phone either way up, with or without touch" {
  set_time_limit(120s)
  tab = open_game(game_at(6), has_touch_screen: each(true, false))
  for (width, height) in [(360, 700), (667, 375), (568, 320), (768, 1024)] {
    tab.resize(width, height)
    all = "#loom, .advice > *, .tools button"
    expect expect_in_plain_view(tab, all, width, height) == 3 + 34
    expect is_within(tab.bounding_box("Undo"), width, height)
    expect not tab.overflows_horizontally("Undo") and not tab.overflows_horizontally(css("html"))
  }
}

// Small, middling and large phones, and two with the browser's own bars taken off.
const phones: List<(Int, Int)> = [
  (568, 320), (667, 375), (844, 390), (956, 440), (667, 320), (844, 300),
  (360, 700), (375, 667), (390, 844), (440, 956),
]

fn expect_playable_on_phones(tab: BrowserTab, buttons: Int) {
  for (width, height) in phones {
    tab.resize(width, height)
    all = "h1, header > [aria-label='How to play'], #loom, .advice > *, .tally, .tools button"
    expect expect_in_plain_view(tab, all, width, height) == 6 + buttons
  }
}

test "any panel can be played on any phone, from its first advice to its last" {
  set_time_limit(120s)
  tab = open_stretched(each(0..7))
  expect_playable_on_phones(tab, 34)
  type_letters(tab, "w")
  expect_playable_on_phones(tab, 34)
  while tab.count(css(".tacking")) == 0 { tab.click("Hint") }
  expect_playable_on_phones(tab, 34)
  type_letters(tab, "ww")
  expect_playable_on_phones(tab, 34)
  finish_by_hints(tab)
  expect_playable_on_phones(tab, 1)
}

test "even a chest isn't shrunk out of use to make it fit, and the page never scrolls sideways" {
  set_time_limit(120s)
  tab = open_stretched(6)
  for (width, height) in phones {
    tab.resize(width, height)
    expect tab.bounding_boxes(css("#loom .ground")).all(cell => cell.height >= 24.0)
    expect tab.bounding_boxes(css(".tools button")).all(key => min(key.width, key.height) >= 24.0)
    expect not tab.overflows_horizontally(css("html"))
  }
}

test "whatever is chosen on the stand, the whole loom and its tools come into view" {
  set_time_limit(120s)
  (width, height) = each((390, 844), (667, 375))
  tab = open_game(game_with([0, 1, 2, 3, 4, 5]))
  tab.set_reduced_motion(true)
  tab.resize(width, height)

  // The chest is already on the loom the second time.
  for choice in [label(:chest), label(:chest), "Start a new robe"] {
    tab.scroll_by(css(".advice"), 0.0, 2000.0)
    expect not is_within(tab.bounding_box(css("#loom")), width, height)
    tab.click(choice)
    all = "h1, #loom, .advice > *, .tools button"
    expect expect_in_plain_view(tab, all, width, height) == 4 + 34
    wait(1s)
  }
}

test "a double tap on the stand doesn't press a tool that the first tap brings under the finger" {
  set_time_limit(120s)
  tab = open_game(game_with([]))
  tab.resize(390, 844)
  (main, hint) = (tab.bounding_box(css("main")), tab.bounding_box("Hint"))
  tab.click("Chest")
  for hints in [0, 1] {
    tab.point_at(css("main"), hint.x - main.x + 20.0, hint.y - main.y + 20.0)
    tab.pointer_down()
    tab.pointer_up()
    expect saved_game(tab).hints == hints
    wait(1s)
  }
}

test "the way on to another robe's part fits any phone" {
  set_time_limit(120s)
  tab = open_game(game_with([0, 1, 2, 4, 5, 6, 7, 8, 3]))
  tab.set_reduced_motion(true)
  expect tab.is_visible("Weave robe 2’s right sleeve")
  expect_playable_on_phones(tab, 1)
  tab.resize(340, 700)
  expect not tab.overflows_horizontally(css(".tools"))
}

test "so does what the tailor says of a reweaving, and its label" {
  set_time_limit(120s)
  var game = reweaving_game(2, 2)
  solve_with(edit game, each(0..=2))
  tab = open_game(game)
  tab.set_reduced_motion(true)
  expect_playable_on_phones(tab, 1)
  tab.resize(340, 700)
  expect not tab.overflows_horizontally(css(".stand li"))
}

// The right sleeve has the longest name, and the chest the largest loom.
test "a reweaving's loom, advice, name, both counts and tools are on a phone's screen together" {
  set_time_limit(120s)
  var game = reweaving_game(each(2, 6), 10)
  game.play(:write(0, 'Q'))
  tab = open_game(game, has_touch_screen: each(true, false))
  for (width, height) in phones {
    tab.resize(width, height)
    all = "#loom, .advice > *, .tally > *, .tools button"
    expect expect_in_plain_view(tab, all, width, height) == 3 + 3 + 34
    expect not tab.overflows_horizontally(css(".tally"))
  }
}
