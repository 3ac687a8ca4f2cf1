// All that's needed to play is on the screen at once, whichever way a phone is held.
import test_tabs { BoundingBox, BrowserTab, css, wait }
import ./games { game_at, game_with, reweaving_game, solve_with }
import ./loom { Position }
import ./player { finish_by_hints, label, open_game, saved_game, type_letters }

with test_tabs

// A window's width and height.
type Screen = (Int, Int)

// Small, middling and large phones, and two with the browser's own bars taken off.
const phones: List<Screen> = [
  (568, 320), (667, 375), (844, 390), (956, 440), (667, 320), (844, 300),
  (360, 700), (375, 667), (390, 844), (440, 956),
]

const narrowest: Screen = (340, 700)

// What may have to be in view, and how many elements each is made of. The tools are four arrows,
// 26 letters, Unpick, Hint, Clear and Undo, and the way on takes their place.
table Item             | selector: Str                         | count: Int {
  title                | "h1"                                  | 1
  help                 | "header > [aria-label='How to play']" | 1
  advice               | ".advice > *"                         | 2
  loom                 | "#loom"                               | 1
  chest_letters        | "#loom .patch, #loom .vacancy"        | 33
  tally                | ".tally"                              | 1
  name_and_both_counts | ".tally > *"                          | 3
  tools                | ".tools button"                       | 34
  glimpse              | ".glimpse"                            | 1
  way_on               | ".tools button"                       | 1
}

const while_playing: List<Item> = [:title, :help, :advice, :loom, :tally, :tools]
const once_finished: List<Item> = [:title, :help, :advice, :loom, :tally, :way_on]

// Expects the items to be wholly on the screen, with none covering another, and the page not to
// scroll sideways, nor words to spill out of the tally or a button.
fn expect_in_view(tab: BrowserTab, screen: Screen, items: [Item]) {
  boxes = tab.bounding_boxes(css(items.map(item => item.selector).join(", ")))
  expect boxes.size == items.sum(item => item.count)
  for at, box in boxes {
    expect is_within(box, screen)
    expect not boxes[..at].any(other => other.overlaps(box))
  }

  expect not tab.overflows_horizontally(css("html, .tally, .helps button"))
}

fn expect_fits(tab: BrowserTab, screens: [Screen], items: [Item]) {
  for screen in screens {
    tab.resize(screen.0, screen.1)
    expect_in_view(tab, screen, items)
  }
}

fn is_within(box: BoundingBox, screen: Screen) -> Bool {
  0.0 <= box.x < box.x + box.width <= F64(screen.0)
    and 0.0 <= box.y < box.y + box.height <= F64(screen.1)
}

// One of this panel's supplied strips is slid fully up, and the others fully down.
fn open_stretched(panel: Size) -> BrowserTab {
  var game = game_at(panel)
  made = copy game.loom.puzzle
  raised = made.width() - if made.gap == made.width() - 1 { 2 } else { 1 }
  for strip in 0..made.width() {
    slide = if strip == raised { made.slack(strip) } else { 0 }
    game.play(:shift(strip, Position { ..game.loom.position(strip), slide }))
  }

  tab = open_game(game)
  tab.set_reduced_motion(true)
  tab
}

test "a phone that's held sideways shows a whole chest, the advice and every tool" {
  set_time_limit(120s)
  screen = each((844, 390), (667, 375))
  tab = open_stretched(6)
  expect_fits(tab, [screen], [:advice, :chest_letters, :tools])
  finish_by_hints(tab)
  expect_in_view(tab, screen, once_finished)
}

// Buttons are larger on a touch screen.
test "a chest and its tools fit a phone, a tablet or a desktop, with or without touch" {
  set_time_limit(120s)
  tab = open_game(game_at(6), has_touch_screen: each(true, false))
  screens = [(360, 700), (667, 375), (568, 320), (768, 1024), (700, 900), (900, 700), (1280, 720)]
  for screen in screens {
    expect_fits(tab, [screen], while_playing)
    expect is_within(tab.bounding_box(css(".tools")), screen)
    expect not tab.overflows_horizontally(css(".tools"))
  }
}

test "any panel can be played on any phone, from its first advice to its last" {
  set_time_limit(120s)
  tab = open_stretched(each(0..7))
  expect_fits(tab, phones, while_playing)
  type_letters(tab, "w")
  expect_fits(tab, phones, while_playing)
  while tab.count(css(".tacking")) == 0 { tab.click("Hint") }
  expect_fits(tab, phones, while_playing)
  type_letters(tab, "ww")
  expect_fits(tab, phones, while_playing)
  finish_by_hints(tab)
  expect_fits(tab, phones, once_finished)
}

test "even a chest isn't shrunk out of use to make it fit" {
  set_time_limit(120s)
  tab = open_stretched(6)
  for phone in phones {
    expect_fits(tab, [phone], while_playing)
    expect tab.bounding_boxes(css("#loom .ground")).all(cell => cell.height >= 24.0)
    expect tab.bounding_boxes(css(".tools button")).all(key => min(key.width, key.height) >= 24.0)
  }
}

test "on a phone, a finished panel shows the robe without any scrolling" {
  tab = open_game(game_at(1))
  tab.resize(narrowest.0, narrowest.1)
  finish_by_hints(tab)
  expect_in_view(tab, narrowest, once_finished + [:glimpse])
  expect tab.count(css(".glimpse .band")) == 7 and not tab.overflows_horizontally(css(".tools"))
}

test "whatever is chosen on the stand, the whole loom and its tools come into view" {
  set_time_limit(120s)
  screen = each((390, 844), (667, 375))
  tab = open_game(game_with([0, 1, 2, 3, 4, 5]))
  tab.set_reduced_motion(true)
  tab.resize(screen.0, screen.1)

  // The chest is already on the loom the second time.
  for choice in [label(:chest), label(:chest), "Start a new robe"] {
    tab.scroll_by(css(".advice"), 0.0, 2000.0)
    expect not is_within(tab.bounding_box(css("#loom")), screen)
    tab.click(choice)
    expect_in_view(tab, screen, while_playing)
    wait(1s)
  }
}

test "a double tap on the stand doesn't press a tool that the first tap brings under the finger" {
  set_time_limit(120s)
  tab = open_game(game_with([]))
  tab.resize(390, 844)
  (main, hint) = (tab.bounding_box(css("main")), tab.bounding_box("Hint"))
  tab.click("Chest")
  for hints in [0, 1] {
    tab.point_at(css("main"), hint.x - main.x + 20.0, hint.y - main.y + 20.0)
    tab.pointer_down()
    tab.pointer_up()
    expect saved_game(tab).hints == hints
    wait(1s)
  }
}

test "the way on to another robe's part fits any phone" {
  set_time_limit(120s)
  tab = open_game(game_with([0, 1, 2, 4, 5, 6, 7, 8, 3]))
  tab.set_reduced_motion(true)
  expect tab.is_visible("Weave robe 2’s right sleeve")
  expect_fits(tab, phones + [narrowest], once_finished)
  expect not tab.overflows_horizontally(css(".tools"))
}

test "what the tailor says of a reweaving fits any phone, and so does its label" {
  set_time_limit(120s)
  var game = reweaving_game(2, 2)
  solve_with(edit game, each(0..=2))
  tab = open_game(game)
  tab.set_reduced_motion(true)
  expect_fits(tab, phones + [narrowest], once_finished)
  expect not tab.overflows_horizontally(css(".stand li"))
}

// The right sleeve has the longest name, and the chest the largest loom.
test "a reweaving's loom, advice, name, both counts and tools are on a phone's screen together" {
  set_time_limit(120s)
  var game = reweaving_game(each(2, 6), 10)
  game.play(:write(0, 'Q'))
  tab = open_game(game, has_touch_screen: each(true, false))
  expect_fits(tab, phones, [:advice, :loom, :name_and_both_counts, :tools])
}
