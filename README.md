# The Missing Woven Strip

A word puzzle in HTML and SVG. A tailor is joining handwoven strips into a robe, and each strip carries a column of letters. Every bundle comes one strip short.

1. **Drag the strips** sideways to reorder them, and up or down to slide them. The arrow keys and the buttons do the same.
2. **Follow the threads.** One runs along each row for as long as its letters could begin a word. If it gets across, its knot counts the letters that would fill the gap.
3. **Letter the missing strip,** so that every row is a word and the strip reads downward as a word too.

Each finished panel goes onto the robe, with its colors and the word that you wove. Seven panels make a robe, growing from three strips to five, and the next robe has other dyes. A hint mends one strip or one letter. Everyone gets the same puzzles in the same order, and the game is kept in the browser.

It's written in Stet, whose pages are experimental. It has only been tried in Chromium.

    stet run --watch                  # serves the page, and needs Node 22.15 or later
    stet prove --thorough
    stet test --thorough --scripts
    stet release                      # writes the site to site/dist

## An open question

The brief discards a missing strip that "could be guessed from a single row's answer", and doesn't say what counts as a guess. Here a puzzle is discarded if any one row of its planned solution does any of these (`gives_away`, in puzzle.stet):

- It holds all of the missing word's letters, or all but one, in any order.
- Its gap takes only one letter, so that it could be filled in without the other rows.
- Its letter leaves fewer than ten listed words that the strip could be.

The player isn't told that missing words come from a short list of mottoes, so the last of those counts all listed words.

## The rules, and how they're kept

These are proved, for calls that return:

- **Letters never change order within a supplied strip.** No move changes a strip, each row further down reads its next letter, and no strip is lost or doubled.
- **A panel is finished exactly when every full row and the new strip are listed words.** A full row is one that every strip reaches, and a strip can't slide so far that it leaves one of the missing strip's rows. Any such solution counts, planned or not.
- **No puzzle fails the test for guessing above.** The generator only proposes puzzles, and each is checked as it's made. Apart from that test's wording, it's proved that no planned row holds all of the missing word's letters.
- **Every puzzle has a solution.** What a hint has fixed is right and stays put, each hint fixes more, and a panel that's wholly fixed is finished.
- **The move that finishes a panel sews it on,** with the player's order and word. None is skipped, sewn on twice or changed afterward.

These are only tested:

- Looking words up, and that the three conditions for guessing are coded as they're described. The proofs rely on both.
- That the generator finds a puzzle at all, which the tests try for the first twelve robes. Also that its rows are common words, that together they leave just one word for the strip, and that a robe's planned words all differ.
- The threads, the knots and the tailor's advice.
- All that's drawn, and all that the page does with the pointer, the keys, storage and other tabs.

A few puzzles, mostly the smallest, can also be solved with the strips laid another way. The test for guessing doesn't look at those solutions.

## The code

It's all in site/src, and each file's tests are beside it.

| Files | What they have |
|-|-|
| words, puzzle, loom, workshop | The rules and their claims, from one word up to a whole game |
| generator, robe, weaves | Each panel's puzzle and colors, from its number |
| reading | What the threads and the tailor have to say |
| session, commands | The page's state, and the keys |
| layout, cuts | The geometry of the loom and the robe |
| app, and those that end in _view | What's drawn |

**The words** are in site/src/words. There are about 8,000, of three to five letters. They were written out for this page and not taken from a dictionary, so some real words are missing. A saved game is checked against them as it's read, so after any change `stet check` asks for a `stet accept`. Adding a word is safe for saved games, and removing one would discard those that used it. Either may change which puzzles are generated, and the page's tests name some of those.

**Stet's parts.** The page uses the starter's look, icons, dialog, tooltips and shortcuts, and extra/sortable's `dragging`. It leaves `Sortable` itself, which orders HTML rows along one axis, since a strip is SVG and moves along two in one drag. It leaves toasts because the tailor's advice has to stay on show, and extra/undo because any move but a hint can simply be made the other way, until the panel is finished.
