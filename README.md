# The Missing Woven Strip

A word puzzle in HTML and SVG. A tailor is joining handwoven strips into a robe, and each strip carries a column of letters. Every bundle comes one strip short.

1. **Drag the strips** sideways to reorder them, and up or down to slide them. The arrow keys and the buttons do the same.
2. **Follow the threads.** One runs along each row for as long as its letters could begin a word. If it gets across, its knot counts the letters that would fill the gap.
3. **Letter the missing strip,** so that every row is a word and the strip reads downward as a word too.

Each finished panel goes onto the robe, with its colors and the word that you wove. Seven panels make a robe, growing from three strips to five, and the next robe has other dyes. A hint mends one strip or one letter, and never moves strips that would do as they lie. A panel that takes none earns a star, and Undo is free. The parts can be woven in any order, and one that took hints can be rewoven for its star. Everyone gets the same first puzzle for each part, and the game is kept in the browser.

It's written in Stet, whose pages are experimental. It has only been tried in Chromium.

    stet run --watch                  # serves the page, and needs Node 22.15 or later
    stet prove --thorough
    stet test --thorough --scripts
    stet release                      # writes the site to site/dist

## The rules

**What a guess is.** The brief discards a missing strip that "could be guessed from a single row's answer". That means that any one row, of any solution that the player could reach, does any of these (`keeps_secret`, in puzzle.stet):

- It holds all of the missing word's letters, or all but one, in any order. A letter that the word has twice counts as two.
- Its gap takes only one letter, so that it could be filled in without the other rows.
- Its letter leaves fewer than ten listed words that the strip could be. This counts all listed words, and doesn't allow for a player who has learned the short list of mottoes that missing words come from.

**Strips are screened.** No supplied strip of a new puzzle or a reweaving has a word from screened.txt running down it, counting its spare letters. That's a short list of slurs and obscenities. A puzzle that a saved game has begun stays as it is.

**Unplanned solutions count.** A puzzle may have one, with the strips laid another way, so long as that passes the test for guessing too. Its words needn't be common words or mottoes. A hint in such a layout writes a letter and moves no strip. It can't stitch that letter, so the player can still change or clear it.

**Choosing.** Any unsewn part of any robe that has been begun can be chosen on the stand. It goes on the loom, which comes into view, and the stand turns to its robe. A part's first puzzle and jumble don't depend on the order of play. An unfinished panel that leaves the loom is set aside, and comes back just as it was left, with its hints. Any number may be set aside.

**Going on.** After a finished panel, the button goes to that robe's next unsewn part, round from chest to pocket. Failing that, it goes to the newest robe's first unsewn part, and failing that, it begins a new robe. Once the newest robe has six panels or more, the stand offers a new robe too, whichever robe it's turned to. A robe gets its collar with its seventh panel, whichever part that is.

**Reweaving.** A part that was sewn with hints can be rewoven, and a starred part can't.

- It gets a fresh puzzle of its size, slack and pins, with no hints counted. The planned word isn't the one that's sewn there, nor that of any of the part's last five puzzles on that robe, nor another part's on that robe.
- Of the words that are left, those that the part has had least come first, so a small puzzle doesn't soon come back.
- Its colors are shuffled afresh, since the old panel would otherwise show the order of its strips.
- The old panel stays on the robe meanwhile. A reweaving can be set aside, and only finishing it makes way for another.
- If it's finished with fewer hints than the sewn panel, it replaces that panel. Otherwise the old one stays, and the tailor says which happened. Nothing else changes a sewn panel.
- The stand counts each robe's stars, and a robe with seven gets a golden hem.

**By the loom** are the part's name and the hints that this puzzle has taken. During a reweaving the sewn panel's count is there too, and it stays if the old panel is kept.

**Undo** puts the loom back as it was before the last step, and then the one before, with no limit and no redo. It costs no star, and what it leaves is saved. It's a button among the tools, and Ctrl+Z or Cmd+Z.

- A step is a whole drag, a move or slide by an arrow, a letter written or unpicked, or a Clear, so long as it changed the loom.
- Undoing a strip's move chooses that strip. After undoing a letter, the next one goes in that row, and after undoing a Clear, in the first unlettered row, or else the last.
- During a drag it only cancels the drag, even if there's no step to undo. Otherwise, with nothing to undo, it's disabled. A finished panel can't be undone.
- A hint isn't a step. Undo goes back past it, but the hint stays counted, and what it pinned or stitched stays put. A step that this leaves with nothing to change is passed over. A letter that a hint wrote without stitching it goes back like the player's own.
- The steps belong to one tab. They're forgotten on a reload, when the panel leaves the loom, and when another tab changes the loom.

**A hint is counted only when the player asks for one.** A tool that's clicked or tapped doesn't take the focus, so Enter and Space don't press it again. Either presses a tool that was reached by Tab, and Enter goes on from a finished panel.

**The cursor** goes to the first unlettered row, or else the last, when a puzzle comes onto the loom, the page opens, or another tab changes the game. A tab that hasn't yet heard of such a change catches up before it writes or unpicks a letter. A click or a tap on a row of the missing strip puts the cursor there, and no drag moves it. A press that's cancelled, or that ever strays more than 12 pixels, is a drag.

**A click that's aimed at a tool reaches it,** whichever tooltip is showing.

**Tabs share one game,** and a move lands only on the puzzle that it was made on. If another tab has since put a different one on the loom, the move is dropped.

**Pockets stay fresh.** This is about first puzzles, and not reweavings. No pocket has the planned word of any of the 20 before it, and no two of the first 100 have the same three planned rows, in any order. Their words are the 34 of three letters in mottoes.txt, which are common and fit to be worn. A game from an earlier release keeps the pockets that it has, and the new ones that follow may repeat one of those.

**A withdrawn word is unlisted in all play.** It finishes no panel, and no thread, knot, hint or new puzzle counts it. It costs a saved game nothing: a sewn panel keeps its words and its star, and a panel that's on the loom or set aside keeps its puzzle and can be finished. If a panel with such a word is sewn on and still on the loom, the tailor calls it finished, though that row's knot is a cross. A save with a word that was never listed is refused, and left alone.

**On a phone that's held sideways,** the whole loom, the advice, the counts of hints and all the tools are on the screen together, and the robe is a scroll below. That layout is for any window that's wider than it's high, and at most 992 by 480.

**Limits.**

- A save that's edited by hand may hold another panel's puzzle, whose word may not fit its part of the robe.
- An old save keeps the puzzle that it was partway through, even one that would be discarded today.
- Words that aren't in screened.txt, and whatever the rows spell in passing, aren't screened.
- An earlier release didn't save a sewn panel's planned word. A reweaving avoids the word that was woven, and the one that's planned for that part today, which may both differ from it.
- A rewoven pocket may have the word, or even the rows, of another robe's pocket.
- The fourth release can't read today's saves. It says so, and leaves them alone.
- A tab that was asleep can't tell that another has played if the save has come back to exactly what it was, so it keeps its steps.
- The game is saved after every move, in the browser's local storage, and a browser that's killed may lose the last minute of that.
- On a touch screen, tapping Undo with a second finger doesn't cancel a drag. Undo takes the move back afterwards.
- After Clear, in a tab that hasn't yet heard that another puzzle is on the loom, the cursor is in the top row.
- If the keys choose another strip during a press that has shaken but not strayed, the press may be misjudged. Unless it still holds its strip, it's a click just when the strip that's now chosen is pinned.
- A very short window may need scrolling to reach all the tools.
- The arrow keys work the loom even when it's scrolled out of sight.

## How the rules are kept

### Proved

The proofs are about the game's rules. The page around them is only tested: turning drags and keys into moves, drawing, saving the game and reading it back, and keeping tabs in step. Apart from the last rule here, they don't rule out an action stopping with an error.

- **Letters never change order within a supplied strip.** No move changes a strip, each row further down reads its next letter, and no strip is lost or doubled.
- **A move does just what was asked.** A strip goes as near as it can to where it's sent, and the others keep their slides and their order. Writing changes one letter, and clearing changes only the player's own.
- **A panel is finished exactly when every full row and the new strip are listed words.** A full row is one that every strip reaches, and those are always the missing strip's rows. Any such solution counts, planned or not.
- **No row of a new puzzle gives its word away,** in any of the three ways under "What a guess is". That covers reweavings and unplanned solutions. Each puzzle is checked as it's made, and the check is proved to miss no solution. A puzzle from a save gets a weaker check, of just its planned solution and with withdrawn words counted as listed.
- **No new puzzle has a screened word running down a supplied strip,** at any height. That covers reweavings. Each puzzle is checked as it's made, and the check is proved to miss none. A puzzle from a save isn't checked.
- **Every puzzle has a solution.** What a hint has pinned or stitched is right and stays put, and a panel that's wholly fixed is finished.
- **A hint changes one strip or one letter, and never moves strips that would do as they lie.** If they would do but aren't laid as planned, it writes a letter of a word that would finish the panel. Otherwise it pins or stitches what it mends, and may do so to what was already right too. On an unfinished panel, it always changes something.
- **The move that finishes a panel sews it on,** unless that part already has one that took as few hints or fewer. It's sewn just as the player laid and lettered it, with its count of hints, and only with words that are listed at the time. The same goes for a saved panel that a newly listed word finishes, when the game is opened.
- **A panel is judged by this puzzle's hints and the sewn panel's,** which are the two counts that the page is given to show by the loom. Drawing them is only tested.
- **A star is only given for a puzzle on which no hint was taken.** A puzzle starts with just its part's pins, and every hint is counted. The count stays with it until it's finished, and never goes down.
- **Nothing in play throws away an unfinished panel, leaves a sewn part bare, or raises a sewn panel's hints.** Choosing, reweaving, going on and beginning a robe leave every panel exactly as it was, sewn or not.
- **Any unsewn part of a begun robe can be chosen,** and so can a reweaving that's set aside. A reweaving is offered just for a part that was sewn with hints and has none under way. Its planned word isn't sewn anywhere on that robe, and isn't that of any part's last five puzzles there.
- **Going on follows the order above,** and a new robe can be begun exactly when the newest has six panels or more.
- **A step and then Undo leave the whole game just as it was,** unless the step finished the panel. A move is a step exactly when it changes the loom and isn't a hint. Which step Undo goes back to after a hint, or after another Undo, is only tested.
- **Undo only changes the puzzle that's on the loom, and only if that lies just as this tab left it.** If it lies any other way, this tab's next move forgets the earlier steps. Undo leaves a finished panel alone.
- **Undo never changes the count of hints, or what's pinned or stitched.** Everything else on the loom goes back to how it lay before a step, even a letter that a hint wrote without stitching it. If that finishes the panel, it counts like any other finish.
- **The tailor's advice on an unfinished panel is true.** It sends the player back to the strips exactly when no word would finish the panel as they lie. A row or a strip that it calls unlisted is unlisted. What it says of a finished panel is only tested.
- **A thread runs exactly as far as its row could begin a listed word** of the row's length. Its knot counts the listed words that the row could become, is tied if the row is one, and is a cross if there are none.
- **Going on from a finished panel always starts another,** with no hang or error. This takes two things as given: that the first robe's seven puzzles can be made, since they're the ones to fall back on, and that the browser's stack has room for a call for each strip. That a reweaving can be started is only tested.

### Where the proofs stop

The claims speak of the word list as it's packed into the page, and looking words up in that is proved. The rest is about fixed data, so tests check all of it:

- The packed list has just the words in the files. Each is in capitals and is listed once, which is why a knot's count of words is also a count of letters. No withdrawn word is among them.
- The screened words are those in screened.txt, each in capitals.
- The first robe's seven puzzles can be made, and are the ones that were released.

`stet prove` also assumes that `Puzzle.slack`, `Loom.letters`, `Loom.row` and `after_step_and_undo` return where a claim calls them.

### Checked as the page runs

A saved game is checked against the claims of its types as it's read. If it breaks one, the page says so and leaves it alone, until the player chooses to start again. Those claims don't say that its puzzle is the one for its panel's number, since an older release's may differ. A move that names a strip or a row that isn't there is stopped.

### Only tested

- That the generator finds a puzzle of the right size for each panel, and that a robe's planned words all differ. The tests try the first 200 robes and others at random.
- That a part's first puzzle is the same in any order of play.
- That a reweaving is found, with its part's size and slack and colors of its own, and that its word isn't one that a part yet to be begun will have. If none were found, the page would report an error and leave the game as it was.
- That pockets stay fresh. The tests try every pocket of the first 200 robes, and later runs of 21 at random.
- That a part has its puzzle from the first robe again if the generator finds nothing. The pocket does so too, but no test makes its search fail.
- That a puzzle's rows are common words, that together they leave just one word for the strip, and that it doesn't start with its strips in place.
- That hints in an unplanned layout follow the word that's nearest to the player's, and so finish the panel.
- That the search for solutions refuses no fair puzzle, and that 5 of the first 280 panels have an unplanned solution. Both use a model that tries every layout.
- That Undo, pressed again or after a hint, goes back through the steps in order, and passes over just those that a hint has overruled. The tests try 1,000 steps. What the page does around it is only tested too: making a drag one step, choosing the strip or the row, and forgetting the steps when the panel leaves the loom or another tab is heard from.
- That games which earlier releases saved open with their robes, stars and loom, and can be carried on and rewoven, whichever of the withdrawn words they hold or their puzzle relied on.
- All that's drawn, including the words for each piece of advice, the counts of hints by the loom, the count of stars, the collar and the hem, that the loom and its tools fit on a phone either way up, and that no part of the robe covers another's word, and all that the page does with the pointer, the keys, storage and other tabs, such as dropping a move that was made on another puzzle, placing the cursor, keeping the focus off a clicked tool, and letting a click through a tooltip.

## The code

It's all in site/src, and each file's tests are beside it. corrections.tests and withdrawn.tests cover changes to the word list, choosing.tests and reweaving.tests cover what's done on the stand, undoing.tests covers Undo on the page, and screens.tests covers phones.

| Files | What they have |
|-|-|
| words, puzzle, loom, solutions, screening, pieces, workshop | The rules and their claims, from one word up to a whole game |
| generator, pockets, robe, weaves | Each panel's puzzle and colors, from its number |
| history | One tab's steps, and the rules and claims of Undo |
| reading | What the threads and the tailor have to say |
| session, commands | The page's state, and the keys |
| layout, cuts | The geometry of the loom and the robe |
| app, and those that end in _view | What's drawn |

**The words** are in site/src/words. There are about 8,000, of three to five letters. They were written out for this page and not taken from a dictionary. They've been read through once for slips, but the list isn't perfect: some real words are still missing, and a few that are listed are doubtful.

**To withdraw a word,** or to add one:

1. Move it from other.txt to withdrawn.txt, and never just delete it. A new word simply goes in other.txt, or in common.txt if puzzles may be made of it.
2. Don't withdraw a word that has ever been in common.txt, since someone's unfinished panel may have no solution without it. To keep such a word out of new puzzles, move it to other.txt, and take it out of mottoes.txt.
3. Run `stet accept`. It can't prove that old saves still pass, and names up to seven types to vouch for: Puzzle, Loom, Panel, Work, Piece, Workshop and WorkshopV1. Run it again with the `:same` that it gives for each, never with `:lost`, and commit what it writes in saved/.
4. Run the tests with `--scripts`. test/released_words.sh checks steps 1 and 2 against the lists of every release. Puzzles that nobody has begun may change, and a few tests name those.

An older release can't read a save that has used a newer word, and leaves it alone. The saves in site/src/first_release, third_release and fourth_release were written by those releases, so don't write them afresh.

**Stet's parts.** The page uses the starter's look, icons, dialog, tooltips and shortcuts, and extra/sortable's `dragging`. It leaves `Sortable` itself, which orders HTML rows along one axis, since a strip is SVG and moves along two in one drag. It leaves toasts because the tailor's advice and the notice of an unreadable save have to stay on show, and extra/undo because it doesn't show its steps. Without them, the page couldn't pass over those that a hint has overruled, or tell when that leaves nothing to undo.
