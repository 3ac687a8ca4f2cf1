# The Missing Woven Strip

This is a word puzzle for one player, on a web page made of HTML and SVG. A tailor is joining handwoven strips into a robe, and each strip carries a column of letters. Every bundle comes one strip short. You lay the strips so that words run across them, and then letter the missing one so that it reads as a word too. Each finished panel goes onto the robe, with its colors and the word that you wove.

## Start it and play

The page is written in Stet, whose pages are experimental, and it has only been tried in Chromium. With Node 22.15 or later, run this and open the address that it prints.

    stet run --watch

1. **Drag the strips** sideways to reorder them, and up or down to slide them. Or choose a strip with Left and Right, move it with Shift+Left and Shift+Right, and slide it with Up and Down. The arrow buttons move it too.
2. **Follow the threads.** One runs along each row for as long as its letters could begin a word. If it gets across, its knot counts the letters that would fill the gap.
3. **Letter the missing strip** by typing or tapping, so that every row is a word and the strip reads downward as a word too. Backspace unpicks a letter, and Clear unpicks all of yours.

A new game starts with the robe's pocket, and these keys finish it. Each _ is a letter of the missing strip.

    Start    Right, Shift+Left    Up     E, L, M
    A_E      AE_                  AR_    ARE
    I_R      IR_                  IL_    ILL
    G_L      GL_                  GU_    GUM

The tailor says "You wove ELM", and Enter goes on to the left sleeve.

## The rules

### Some words

- A robe has seven **parts**, which grow from a pocket of three strips to a chest of five. Each wears one **panel**, and the next robe has other dyes. The panel that you're working on is on the **loom**, and the robe is on the **stand**.
- A **pinned** strip has been fixed in its right place by the tailor, and can't be moved. Most parts start with one.
- A **stitched** letter has been fixed on the missing strip by the tailor, and can't be changed.
- A **listed** word is one in the built-in word list.
- A **motto** is one of a short list of words that are fit to be worn. Each puzzle is made around one, which is its **planned** word.

### Puzzles

Letters never change order within a supplied strip. A panel is finished when every full row and the missing strip are listed words, and a full row is one that every strip reaches. Any such solution counts, even with the strips laid in a way that wasn't planned, and its words needn't be common words or mottoes.

A new puzzle, whether it's a part's first or a later one, has to be fair and clean. It's **fair** if no row of any solution that the player could reach gives the missing word away, in any of these three ways:

- The row holds all of the word's letters, or all but one, in any order. A letter that the word has twice counts as two.
- Its gap takes only one letter, so that it could be filled in without the other rows.
- Its letter leaves fewer than ten listed words that the strip could be.

It's **clean** if no supplied strip has a word from screened.txt running down it, counting its spare letters. That file is a short list of slurs and obscenities.

Everyone gets the same first puzzle and jumble for each part, in any order of play. Among first puzzles, no pocket has the planned word of any of the 20 before it, and no two of the first 100 have the same three planned rows, in any order. Their words are the 34 mottoes of three letters.

### Hints and stars

A hint mends one strip or one letter, and pins or stitches it. It never moves strips that would do as they lie. If those aren't laid as planned, it writes a letter without stitching it, so the player can still change or clear that.

A panel that takes no hint earns a star. The stand counts each robe's stars, and a robe with seven gets a golden hem. The part's name and this puzzle's count of hints are shown by the loom.

### Choosing a part and going on

Any unsewn part of any robe that has been begun can be chosen on the stand. It goes on the loom, which comes into view, and the stand turns to its robe. An unfinished panel that leaves the loom is set aside, and comes back just as it was left, with its hints. Any number may be set aside.

After a finished panel, the button or Enter goes to that robe's next unsewn part, round from chest to pocket. Failing that, it goes to the newest robe's first unsewn part, and failing that, it begins a new robe. Once the newest robe has six panels or more, the stand offers a new robe too, whichever robe it's turned to. A robe gets its collar with its seventh panel, whichever part that is.

### Reweaving

A part that was sewn with hints can be rewoven from its label on the stand, and a starred part can't.

- It gets a fresh puzzle with no hints counted, and with the part's usual size, spare letters and pins. Its colors are shuffled afresh, since the old panel would otherwise show the order of its strips.
- The planned word isn't the one that's sewn there, nor that of any of the part's last five puzzles on that robe, nor another part's on that robe. Of the words that are left, those that the part has had least come first.
- The old panel stays on the robe meanwhile, and its count of hints is by the loom too. A reweaving can be set aside, and only finishing it makes way for another.
- If it's finished with fewer hints, it replaces the old panel. Otherwise the old one stays, and so does its count by the loom. The tailor says which happened, and nothing else changes a sewn panel.

### Undo

The Undo button, Ctrl+Z and Cmd+Z put the loom back as it was before the last step, and then the one before, with no limit and no redo. That costs no star, and what it leaves is saved.

- A step is a whole drag, a move or slide by an arrow, a letter written or unpicked, or a Clear, so long as it changed the loom. Undoing a strip's move chooses that strip.
- During a drag, Undo only cancels the drag, even if there's no step to undo. Otherwise, with nothing to undo, it's disabled. A finished panel can't be undone.
- A hint isn't a step. Undo goes back past it, but the hint stays counted, and what it pinned or stitched stays put. A step that this leaves with nothing to change is passed over. A hint's unstitched letter goes back like the player's own.
- The steps belong to one tab. They're forgotten on a reload, when the panel leaves the loom, and when another tab changes the loom.

### The cursor and the controls

The cursor marks the row that the next letter goes in, and keeps off stitched rows. It goes to the first unlettered row, or else the last, when a puzzle comes onto the loom, the page opens, another tab changes the game, or a Clear is undone. After a letter is undone, it goes to that row.

A click or a tap on a row of the missing strip puts the cursor there, and no drag moves it. A press that's cancelled, or that ever strays more than 12 pixels, is a drag.

A click that's aimed at a tool reaches it, whichever tooltip is showing. A tool that's clicked or tapped doesn't take the focus, so Enter and Space can't take a hint that wasn't asked for. Either key presses a tool that was reached by Tab.

On a phone that's held sideways, the whole loom, the advice, the counts of hints and all the tools are on the screen together, and the robe is a scroll below. That layout is for any window that's wider than it's high, and at most 992 by 480.

### Saves and tabs

The game is saved in the browser's local storage after every move, and tabs share it. A move lands only on the puzzle that it was made on, so it's dropped if another tab has since put a different one on the loom. A tab that hasn't yet heard of another's change catches up before it writes or unpicks a letter.

A save is checked against the claims of its types as it's read. If it breaks one, as it does with a word that was never listed, the page says so and leaves it alone until the player chooses to start again.

A word that has been withdrawn from the list finishes no panel, and no thread, knot, hint or new puzzle counts it. It costs a saved game nothing: a sewn panel keeps its words and its star, and an unfinished one keeps its puzzle and can be finished. If a panel with such a word is sewn on and still on the loom, the tailor calls it finished, though that row's knot is a cross.

## Limits

**Puzzles**

- The ten words that a row has to leave may be any listed ones, which doesn't allow for a player who has learned the mottoes.
- Words that aren't in screened.txt, and whatever the rows spell in passing, aren't screened.
- A rewoven pocket may have the word, or even the rows, of another robe's pocket.
- The list has about 8,000 words of three to five letters, which were written out for this page and read through once. Some real words are missing, and a few are doubtful.

**Saves and tabs**

- A saved game keeps any puzzle that it has begun, even one that would be discarded today. Its later pockets may repeat one that an earlier release gave it.
- A save that's edited by hand may hold another panel's puzzle, whose word may not fit its part of the robe.
- An earlier release didn't save a sewn panel's planned word. A reweaving avoids the word that was woven, and the one that's planned for that part today, which may both differ from it.
- An older release can't read a save that has used a newer word, and the fourth can't read any of today's. It leaves them alone, and the fourth says so.
- A browser that's killed may lose the last minute of play.
- A tab that was asleep can't tell that another has played if the save has come back to exactly what it was, so it keeps its steps.

**Controls**

- After Clear, in a tab that hasn't yet heard that another puzzle is on the loom, the cursor is in the top row.
- If the keys choose another strip during a press that has shaken but not strayed, the press may be misjudged. Unless it still holds its strip, it's a click just when the strip that's now chosen is pinned.
- On a touch screen, tapping Undo with a second finger doesn't cancel a drag. Undo takes the move back afterwards.
- A very short window may need scrolling to reach all the tools, and the arrow keys work the loom even when it's scrolled out of sight.

## What's proved

The proofs are about the game's rules, and the page around them is only tested. Except for going on, they don't rule out an action stopping with an error, as a move does if it names a strip or a row that isn't there.

- **Every puzzle has a solution, and every new one is fair and clean.** Each is checked as it's made, and the checks are proved to miss nothing. A puzzle from a save isn't screened, and only its planned solution is tested for guessing, with withdrawn words counted as listed.
- **A move does just what was asked,** and changes nothing else on the loom. Letters never change order within a supplied strip, and no strip is lost or doubled.
- **A panel is finished exactly when every full row and the missing strip are listed words.**
- **Threads, knots and the advice on an unfinished panel are true.** The tailor sends the player back to the strips exactly when no word would finish the panel as they lie.
- **A hint changes one strip or one letter, as the rules above say.** It may also pin or stitch what was already right. What it fixes is right and stays put, and a panel that's wholly fixed is finished.
- **A star is only given for a puzzle on which no hint was taken.** A puzzle starts with just its part's pins, and every hint is counted for good.
- **A finished panel is sewn on just as it lies,** with its hints and only with words that are listed at the time, unless that part has one that took no more hints. Those are the two counts that the page is given to show. A saved panel that a newly listed word finishes is judged in the same way, when the game is opened.
- **Nothing in play throws away an unfinished panel, leaves a sewn part bare, or raises a sewn panel's hints.** Choosing, reweaving, going on and beginning a robe leave every panel exactly as it was.
- **Parts can be chosen, and reweavings and new robes are offered, just when the rules above say.** A reweaving's planned word isn't sewn anywhere on its robe, and isn't that of any part's last five puzzles there.
- **Going on follows the order above, and always starts a panel,** with no hang or error. This takes as given that the first robe's puzzles can be made, and that the browser's stack has room for a call for each strip.
- **A step and then Undo leave the whole game just as it was,** unless the step finished the panel. A move is a step exactly when it changes the loom and isn't a hint.
- **Undo only changes the unfinished puzzle on the loom, and only if that lies as this tab left it.** It never changes the count of hints, or what's pinned or stitched, and everything else goes back to how it lay before a step. If that finishes the panel, it counts like any other finish.

`stet prove` assumes that `Puzzle.slack`, `Loom.letters`, `Loom.row` and `after_step_and_undo` return where a claim calls them.

## What's only tested

- **The word lists in the page match their files,** in capitals, and no word is listed twice or is both listed and withdrawn. The claims start from those lists.
- **Each part gets a puzzle of its size,** a robe's planned words all differ, and pockets don't repeat too soon. The tests try the first 200 robes and others at random, and compare the first robe's puzzles with those that were released.
- **A puzzle's rows are common words,** which together leave just one word for the strip. It starts unsolved, and is the same in any order of play.
- **A part has its first robe's puzzle again if the generator finds nothing.** No test makes the pocket's search fail.
- **A reweaving is found,** with its part's shape and colors of its own, and without the word of a part that's yet to be begun. If none were found, the page would report an error and leave the game as it was.
- **The search for solutions refuses no fair puzzle.** Five of the first 280 panels have an unplanned solution, and hints in such a layout finish it with the word that's nearest to the player's.
- **A run of Undos goes back through the steps in order,** for up to 1,000 of them, and passes over just those that a hint has overruled.
- **Earlier releases' saves open and can be played on and rewoven,** whichever withdrawn words they relied on.
- **The page itself is only tested.** That's all that it draws and says, how it fits a screen, and all that it does with the pointer, the keys, the cursor, storage and other tabs.

## Working on the code

    stet prove --thorough
    stet test --thorough --scripts
    stet release                      # writes the site to site/dist

The code is all in site/src.

| Files | What they have |
|-|-|
| words, puzzle, loom, pieces, workshop | The rules and their claims, from one word up to a whole game |
| vetting, solutions, screening | What a new puzzle must be |
| generator, pockets, robe, weaves | Each panel's puzzle and colors, from its number |
| history, weaver | One tab's steps, chosen strip and cursor, and the rules of Undo |
| reading, stand | What the threads, the tailor and the stand have to say |
| old_format | The saves of the first four releases |
| session, commands, press | The page's state, the keys and the pointer |
| layout, cuts | The geometry of the loom and the robe |
| app, and those that end in _view | What's drawn |

A file's tests are beside it. Subjects that cross files have their own: choosing, reweaving, undoing, cursor, tabs, screens, and for changes to the word list, corrections and withdrawn. The tests share the helpers in samples, saves, games, player and pointer. The saves in first_release, third_release and fourth_release were written by those releases, so don't write them afresh.

**To withdraw a word or add one,** edit the lists in site/src/words:

1. Move it from other.txt to withdrawn.txt, and never just delete it. A new word goes in other.txt, or in common.txt if puzzles may be made of it.
2. Don't withdraw a word that has ever been in common.txt, since someone's unfinished panel may have no solution without it. To keep such a word out of new puzzles, move it to other.txt, and take it out of mottoes.txt.
3. Run `stet accept`. It can't prove that old saves still pass, and names up to seven types to vouch for: Puzzle, Loom, Panel, Work, Piece, Workshop and WorkshopV1. Run it again with the `:same` that it gives for each, never with `:lost`, and commit what it writes in saved/.
4. Run the tests with `--scripts`, since test/released_words.sh checks steps 1 and 2 against the lists of every release. Puzzles that nobody has begun may change, and a few tests name those.

**Of Stet's parts,** the page uses the starter's look, icons, dialog, tooltips and shortcuts, and extra/sortable's `dragging`. It leaves `Sortable` itself, which orders HTML rows along one axis, since a strip is SVG and moves along two in one drag. It leaves toasts because the tailor's advice and the notice of an unreadable save have to stay on show. It leaves extra/undo because that doesn't show its steps, which the page needs in order to pass over those that a hint has overruled.
