# Reviews

## 2027-01-08, after Undo

Two small bugs, both to do with cancelling a drag. I found no panic, no lost panel or star, and no break of SPEC.md's three rules or the ticket's two must-holds. Rows are given from the top, with _ for an unlettered place.

### Bugs

**1. On a touch screen, the Undo button doesn't cancel a drag.**

- Input: a new game, at 360 by 700 with touch. Drag the right-hand strip one place left and one row up, so that it shows AR_, IL_, GU_. Keep that finger down, and tap Undo with another. Then lift the first.
- Right answer: A_E, I_R, G_L. The ticket and README.md say that Undo cancels a drag, and on a phone the button is the only Undo there is.
- What it did: the button is enabled, but the tap does nothing, and nor does a second. The strip stays held, and AR_, IL_, GU_ is laid and saved when it's let go. A tap on Undo after that does take it back.
- Seen in Chromium, with two emulated touch points, and not on a real phone. The test "the button cancels a finger's drag too, even the first" passes, but it doesn't press the button with a second finger.

**2. A cancelled drag of the missing strip can change the row that the next letter goes in.**

- Input: in a new game, press Right, Shift+Left and Up, which gives AR_, IL_, GU_ with the cursor in the top row. With the mouse, take the missing strip by its bottom row and drag it one place left. Press Ctrl+Z, bring the pointer back to where it started, and let go. Type E, L and M.
- Right answer: ARE, ILL, GUM, and the pocket is sewn on. Undo "only cancels the drag", and that's what happens if the pointer is let go without being brought back.
- What it did: the cursor jumps to the bottom row, and all three letters go there, which gives AR_, IL_, GUM.
- It also happens with Escape, and with a drag that goes there and back without being cancelled.

### For the owner to decide

README.md allows the first three.

- **Undo can take away a hint's letter, and the hint stays counted.** Lay robe 11's pocket as D_Y, F_Y, I_N, which is an unplanned layout. Hint writes the R of DRY. One Undo takes out the R and the last move too, and the star is still gone. Should that letter stay, as pins and stitches do?
- **A killed browser loses finished work.** I sewed on the first pocket, and killed Chromium ten seconds later. It opened again with no panel and no star, and said nothing. Is that acceptable?
- **A player who has learned the 191 mottoes can guess some strips from one row.** In 32 of the first 140 panels, one row's letter leaves just one motto. OPAL, the only one of four letters to start with O, comes six times in those 20 robes. Is the list long enough?
- **A short upright screen doesn't show all the tools.** At 375 by 553, about what a small phone leaves inside its browser's bars, the page opens with two of the three rows of letters below the fold. Scrolling reaches them. The ticket's two sizes fit. Should this one?

### What I tried

All of it was on the released page in Chromium, checked against models that I wrote apart from the code.

- **Puzzles:** I played the first 20 robes by the keys, and tried every layout of each panel. All had a solution, no solution failed the test for guessing, and both unplanned ones that I played were sewn on. 201 reweavings all started unsolved, with none of their part's last five words. None took over a quarter of a second to make.
- **Undo:** about 2,200 random drags, keys, Clears, hints and Undos, with the save, the rows, the knots and the button checked after each. Also an Undo that finishes the panel, Caps Lock, a Cyrillic keyboard, and keys pressed while How to play is open.
- **Tabs:** two at once, a frozen one, and one that came back by the Back button. None undid the other's work. A tab that missed a move and its reversal keeps its steps, as README.md says, which did no harm.
- **Saves:** one cut short, four from earlier releases, and storage that's full or blocked. The cut one was left alone, the old ones played on, and the page said so when storage was full.
- **Screens and words:** eight sizes of screen, and about 100 everyday words. Those that weren't listed were rude or rare.

## 2027-01-08, a second look

One more small bug. I found no panic, no lost panel or star, and no break of SPEC.md's rules. The code is as it was for the review above, so I didn't try its two bugs again.

### Bug

**With a mouse, a tooltip covers the Slide up button and takes its click.**

- Input: a new game, at 1280 by 800. Click the right-hand strip. Rest the pointer on the down arrow for a second, without clicking. Move it straight up to the up arrow, and click.
- Right answer: A_R, I_L, G_U. README.md says that the buttons slide a strip as a drag does.
- What it did: the tip "Slide down" hides nearly all of the up arrow, and stays for as long as the pointer is on it (I waited five seconds). The click does nothing, and the rows are still A_E, I_R, G_L. A second click works.
- A pause of a third of a second is enough. It also happens coming from the right arrow, and at 1920 by 950. It doesn't happen if the first arrow was clicked.

### For the owner to decide

- **Coming back to a panel puts the cursor on a letter that's already there.** Lay AR_, IL_, GU_, type E and L, choose the chest, and choose the pocket again. M now gives ARM, ILL, GU_. Should the cursor go to the first unlettered row, as it does after undoing a Clear?
- **Enter after a click on Hint takes another hint.** Click Hint, type E and press Enter, as many word games teach. That gives ARE, ILL, GU_ with 2 hints counted, and Undo can't take one back. Should the button keep the focus after a click?
- **The arrow keys move strips that are out of sight.** In a new game at 800 by 700, press Right, scroll down to the stand, and press Up. The page doesn't scroll, and the strip slides unseen. Should they scroll there?
- **A supplied strip can spell an offensive word.** In robe 58's skirt, the third strip reads RAPE down the first four rows of the solution. It was the only one in 1,400 panels, against a list of 35 such words. Should the generator screen for them?
- **A few solutions with a rare word are refused,** as README.md allows. Robe 1's left side can be lettered FROG, VEER, COLE, ZINE, HOST, with GREET down, and COLE isn't listed. In the planned layouts of the first 105 panels, I saw none that's refused over an everyday word.

### What I tried

All of it was on the released page in Chromium, with touch emulated.

- **A long game:** 200 robes, played through by the keys. No panel started solved, and no robe had a word twice. No puzzle took much over a quarter of a second to make, and by the end a move took about 30 ms.
- **The stand:** 1,800 random choices, reweavings, hints, drags, reloads and resizes, shared between a desktop tab and a phone tab, from a new game and three saves. No sewn or set-aside panel came to harm, and the labels, words, collar and hem agreed with the save, but for a moment's lag between tabs.
- **Doing things twice:** double clicks or taps on the last letter, going on, Start a new robe, Back to the loom, and giving up a save. None took a hint or skipped a panel.
- **Drags:** a right click, a key, a second finger, a resize and a lost focus partway through, and letting go outside the window. No strip was left held.
- **Keys and settings:** held keys, Ctrl+Z as QWERTZ, AZERTY and Dvorak send it, German, Arabic and Turkish locales, forced colors, larger text, and 14 more sizes of window. Nothing scrolled sideways, but at 960 by 540, at 1093 by 500 and with larger text, some tools start below the fold.
- **Storage that fills up and is then freed:** the next move saved all that had been played meanwhile.
