# Reviews

## 2027-01-08, after Undo

Two small bugs, both to do with cancelling a drag. I found no panic, no lost panel or star, and no break of SPEC.md's three rules or the ticket's two must-holds. Rows are given from the top, with _ for an unlettered place.

### Bugs

**1. On a touch screen, the Undo button doesn't cancel a drag.**

- Input: a new game, at 360 by 700 with touch. Drag the right-hand strip one place left and one row up, so that it shows AR_, IL_, GU_. Keep that finger down, and tap Undo with another. Then lift the first.
- Right answer: A_E, I_R, G_L. The ticket and README.md say that Undo cancels a drag, and on a phone the button is the only Undo there is.
- What it did: the button is enabled, but the tap does nothing, and nor does a second. The strip stays held, and AR_, IL_, GU_ is laid and saved when it's let go. A tap on Undo after that does take it back.
- Seen in Chromium, with two emulated touch points, and not on a real phone. The test "the button cancels a finger's drag too, even the first" passes, but it doesn't press the button with a second finger.

**2. A cancelled drag of the missing strip can change the row that the next letter goes in.**

- Input: in a new game, press Right, Shift+Left and Up, which gives AR_, IL_, GU_ with the cursor in the top row. With the mouse, take the missing strip by its bottom row and drag it one place left. Press Ctrl+Z, bring the pointer back to where it started, and let go. Type E, L and M.
- Right answer: ARE, ILL, GUM, and the pocket is sewn on. Undo "only cancels the drag", and that's what happens if the pointer is let go without being brought back.
- What it did: the cursor jumps to the bottom row, and all three letters go there, which gives AR_, IL_, GUM.
- It also happens with Escape, and with a drag that goes there and back without being cancelled.

### For the owner to decide

README.md allows the first three.

- **Undo can take away a hint's letter, and the hint stays counted.** Lay robe 11's pocket as D_Y, F_Y, I_N, which is an unplanned layout. Hint writes the R of DRY. One Undo takes out the R and the last move too, and the star is still gone. Should that letter stay, as pins and stitches do?
- **A killed browser loses finished work.** I sewed on the first pocket, and killed Chromium ten seconds later. It opened again with no panel and no star, and said nothing. Is that acceptable?
- **A player who has learned the 191 mottoes can guess some strips from one row.** In 32 of the first 140 panels, one row's letter leaves just one motto. OPAL, the only one of four letters to start with O, comes six times in those 20 robes. Is the list long enough?
- **A short upright screen doesn't show all the tools.** At 375 by 553, about what a small phone leaves inside its browser's bars, the page opens with two of the three rows of letters below the fold. Scrolling reaches them. The ticket's two sizes fit. Should this one?

### What I tried

All of it was on the released page in Chromium, checked against models that I wrote apart from the code.

- **Puzzles:** I played the first 20 robes by the keys, and tried every layout of each panel. All had a solution, no solution failed the test for guessing, and both unplanned ones that I played were sewn on. 201 reweavings all started unsolved, with none of their part's last five words. None took over a quarter of a second to make.
- **Undo:** about 2,200 random drags, keys, Clears, hints and Undos, with the save, the rows, the knots and the button checked after each. Also an Undo that finishes the panel, Caps Lock, a Cyrillic keyboard, and keys pressed while How to play is open.
- **Tabs:** two at once, a frozen one, and one that came back by the Back button. None undid the other's work. A tab that missed a move and its reversal keeps its steps, as README.md says, which did no harm.
- **Saves:** one cut short, four from earlier releases, and storage that's full or blocked. The cut one was left alone, the old ones played on, and the page said so when storage was full.
- **Screens and words:** eight sizes of screen, and about 100 everyday words. Those that weren't listed were rude or rare.
