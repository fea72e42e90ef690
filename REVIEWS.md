# Reviews

## 2027-01-09, after Cut through

Two small bugs. Neither loses work or gives a wrong number.

### Bugs

**1. On nine or ten corners, a click on the middle of a short cut doesn't mend it.**

- Input: open `?slug=empress-2` in Chromium at 1366 by 768, and cut AC. Click the gold line halfway between A and C, where it's in plain sight and clear of B's bead. That's (70.4, -96.9) in the polygon's view box.
- Right answer: AC is mended. README.md and How to play both say to click a cut to mend it, and the same click does mend AC in ghost-2, which has eight corners.
- What it did: AC stays, corner B is picked, and the page says "Choose another corner, to make or mend a cut from B." A second click there only lets B go. With AC and EG cut, a click on the middle of each mends neither, and is taken as a cut that nobody asked for: "A 1 in BF is a cut, and it would cross the cuts AC and EG."
- It's the same by finger at 390 by 844, and by mouse in aurora-1, which has nine corners. In empress-2, clicks from 22% to 36% of the way along AC mend it, and those at 38%, 45% and 50% don't. Every sliced polygon has at least two cuts this short.

**2. On a small phone, Cut through and its words are hidden.**

- Input: the ticket's case 7 on a touch screen of 568 by 320. Open empress-2, cut AC, AD, AE, AF, AG, AH and AI, tap BJ, and press 1 on the keypad.
- Right answer: the refusal and its button show. TICKET.md says "On a phone, either way up, the button is on screen with the words", and README.md says that a sideways phone keeps the advice and the keypad down one side.
- What it did: the keypad lies along the bottom, over both the words and the button, so the 1 seems to have been ignored. If the cut is tried by tapping corners B and J, both are over 160 pixels above the screen.
- Upright at 375 by 553, which is about what a 375 by 667 phone has left between its browser's bars, the keypad covers the last two lines of the words and most of the button. It covers most of the button at 360 by 560 and 320 by 568 too. Scrolling brings them out. They're clear at 390 by 844, 390 by 664, 375 by 667, 360 by 640, 844 by 340, 667 by 331 and 640 by 360.

### For the owner to decide

These look deliberate, and README.md allows them, but each could cost a player something. I saw each one happen.

- **A hint can offer to rule out a right guess.** In ember-4, try BD = 1, which is right, and then pencil CE = 9 by a slip. Hint says "It's a dead end" and offers "Rule out 1". Take it, and the next hint says "Striking 1 from BD is a mistake."
- **One move in another tab replaces any number of unsaved ones, without a word.** With ember-4 in two tabs and storage full, cut AC, AD and AE in one. Free the space, and write CG = 3 in the other. The three cuts go, "Not saved" goes as if they'd been saved, and Undo is disabled.
- **Start over doesn't ask, and Undo can take it back only for a while.** After a reload, or after opening another puzzle and going Back, the old board is gone for good.
- **A damaged save costs every puzzle, even if an open tab still has them.** Cut the saved text short while ember-4 is being played, and open a second tab. It starts afresh, and the first tab's board empties too. The text is kept under "logbook.unread", but the page has no way to get anything back from it.

### What I tried, and found nothing in

- Finished 48 puzzles on the page by hints alone, three of each species. After a reload, I checked every diamond, the cuts and the corners' counts from what the page drew. The hard ones started with no diamond that has three numbers.
- Looked for a board on which hints stall, since that isn't proved: some 75,000 puzzles below the rock pool, each with every single right number written in, and with 40 mixes of right numbers and harmless strikes. Every one dealt, and hints finished them all.
- Pressed 7,200 random keys across two tabs, with reloads, trials, X and Undo. The tabs always agreed, no given changed, and no cuts crossed.
- Cut through by a double click, behind How to play, with storage full, and with three tabs open and then undone. "Let it ripple" and Start over during a trial. Odd, huge and empty codes in the address.

Not tried: a real phone, a pen, a screen reader, any browser but Chromium, a killed browser, two saves in the same few milliseconds, and a tab that's running the page from before trials.
