# Reviews

## 2027-01-09, after Cut through

Two small bugs. Neither loses work or gives a wrong number.

### Bugs

**1. On nine or ten corners, a click on the middle of a short cut doesn't mend it.**

- Input: open `?slug=empress-2` in Chromium at 1366 by 768, and cut AC. Click the gold line halfway between A and C, where it's in plain sight and clear of B's bead. That's (70.4, -96.9) in the polygon's view box.
- Right answer: AC is mended. README.md and How to play both say to click a cut to mend it, and the same click does mend AC in ghost-2, which has eight corners.
- What it did: AC stays, corner B is picked, and the page says "Choose another corner, to make or mend a cut from B." A second click there only lets B go. With AC and EG cut, a click on the middle of each mends neither, and is taken as a cut that nobody asked for: "A 1 in BF is a cut, and it would cross the cuts AC and EG."
- It's the same by finger at 390 by 844, and by mouse in aurora-1, which has nine corners. In empress-2, clicks from 22% to 36% of the way along AC mend it, and those at 38%, 45% and 50% don't. Every sliced polygon has at least two cuts this short.

**2. On a small phone, Cut through and its words are hidden.**

- Input: the ticket's case 7 on a touch screen of 568 by 320. Open empress-2, cut AC, AD, AE, AF, AG, AH and AI, tap BJ, and press 1 on the keypad.
- Right answer: the refusal and its button show. TICKET.md says "On a phone, either way up, the button is on screen with the words", and README.md says that a sideways phone keeps the advice and the keypad down one side.
- What it did: the keypad lies along the bottom, over both the words and the button, so the 1 seems to have been ignored. If the cut is tried by tapping corners B and J, both are over 160 pixels above the screen.
- Upright at 375 by 553, which is about what a 375 by 667 phone has left between its browser's bars, the keypad covers the last two lines of the words and most of the button. It covers most of the button at 360 by 560 and 320 by 568 too. Scrolling brings them out. They're clear at 390 by 844, 390 by 664, 375 by 667, 360 by 640, 844 by 340, 667 by 331 and 640 by 360.

### For the owner to decide

These look deliberate, and README.md allows them, but each could cost a player something. I saw each one happen.

- **A hint can offer to rule out a right guess.** In ember-4, try BD = 1, which is right, and then pencil CE = 9 by a slip. Hint says "It's a dead end" and offers "Rule out 1". Take it, and the next hint says "Striking 1 from BD is a mistake."
- **One move in another tab replaces any number of unsaved ones, without a word.** With ember-4 in two tabs and storage full, cut AC, AD and AE in one. Free the space, and write CG = 3 in the other. The three cuts go, "Not saved" goes as if they'd been saved, and Undo is disabled.
- **Start over doesn't ask, and Undo can take it back only for a while.** After a reload, or after opening another puzzle and going Back, the old board is gone for good.
- **A damaged save costs every puzzle, even if an open tab still has them.** Cut the saved text short while ember-4 is being played, and open a second tab. It starts afresh, and the first tab's board empties too. The text is kept under "logbook.unread", but the page has no way to get anything back from it.

### What I tried, and found nothing in

- Finished 48 puzzles on the page by hints alone, three of each species. After a reload, I checked every diamond, the cuts and the corners' counts from what the page drew. The hard ones started with no diamond that has three numbers.
- Looked for a board on which hints stall, since that isn't proved: some 75,000 puzzles below the rock pool, each with every single right number written in, and with 40 mixes of right numbers and harmless strikes. Every one dealt, and hints finished them all.
- Pressed 7,200 random keys across two tabs, with reloads, trials, X and Undo. The tabs always agreed, no given changed, and no cuts crossed.
- Cut through by a double click, behind How to play, with storage full, and with three tabs open and then undone. "Let it ripple" and Start over during a trial. Odd, huge and empty codes in the address.

Not tried: a real phone, a pen, a screen reader, any browser but Chromium, a killed browser, two saves in the same few milliseconds, and a tab that's running the page from before trials.

## 2027-01-09, a second look

The same code, where the review above didn't look. Two bugs, both in the layout or colors, and none in the rules. The two above haven't been fixed.

### Bugs

**1. On an upright tablet, the keypad jumps between two digits, so tapping 19 can press Start over.**

- Input: open `?slug=empress-2` in Chromium, on a touch screen of 768 by 1024. Write AC = 3 and CE = 2. Choose CH, and press Try, 2 and Rule out. Now tap 1, and 0.3 seconds later tap the middle of where 9 was.
- Right answer: CH is 19, which is its answer, and the rest stays. README.md says that a second digit within two seconds always joins the first. The same taps do give 19 if CH has no strike, and at 390 by 844, 844 by 390 and 1024 by 768.
- What it did: after the 1, the keypad moved up 40 pixels, which is nearly a whole key. The second tap pressed Start over, and AC, CE and the strike all went, without a word. Undo brings them back, but not after a reload.
- With the strike on CI, tapping 1 and 2 writes 18 where the answer is 12. On DG, 1 and 5 presses Erase. In a second trial on CH, 1 and 9 presses Drop.
- The polygon jumps too. Just after Rule out, tap corner B and then where D was: it has moved 44 pixels, and nothing is cut.
- The keypad does the same at 768 by 950 and 820 by 1100, and 12 becomes 18 by mouse at 683 by 900. At 820 by 1180, 800 by 1280 and 1024 by 1366 it moves 20 pixels, and a tap on a key's middle still lands. It doesn't move if the 1 is refused for crossing a cut or two.

**2. In a light high-contrast theme, the polygon's corner letters can't be seen.**

- Input: open `?slug=ember-4` at 1366 by 768, with Chromium emulating `forced-colors: active` and `prefers-color-scheme: light`. That's what a light contrast theme in Windows asks for.
- Right answer: A to G can be read round the polygon. Hints and refusals name corners and cuts by those letters, and someone who picks this theme needs more contrast than most.
- What it did: the sea turns white, and the letters stay #fbf6ec, a contrast of about 1.1 to 1. The frill's letters can still be read, and the dark theme is fine.

### For the owner to decide

I saw each of these. README.md names all but the first.

- **A small tablet held sideways opens with no keypad in sight.** At 853 by 533, it begins 163 pixels below the screen, and no scroll shows all of empress-2's beads with all ten digits. It's much the same at 800 by 480 and 854 by 480. An earlier ticket had this mended for phones only.
- **A tab from before trials wipes the pencil and strikes of puzzles that it hasn't opened.** I built 1b7eab9, and made one move there in lemon-1. Today's page, open on ember-4, lost its trial and its strike as I watched, and said nothing. The lost text is kept under "logbook.replaced", but the page has no way to get it back.
- **A killed browser loses moves that were never marked "Not saved".** Two, made 17 and 2 seconds before the kill, were both gone. `stet doc PAGES.saving` describes a kind of storage that outlasts a crash.
- **Two saves at once lose a move, even in different puzzles.** It happened 8 times of 8 with no gap, once in 8 at 5 milliseconds, and never at 20 or 50. One player could hardly do it.
- **Larger species repeat early too.** leaf-14 is leaf-13, and lilac-23 is lilac-22, so the very next puzzle is the one just finished. mint-11 is mint-5.

### What I tried, and found nothing in

- Played 24,000 random moves by scripted clicks on the built page, over three puzzles of each species, against a model of my own that finds the answer by listing every slicing. After each move I compared the beads, pencil, strikes, cuts, threads, corners, diamonds' marks, and whether Undo and Redo were on. That took in 542 Cut throughs, 379 Rule outs and 5,117 hints. Each puzzle had one answer, and came back from a reload as it was.
- Opened the first 150 puzzles of each species on the page. The slowest took 55 milliseconds to deal and draw.
- Storage that the browser blocks outright, a damaged save while storage is full, and a save that's damaged twice. A frozen tab, and one brought back by Back, after another had played. The site served from a subfolder.
- Double clicks or taps on Try, Keep, Drop, Rule out and "Let it ripple", at seven sizes. Drags by a simulated pen, and a drag that leaves the window. Keys after the focused button is disabled or a dialog closes. Caps Lock, shifted digits, Undo on a Russian layout, and 24-pixel text on a laptop.

Not tried: a real phone, tablet, pen or contrast theme, a screen reader, and any browser but Chromium.
