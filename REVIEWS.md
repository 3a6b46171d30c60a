# Reviews

## 2027-01-09, of d12b6fc

One small bug, and four gaps for the owner to decide on. A cell is (column, row), counted from 0 at the silhouette's leftmost column and top row.

### The bug

**After a piece is dragged off the mat, Merge lifts the wrong partners.**

- Input: win Duck by following the hints. In a 1280 by 800 window, drag the small chair of the beak, on (0, 2), (1, 2) and (1, 3), off the mat to the right, where the tray is. Press Merge.
- The right answer: it lifts the three small chairs nearest to the beak, which are the one on the head and the two leftmost on the back. README.md says that partners come "from nearest to where the selected piece lies, or last lay". That's what happens if the beak is put back with the Put back button.
- What it did: it lifted the tip of the tail and the two rightmost on the back, at the far end of the duck. It left the one on the head, which is the nearest of all. The score is right, and Undo brings them back.

### For the owner to decide

1. **A best can be lost with no warning when storage is full.** On Duck, with one move left to win, I filled the browser's storage to its last character, and then won. The card showed, and no notice did, since the board could still be saved. After Undo and a reload, Duck had no best. README.md allows this, but the player isn't told.
2. **A browser that's killed loses a recent win.** I won Duck, killed Chromium three seconds later, and opened it again. Duck had no best, and wasn't won. README.md doesn't mention this.
3. **On Hand of Hands, a hint can send back a piece of the best known solution.** Lay only a large mitten, over columns 13 to 24 of rows 24 to 27 and columns 17 to 24 of rows 28 to 31. It's part of the win in 24 splits, one under par. Hint says "I couldn't tell if this can be won. Put back the marked large mitten." Four of that solution's six medium mittens, each laid alone, get the same answer. This is within README.md's limit, but it steers a player away from beating par.
4. **Start over can't be undone once the level is left.** Win Heart in 7, press Start over, go to Puzzles and come back. Undo says "There's nothing to change." The best is kept, but the solution is gone. Start over doesn't ask first, and sits next to Redo.

### What I tried, and found right

- Following the hints from 9,000 random positions, over 1,000 of them on Hand of Hands. Each ended in a win, with nothing put back and no worse score once one had been named. None of 3,000 positions cut from known solutions was called a dead end.
- The built page in desktop Chromium: about 2,000 random keys and drags on six levels, checking the area, the score, Undo, Redo and reloads. Also touch drags, a canceled touch, Caps Lock, the Keys dialog and odd addresses.
- Bests and boards: Back and Forward, a frozen first screen, 300 quick moves with a second tab open, a win followed at once by Undo, all sixteen boards left won, and storage that's blocked or full.
- The time for a hint on 97 boards of Hand of Hands, which was at most 0.2 seconds. The slowest took about as long with the network gone.
- The win card and the first screen at 320 pixels wide, and the card at 568 by 320, in dark mode.

I tried no real phone, and no browser but Chromium.

## 2027-01-09, of aeedad8

A second review of the same code, so the findings above still stand. One more small bug, and five more gaps.

### The bug

**A flip that changes nothing wipes out Redo.**

- Input: open Star afresh. Press N, P and the right arrow, and then Ctrl+Z. Press F, and then Ctrl+Shift+Z.
- The right answer: the large boat moves right again. It's its own mirror image as it lies, so after the flip it has the same cells, outline and seams. README.md says that a move that changes nothing isn't a change, and calls it proved that such a command "costs neither Undo nor Redo a step".
- What it did: Redo went dim at the flip, and then said "There's nothing to change." No piece or score is lost.

### For the owner to decide

1. **In a small window that's wider than it's tall, the mat all but vanishes.** It's 21 pixels across at 360 by 340, about what a phone's split screen gives, and 73 at 412 by 400. At 320 by 256, which is a 1280 by 1024 window zoomed to 400%, there's no mat at all. The tray and the buttons keep their size. These windows are smaller than those that README.md names.
2. **On a phone, dragging a piece by one cell can turn it instead.** At 375 by 553 with touch, lay a large mitten on Hand of Hands, and drag it one cell, or 6 pixels, to the right. That counts as a tap, so it stays put, and a second try turns it. The same happens on Elephant and Giraffe, and at 390 by 664 on Hand of Hands. A phone has no arrow keys to use instead.
3. **Without WebAssembly, no level opens.** With Chromium's `--js-flags=--jitless`, the first screen shows, but /play/duck has only "This page did not load fully." and an offer to reload. README.md names Wasm only for the hints' search. Some browsers' strict security settings turn it off.
4. **Letter keys do nothing on a Russian layout.** The keys in the places of N and S, sent as "т" and "ы", neither select nor split. The buttons still work, and the page is in English.
5. **A finger's drag from the tray back to the tray can lay the piece.** At 390 by 664 on Duck, drag from the large pile and let go within 5 pixels of that pile's top. The chair lands on the mat, since it's held above the finger. README.md gives such a drag as one that changes nothing.

### What I tried, and found right

All of it was on the built page in Chromium. I checked its answers against a solver of my own, which finds a piece's cells from its outline.

- Hints in 1,016 random positions within README.md's limit. All 906 dead ends were real. Each of the 110 outlines led to the score that it named, which was par or better wherever that could be had. Where putting back one small or medium piece was enough, the marked piece was enough, apart from 10 positions that my solver couldn't settle.
- Merge hints in 445 positions with several fours, some sharing a piece. The same four were marked however the pieces were ordered or faced, and selecting a shared piece merged just those four.
- All sixteen levels won on par by following the hints, with only a finger and the buttons, at 390 by 664.
- All 112 small pieces of Hand of Hands in one heap, where Hint and Merge took under 0.2 seconds. Also a nearly full mat with the processor slowed four times, 1,100 changes and then Undo to its limit, and 100 quick presses of H.
- Large boots that hang wholly off a corner of the mat, in five windows. Part of each can still be pressed.
- Next and then Back between levels, a saved board cut short, and a hint with the worker's script blocked.

Touch and the keyboard's layout were emulated. I tried no real phone, screen reader or other browser.
