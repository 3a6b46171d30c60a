# Reviews

## 2027-01-09, of d12b6fc

One small bug, and four gaps for the owner to decide on. A cell is (column, row), counted from 0 at the silhouette's leftmost column and top row.

### The bug

**After a piece is dragged off the mat, Merge lifts the wrong partners.**

- Input: win Duck by following the hints. In a 1280 by 800 window, drag the small chair of the beak, on (0, 2), (1, 2) and (1, 3), off the mat to the right, where the tray is. Press Merge.
- The right answer: it lifts the three small chairs nearest to the beak, which are the one on the head and the two leftmost on the back. README.md says that partners come "from nearest to where the selected piece lies, or last lay". That's what happens if the beak is put back with the Put back button.
- What it did: it lifted the tip of the tail and the two rightmost on the back, at the far end of the duck. It left the one on the head, which is the nearest of all. The score is right, and Undo brings them back.

### For the owner to decide

1. **A best can be lost with no warning when storage is full.** On Duck, with one move left to win, I filled the browser's storage to its last character, and then won. The card showed, and no notice did, since the board could still be saved. After Undo and a reload, Duck had no best. README.md allows this, but the player isn't told.
2. **A browser that's killed loses a recent win.** I won Duck, killed Chromium three seconds later, and opened it again. Duck had no best, and wasn't won. README.md doesn't mention this.
3. **On Hand of Hands, a hint can send back a piece of the best known solution.** Lay only a large mitten, over columns 13 to 24 of rows 24 to 27 and columns 17 to 24 of rows 28 to 31. It's part of the win in 24 splits, one under par. Hint says "I couldn't tell if this can be won. Put back the marked large mitten." Four of that solution's six medium mittens, each laid alone, get the same answer. This is within README.md's limit, but it steers a player away from beating par.
4. **Start over can't be undone once the level is left.** Win Heart in 7, press Start over, go to Puzzles and come back. Undo says "There's nothing to change." The best is kept, but the solution is gone. Start over doesn't ask first, and sits next to Redo.

### What I tried, and found right

- Following the hints from 9,000 random positions, over 1,000 of them on Hand of Hands. Each ended in a win, with nothing put back and no worse score once one had been named. None of 3,000 positions cut from known solutions was called a dead end.
- The built page in desktop Chromium: about 2,000 random keys and drags on six levels, checking the area, the score, Undo, Redo and reloads. Also touch drags, a canceled touch, Caps Lock, the Keys dialog and odd addresses.
- Bests and boards: Back and Forward, a frozen first screen, 300 quick moves with a second tab open, a win followed at once by Undo, all sixteen boards left won, and storage that's blocked or full.
- The time for a hint on 97 boards of Hand of Hands, which was at most 0.2 seconds. The slowest took about as long with the network gone.
- The win card and the first screen at 320 pixels wide, and the card at 568 by 320, in dark mode.

I tried no real phone, and no browser but Chromium.
