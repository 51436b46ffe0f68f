# Reviews

## 2027-01-09, at eb4f998

Two small bugs were found, both in what's drawn. None was found in the rules, in Swap or in links.
Columns and rows count from 1, and give a square's top left cell.

### Bugs

**1. When many eddies are waiting, one number can cover others.**

- Input: on pond 15, make three clockwise strokes: the 5×5 at column 1, row 1, the 4×4 at column 2,
  row 3, and the 3×3 at column 2, row 2. Lift the paddle. Fourteen eddies are waiting.
- Right: each of 1 to 14 shows twice. README.md says that each whirlpool "has its number in the top
  left and bottom right corners of its outline, or beside another number that's there".
- Seen: 9 and 13 show only once. In the cell at column 3, row 3, the 14 is drawn over both, so in that
  tangle of lines each of those two squares has just one corner marked.
- How often: by a copy of the placing rule, about 8% of the ways to play a 5×5, a 4×4 and a 3×3 in
  that order on an 8×8 pond hide a number. It found none that hides both of an eddy's numbers.

**2. In a small, wide desktop window, the forecast's edge is cut off.**

- Input: open pond 15 at 683×330, 667×375 or 640×360, in a browser whose scrollbars take up room. The
  first is about what a 1366×768 laptop has at 200% zoom.
- Right: the page fits the window's width, so that the forecast can be compared cell by cell.
- Seen: the page is 7 pixels too wide, and scrolls sideways. Half of the forecast's last column, and
  part of its switch, are under the scrollbar. A phone at 667×375 is fine.

### For the owner to decide

Each of these was seen, and may be what's wanted.

1. **Swap is disabled in cases that its ticket doesn't list.** This is README.md's open question.
   The one that players will meet is a lost game that ends drift, stroke, on the two ponds that teach
   drifting. On pond 5, turn the 3×3 at column 5, row 5 clockwise, drift, and turn the 3×3 at column
   4, row 3 clockwise. The game is lost, and Swap is disabled with no reason given. Pond 13 is the
   same. The ticket says that Swap works on drifts and on a lost game.
2. **Edit can cost an unfinished draft.** Paint a draft, press Edit on one of My ponds, and reload.
   Edit doesn't ask, and Undo doesn't outlast the reload, so the draft is gone.
3. **Typing into a full name drops its end.** Put "My " before "The old mill at dusk", and the name
   is "My The old mill at d". Typing isn't a step, so Undo can't bring the letters back.
4. **Choosing the pond that's on show doesn't open it afresh.** Win pond 1, and choose it in the list
   of ponds. It stays won, though README.md says that a won pond opens from its start.
5. **Two wins at the same instant in two tabs keep only one solved mark,** with no warning. It
   happened in 6 of 6 tries on ponds 1 and 2, and in none of 6 with the wins 0.1 s apart. So it takes
   a script, and one player is unlikely to manage it.

### What was tried

All of it was on the built site in Chromium.

- About 2,000 random strokes, drifts, swaps, undos, restarts and reloads, on the 15 drawn ponds and
  three made ones, against a model written for this review. The status, the forecast and whether Swap
  was enabled were compared after about half of them, and always agreed.
- Swap by mouse, finger and key, with Caps Lock or a modifier, held down, behind a dialog, and in
  each case where the rules refuse the other order. At 260 window sizes from 320 pixels wide, the
  pond is as large as it was before Swap.
- Following the hints on 60 storms, which all won. The slowest hint seen, off the path of a pond with
  13 moves, took 0.4 s.
- 27 odd addresses, among them made ponds that break the workshop's limits but have a good checksum.
  16 odd names, with emoji, markup, control characters and unusual spaces, through Finish and a reload.
- Storage that's really full, blocked or damaged, and a 21st wild pond. Two tabs on one pond, on the
  draft, and finishing a pond while the other deletes one. Coming Back from another page.

Sound, a pen, a screen reader and other browsers weren't tried.
