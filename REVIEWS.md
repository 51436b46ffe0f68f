# Reviews

## 2027-01-09, at eb4f998

Two small bugs were found, both in what's drawn. None was found in the rules, in Swap or in links.
Columns and rows count from 1, and give a square's top left cell.

### Bugs

**1. When many eddies are waiting, one number can cover others.**

- Input: on pond 15, make three clockwise strokes: the 5×5 at column 1, row 1, the 4×4 at column 2,
  row 3, and the 3×3 at column 2, row 2. Lift the paddle. Fourteen eddies are waiting.
- Right: each of 1 to 14 shows twice. README.md says that each whirlpool "has its number in the top
  left and bottom right corners of its outline, or beside another number that's there".
- Seen: 9 and 13 show only once. In the cell at column 3, row 3, the 14 is drawn over both, so in that
  tangle of lines each of those two squares has just one corner marked.
- How often: by a copy of the placing rule, about 8% of the ways to play a 5×5, a 4×4 and a 3×3 in
  that order on an 8×8 pond hide a number. It found none that hides both of an eddy's numbers.

**2. In a small, wide desktop window, the forecast's edge is cut off.**

- Input: open pond 15 at 683×330, 667×375 or 640×360, in a browser whose scrollbars take up room. The
  first is about what a 1366×768 laptop has at 200% zoom.
- Right: the page fits the window's width, so that the forecast can be compared cell by cell.
- Seen: the page is 7 pixels too wide, and scrolls sideways. Half of the forecast's last column, and
  part of its switch, are under the scrollbar. A phone at 667×375 is fine.

### For the owner to decide

Each of these was seen, and may be what's wanted.

1. **Swap is disabled in cases that its ticket doesn't list.** This is README.md's open question.
   The one that players will meet is a lost game that ends drift, stroke, on the two ponds that teach
   drifting. On pond 5, turn the 3×3 at column 5, row 5 clockwise, drift, and turn the 3×3 at column
   4, row 3 clockwise. The game is lost, and Swap is disabled with no reason given. Pond 13 is the
   same. The ticket says that Swap works on drifts and on a lost game.
2. **Edit can cost an unfinished draft.** Paint a draft, press Edit on one of My ponds, and reload.
   Edit doesn't ask, and Undo doesn't outlast the reload, so the draft is gone.
3. **Typing into a full name drops its end.** Put "My " before "The old mill at dusk", and the name
   is "My The old mill at d". Typing isn't a step, so Undo can't bring the letters back.
4. **Choosing the pond that's on show doesn't open it afresh.** Win pond 1, and choose it in the list
   of ponds. It stays won, though README.md says that a won pond opens from its start.
5. **Two wins at the same instant in two tabs keep only one solved mark,** with no warning. It
   happened in 6 of 6 tries on ponds 1 and 2, and in none of 6 with the wins 0.1 s apart. So it takes
   a script, and one player is unlikely to manage it.

### What was tried

All of it was on the built site in Chromium.

- About 2,000 random strokes, drifts, swaps, undos, restarts and reloads, on the 15 drawn ponds and
  three made ones, against a model written for this review. The status, the forecast and whether Swap
  was enabled were compared after about half of them, and always agreed.
- Swap by mouse, finger and key, with Caps Lock or a modifier, held down, behind a dialog, and in
  each case where the rules refuse the other order. At 260 window sizes from 320 pixels wide, the
  pond is as large as it was before Swap.
- Following the hints on 60 storms, which all won. The slowest hint seen, off the path of a pond with
  13 moves, took 0.4 s.
- 27 odd addresses, among them made ponds that break the workshop's limits but have a good checksum.
  16 odd names, with emoji, markup, control characters and unusual spaces, through Finish and a reload.
- Storage that's really full, blocked or damaged, and a 21st wild pond. Two tabs on one pond, on the
  draft, and finishing a pond while the other deletes one. Coming Back from another page.

Sound, a pen, a screen reader and other browsers weren't tried.

## 2027-01-09, at 4dbb269

A second review of the same code, which looked where the first didn't. No new bug was found. The
first review's two bugs and five questions still stand.

### For the owner to decide

Each of these was seen, and may be what's wanted.

1. **After a reload in the workshop, "Back to play" goes to pond 1.** Win pond 1, open a Storm, make
   a stroke, and choose "Make a pond". "Back to play" returns to the storm. Go in again and reload,
   and it opens pond 1, which is neither the pond that was left nor the first unsolved one. The
   storm's moves are kept, but no list has wild ponds, so only the browser's history leads back to it.
2. **A double click on a move's ✕ removes two moves.** In the workshop, add four strokes, and
   double-click or double-tap the ✕ of move 1. Moves 1 and 2 both go, since the second slides under
   the pointer. Two Undos bring them back, if the maker notices before a reload.
3. **The letter keys do nothing on a Russian keyboard layout.** On pond 9, the keys in the places of
   S and H, which type ы and р, don't switch the spin or give a hint. The buttons still do both. This
   was tried with simulated key presses.

### What was tried

All of it was on the built site in Chromium, with simulated input.

- **The workshop:** about 1,150 random drags, strokes, drifts, removals, resizes, names, Undos, Clears
  and Edits, by mouse and by finger, against a model written for this review. The status, the start,
  the name and whether Undo was enabled agreed after each. The 29 ponds that were finished on the way
  showed the draft's picture, and were won by its moves.
- **Awkward input:** a pen in play and in the workshop, two fingers, a cancelled touch, both mouse
  buttons, a drag that ends off the pond, and turning the phone in mid-drag. Double presses on Stroke,
  Drift, Undo, Edit, Delete and "Make a pond". A held Enter, keys after the focused button is disabled,
  and a name that's composed past its limit by an input method.
- **The drawn ponds' advice and hints,** by trying every game on ponds 1 to 14. Ponds 5 and 13 do need
  their drift, and pond 2 its spin. Every way to win uses the solution's own strokes.
- **The hint's gap,** that it can say to undo when there's still a way to win. On gusts 1 to 40, it
  never did after a first stroke that could win. It did on a made pond with one red leaf, after one of
  the first strokes that could win. That costs only a stroke made again.
- **The draft and storage:** a tab that's frozen, or left and come Back to, while another changes the
  draft. Another tab shrinking the pond in mid-drag. Winning with storage full and then making room.
- **Layout:** the workshop, the three dialogs, a hint and a name of 20 Ws, at 33 phone, tablet and
  desktop sizes. Nothing overlapped or scrolled sideways. On phones, "Waterwheel" in the list and "With
  this stroke" run up to 7 pixels past their boxes. Play is readable in forced colors.
- **Sound,** by logging the notes: one for each turn and four for a win, and none on an undo, after a
  reload or when it's off. Each control in play, the list and the workshop has an accessible name.
- **Size:** 450 wild ponds each opened jumbled, in under 0.1 s. With 300 in My ponds, the list opens in
  1.2 s. Going in and out of the workshop 150 times left no nodes or drawing loops behind.

Nobody has listened to the sound, or tried a real pen, a screen reader or another browser.
