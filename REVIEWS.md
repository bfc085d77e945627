# Reviews

## 2027-01-09, at a0fcac0, after swaps and the walls' edges

**No bug found.**

### What was tried

All of it was on the built site in Chromium, by mouse, keys and emulated touch. No other browser and
no screen reader was tried.

- Four random games of 350 steps, at 1280 and 390 wide, with 210 swaps among turns, bolts, hints,
  Undo, Redo, reloads and failed inspections. After each step, the order, poses, bolts, moves, chosen
  floor, stranded list and number of lit cells matched a model written for this review. Hints then
  led to a pass each time.
- A separate search of the twelve towers, which found exactly one solution for each.
- Double clicks on Swap, Back to work, Give up and Next tower. A held Enter. Keys during a drag, the
  walk and All towers. Other buttons while a floor is held by its handle. The second half of a double
  click or tap on Swap is dropped, so it doesn't swap back.
- Two tabs, a frozen tab, a reload during the walk, and 15 kinds of damaged or edited save. With
  storage full, play goes on, and the page says that it couldn't save.
- A tower grown to 45 floors and 107 tenants. A move, an inspection and a reload each took under half
  a second. At 14 floors, no buttons overlap in Plans at seven widths from 320 to 1920.
- The wall of the ticket's case 7, in screenshots: 14.4 to 1 lit and 6.4 to 1 dark, on both plans.

### For the owner to decide

1. **A hint can undo a nearly solved random tower.** Seven of twelve "4 floors" towers had two or four
   solutions, and hints only lead to the one that the game holds. One turn away from another solution,
   with 8 of 9 tenants able to get out, Hint left 1 of 9. Undo takes the move back, but the star is
   spent. Should a hint lead to the nearest solution?
2. **On a phone, the floor that was just swapped in can be out of sight.** At 390 by 800, in Escher's
   Folly, Swap Rose with Coral leaves Rose chosen, and over 400 pixels above the top of the window.
   Trying each floor at one level means scrolling up and down for each. Should the page follow it?
3. **A bolted floor can't be swapped,** which is README.md's open question. Its button is disabled but
   still called "Swap Rose with Coral", and only How to play says why.
4. **A damaged Solve by eye switch also costs the star for it.** With `"shows_stranded": 7` in a game
   that was played by eye, the list is shown, and the next move loses that star. README.md says both
   that the switch is turned off, and that the damage costs only that part.
5. **A save with one of its three parts named twice is set aside whole,** stars and all, though it's a
   JSON object. That was seen with a second `"shows_stranded": false` at the end. It isn't counted as
   a bug, since only editing the save by hand could cause it. A name that's repeated inside an entry
   or the game costs just that part.
6. **Two saves at the same moment can lose a pass and its stars,** as README.md warns. A scripted move
   in a second tab did that up to 10 ms after the call, and never from 20 ms on. A player couldn't be
   so quick.
