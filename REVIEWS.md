# Reviews

## 2027-01-09, at 6c4eb1c, a second look at the same code

**No bug found.** The six points of the review below still stand.

### What was tried

All of it was on the built site in Chromium, by mouse, keys and emulated touch. No other browser, real
phone or screen reader was tried.

- 150 random towers, with 321 failed inspections, against a model written for this review. Each report
  and each crowd had just the right tenants stranded, each grown tower had a solution, and hints then
  led to a pass.
- 816 routes, read back from Plans. Each was a shortest legal walk, ended where README.md says, and
  had the right flight numbers and sentence.
- 50 saves made by builds of 5e08bd6 and c4798e4, with up to four added floors. Each kept its game and
  stars, and all but the two that had passed already were played on to a pass.
- Drags of floors and blocks onto the lobby and to the window's edges, a canceled touch, a swipe, and
  a tap on a handle and then on a button. Undo then led back to the start.
- 350 keys, many in the middle of a floor's turn. After each burst, the stack was drawn just as a
  reload draws it. At eleven window sizes, with bolts in, every green stair ended on its opening.
- Storage that's denied or cleared, Back to a page whose game had changed, a closed and a killed
  browser, Escape through stacked dialogs, keys behind a dialog, Caps Lock and forced colors.

### For the owner to decide

1. **Enter pressed twice on a failed report adds a second floor.** At the Gatehouse, click Call the
   inspector, and at the report press Enter twice, 150 ms apart. The first is Back to work, which
   returns the focus to Call the inspector, and the second calls again. The tower has five floors,
   for good. A held Enter and a double click are both guarded against. Should this be?
2. **A red cross can lie on a stair that connects.** Choose Barley Twist, and press Plans. One of
   Plum's stairs is green and crossed out. The cross is for Teal's blocked stair in the same cell, as
   the legend says, but it reads as if Plum's were blocked.
3. **A slow double tap can give up a game.** At 390 by 800, Give up appears just where Barley Twist
   was in All towers. A second tap there 0.4 seconds later gave up the game under way, and one at
   0.35 seconds or less didn't. A double click with a mouse never did.
4. **In the stack, a click that slips is lost.** Press Mirror Coral, move the mouse 5 pixels, and let
   go while still on the button. Nothing happens. In Plans, the floor is mirrored.
5. **The stack's buttons overlap on the narrowest phones.** At 320 wide, the handle of a two-floor
   block covers about 15 of the 37 pixels of the arrows above and below it. At 280, the middle of
   one floor's Mirror is under the next floor's Turn. From 390 up, none is in another's way.
6. **A screen reader isn't told where the stairs, openings or walls are.** In Plans, the accessibility
   tree has each plan only as a picture named "Coral floor" or the like. That leaves the stranded list
   and hints to play by.
7. **A browser that's killed loses its last few seconds.** Killed a second after a pass, it came back
   without the game or its star. Killed after ten seconds, or closed normally, it kept both. README.md
   doesn't mention this.

## 2027-01-09, at a0fcac0, after swaps and the walls' edges

**No bug found.**

### What was tried

All of it was on the built site in Chromium, by mouse, keys and emulated touch. No other browser and
no screen reader was tried.

- Four random games of 350 steps, at 1280 and 390 wide, with 210 swaps among turns, bolts, hints,
  Undo, Redo, reloads and failed inspections. After each step, the order, poses, bolts, moves, chosen
  floor, stranded list and number of lit cells matched a model written for this review. Hints then
  led to a pass each time.
- A separate search of the twelve towers, which found exactly one solution for each.
- Double clicks on Swap, Back to work, Give up and Next tower. A held Enter. Keys during a drag, the
  walk and All towers. Other buttons while a floor is held by its handle. The second half of a double
  click or tap on Swap is dropped, so it doesn't swap back.
- Two tabs, a frozen tab, a reload during the walk, and 15 kinds of damaged or edited save. With
  storage full, play goes on, and the page says that it couldn't save.
- A tower grown to 45 floors and 107 tenants. A move, an inspection and a reload each took under half
  a second. At 14 floors, no buttons overlap in Plans at seven widths from 320 to 1920.
- The wall of the ticket's case 7, in screenshots: 14.4 to 1 lit and 6.4 to 1 dark, on both plans.

### For the owner to decide

1. **A hint can undo a nearly solved random tower.** Seven of twelve "4 floors" towers had two or four
   solutions, and hints only lead to the one that the game holds. One turn away from another solution,
   with 8 of 9 tenants able to get out, Hint left 1 of 9. Undo takes the move back, but the star is
   spent. Should a hint lead to the nearest solution?
2. **On a phone, the floor that was just swapped in can be out of sight.** At 390 by 800, in Escher's
   Folly, Swap Rose with Coral leaves Rose chosen, and over 400 pixels above the top of the window.
   Trying each floor at one level means scrolling up and down for each. Should the page follow it?
3. **A bolted floor can't be swapped,** which is README.md's open question. Its button is disabled but
   still called "Swap Rose with Coral", and only How to play says why.
4. **A damaged Solve by eye switch also costs the star for it.** With `"shows_stranded": 7` in a game
   that was played by eye, the list is shown, and the next move loses that star. README.md says both
   that the switch is turned off, and that the damage costs only that part.
5. **A save with one of its three parts named twice is set aside whole,** stars and all, though it's a
   JSON object. That was seen with a second `"shows_stranded": false` at the end. It isn't counted as
   a bug, since only editing the save by hand could cause it. A name that's repeated inside an entry
   or the game costs just that part.
6. **Two saves at the same moment can lose a pass and its stars,** as README.md warns. A scripted move
   in a second tab did that up to 10 ms after the call, and never from 20 ms on. A player couldn't be
   so quick.
