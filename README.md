# The Twisting Tower

The Twisting Tower is a puzzle in a web page. Each floor of a tower has its walls, stairs and
openings in fixed places. You turn, mirror and restack the floors until stairs meet openings and
every tenant can walk to the street. Then you call the inspector, and watch them go.

If anyone is stranded, you get one more floor to fit in. If everyone gets out, the tower passes and
earns up to three stars. One is for failing no inspection, one for taking no hints, and one for
solving it by eye, which hides who's stranded until the inspector comes.

## Start it

You need Stet, and Node 22.15 or later. Run this in the project's folder, and open
http://127.0.0.1:8080. Stet's pages are experimental, and this one has only been tried in Chromium.

    stet run

## Pass the Gatehouse

Your first visit opens at the Gatehouse, whose floors are Lobby, Coral and Teal from the ground up.
The page says "1 of 5 can reach the street". Point at one of a floor's buttons to see its name.

1. Click **Move Teal down**, the arrow under Teal's name.
2. Click **Mirror Coral**, one of the round buttons to the right of that floor.
3. Click **Turn Coral counterclockwise**. The page now says "5 of 5 can reach the street".
4. Click **Call the inspector**, and watch the tenants walk out.

The certificate says "Passed", with two stars. To earn the third, turn on **Solve by eye** before
your first move. **Next tower** takes you on, and `?` lists the keys.

## What's proved, and what's only tested

The proofs are about the answers that the game works out, and hold for a tower of any height. These
are the main rules that are proved:

- A stair connects just when it ends at an opening in the same cell of the next floor.
- The stranded list holds precisely the tenants who have no route out, and an inspection passes just
  when there are none.
- Every tower has an arrangement that lets everyone out, however many floors have been added.
- No move loses or doubles a floor.
- A tower keeps the stars of its best pass. Playing never lowers them, and a pass changes no other
  tower's.

The others are marked **Proved** below. Only the search for routes is also proved to finish. A rule
that's marked **Checked** is checked as the game runs.

Everything else is only tested. That includes whether the page asks for the right move, shows the
answer and saves it, and also the focus, the wording, the animation and the layout. The speed of
hints was only measured by hand.

## The rules

### Towers

- There are twelve towers, each with exactly one solution, and random ones of 4, 6 or 8 floors. A
  random tower may have several solutions, and so may one that has grown.
- A new puzzle is always found, is as tall as was asked, and starts with at most one tenant able to
  get out.
- Choosing a tower again is a fresh start, with just its own floors. No game that's under way is
  given up until you've been asked about it, as it stands then.
- **Proved:** However the floors are arranged, the lobby's first tenant can't get out without
  climbing at least two flights.
- **Checked:** Puzzles and new floors are drawn up at random. One is used only if the tower can be
  solved, needs that climb, and has a stair to its roof. If 200 floors are refused, a one-room attic
  is added, which is proved to pass those checks.

### Stairs, tenants and routes

- A stair that connects is green, and can be walked both ways. A red cross shows where one hits the
  ceiling. The lights are on in each room that has a way out. Pick a name to see a tenant's route.
- **Proved:** Routes are worked out from each floor as it now lies, and its walls, stairs, openings
  and tenants move together.
- **Proved:** No two tenants have the same id, and nobody is listed twice.
- **Proved:** A route never goes through a wall or a ceiling, and it ends at the door just when the
  tenant has a way out. Otherwise it ends as low as they can get, and then as near the door.

### Moves

- Turn or mirror a floor with its round buttons. Drag it in the stack, or use the arrows by its
  name, to restack it.
- A swap, a bolt and an unbolt are each one move like any other, for Undo, Redo, the stars and the
  save. Undo gives back exactly the tower before a move, and Undo and Redo count as moves too.
- A button that would do nothing is disabled, and such a key or drag counts no move.
- A mouse press that begins and ends on the same button of a floor is a click, however it slips in
  between. No press that begins on such a button drags the floor.
- **Proved:** A turn or a mirror goes the way it's named, however the floor lay before. The lobby
  never moves.
- **Checked:** Each move keeps the same floors, leaves the lobby alone, and comes before the pass.

### Bolts

- Any floor can be bolted to the one just below it, whether or not they fit, by its button or by B.
  Floors that are bolted together are a block, which turns, mirrors and moves as one, in one move.
- Up and down go past the whole of the next block or loose floor, and a drag carries the whole
  block.
- A block that includes the lobby is fixed. It can be unbolted, but not turned, mirrored, moved or
  passed.
- In play, a bolt goes only by Unbolt, Undo, Redo or a hint. Bolts can't change during the
  inspector's visit or after a pass, and have no say in who's stranded or in the verdict.
- **Proved:** Floors that are bolted together are directly on each other, and for as long as that
  bolt is in, the same stairs connect between them.
- **Proved:** A turn or a mirror changes its whole block, and nothing else. A block that's moved
  never lands inside another. None of these changes a bolt, or disturbs the lobby's block.
- **Proved:** Bolting or unbolting changes that one bolt, and moves no floor. A new game has no
  bolts, and only a move or a hint changes them, so an inspection keeps them.

### Swaps

- In Plans, every floor but the lobby has a button that swaps it with the chosen floor, such as
  "Swap Rose with Coral". The floor whose button was pressed is then the chosen one. There's no key
  for it, and the stack has no such button.
- The button is disabled if either floor is bolted to another, above or below. It's also disabled on
  the chosen floor, and on every floor while the lobby is chosen, and is then just "Swap Rose".
- **Proved:** In play, any two floors can be swapped, however far apart and across any block, unless
  one of them is the lobby or has a bolt. They trade levels, and nothing else changes, so no floor
  is turned or mirrored, and no bolt goes.

### Hints

- A hint puts right the lowest floor that differs from a solution, whatever is bolted. Up to eight
  floors, counting the lobby and any added ones, that's the one that takes the fewest hints from the
  tower as it lies.
- At any height, hints alone lead to a pass, and each comes within a second. In Chromium, the
  slowest of 9,000 towers of eight floors took 0.2 seconds, and a tower of 100 floors took 0.1.
- If everyone can get out already, a hint only says so. That isn't a move, and leaves Undo and Redo
  alone.
- A hint says how many bolts it took out, and one Undo brings them back.
- **Proved:** While anyone is stranded, a hint moves one floor, and the others keep their order and
  the way they lie. More floors then match the solution that it leads to, from the ground up. Above
  eight floors that's the game's own solution, which may not be the nearest.
- **Proved:** A hint takes out the bolts of that floor, even if it only turns it. If the floor goes
  between two that are bolted together, their bolt goes too. No other does.
- **Proved:** Up to eight floors, a hint leads to the nearest of the arrangements that pass a quick
  check for a way out. After each hint, the nearest is nearer than before, so hints can't go round
  in circles. That the quick check passes just the solutions is only tested.
- **Checked:** The arrangement that a hint's search finds lets everyone out, by their routes.

### The inspection

- **Proved:** Every tenant sets off, and just those who have a route count as out. That they walk
  along it is only tested.
- **Proved:** A failed inspection adds exactly one floor, on top, and leaves the others as they
  were. A game never loses a floor, and doesn't change once it has passed.
- A new floor has tenants and arrives loose. It may belong at any level, even inside a block, so a
  floor that a hint put right may have to move again. Neither Undo nor a reload takes it away.
- The report never shares the screen with All towers or How to play. It waits until that dialog is
  closed, and the verdict and any new floor stand however long that takes. If a tower is started
  meanwhile, there's no report.
- Once the walk is over, the main button and its note read as they will after the report.

### Stars

- **Proved:** A game starts with three stars. One is lost by failing an inspection, one by a hint,
  and one by having Solve by eye off between the first move and the pass. Nothing else costs one,
  not even seeing who's stranded during the inspector's visit. None comes back.
- **Proved:** A hint costs its star just when it moves a floor, or is taken before the pass while
  the stranded list is hidden. One that moves no floor changes nothing else in the game.
- On the certificate, a screen reader is told "earned" or "missed" after each of the three lines.
- In All towers, a tower that has passed is lit, and a screen reader is told its stars, as in "The
  Gatehouse, 3 stars". One that has never passed has its bare name.

### Stack and Plans

- Two buttons switch how the tower is shown. Stack, the exploded view, is the default. Plans shows
  every floor from above, in reading order from the lobby up, with the same buttons and keys. Both
  show the same tower, and solving by eye hides as much in one as in the other.
- Switching isn't a move, and changes nothing in the game, in this tab or another. The choice
  outlasts a reload and a change of tower, and all tabs share it.
- The inspector's walk always plays in the stack. The two buttons are disabled until the report is
  closed, and then Plans comes back.
- In Plans, a tenant's route is drawn on each floor that it crosses. Its flights are numbered, at
  both ends, in the order that they're walked.
- The plan at the side shows the chosen floor, which is the one that you last touched.
- On every plan, a wall has its floor's color and a dark edge. The color stands out from a dark
  room, and the edge from a lit one, by a contrast of 3 to 1 or more.
- On every plan, a cross stays in its cell and never overlaps a stair. Where the two share a cell,
  both are drawn smaller, in opposite corners of it.

### The focus

- So that a key that's pressed twice by mistake doesn't call the inspector, the focus goes to the
  tower's name. Enter and Space then change nothing until you move it, and the other keys and clicks
  work at once.
- It goes there once a failed report has closed or a tower has been started, even by another tab. It
  also goes there when a tab catches up with a change that it missed, and when How to play would
  hand it back to Call the inspector. "Limits" has the one exception.

### Saving

- The browser keeps your stars and the one game that you're playing, with its bolts. A save from the
  first version is still read, and one from before there were bolts has none.
- If a tab has missed a change that was made in another, your next move there only brings it up to
  date, and no control changes the save that it missed.
- **Checked:** Before each save of the game or the stars, the tab checks that it hasn't missed
  another's. The compiler refuses any other way to save, apart from keeping the choice of view.

### Damaged saves

- Damage to the game, its bolts, the list of stars, an entry in that list, the Solve by eye switch
  or the choice of view costs only that part. A damaged switch is turned off, and a damaged choice
  is Stack. Text that isn't a JSON object has no parts, and is set aside whole.
- An entry is sound if it has a whole number of stars from 0 to 3, and names one of the twelve
  towers. Any other entry is dropped. Whether sound stars, or a game's counts, were earned is taken
  on trust.
- **Proved:** A save can't give a tower more than three stars. If it lists a tower twice, the better
  entry counts.
- **Checked:** A saved game gets the same checks as a new puzzle. Its floors, its tenants' ids and
  any certificate are checked too, and its counts must have room to grow. A game that fails is
  dropped for the first tower. That whatever is read can be played to a pass is only tested.
- **Checked:** Each saved bolt is sound, is listed once, and matches how its two floors lie.
  Otherwise they're all dropped.

### Limits

- A browser that's killed may lose its last few seconds of play.
- A browser has no lock on its storage, so of two saves that are milliseconds apart, one may be
  lost.
- If a tab hears of another's new tower only after play has begun in it, and the inspector isn't
  visiting, its focus stays where it was.
- While a floor is held by a click on its handle, a click on a floor's button only puts the held
  floor down there.

## Working on it

    stet run --watch    # serves the page, and follows your edits
    stet test           # some of the tests need Chromium
    stet prove          # proves the claims
    stet release        # writes the site to site/dist

| In site/src | What it has |
|-|-|
| rules/ | The grid, the tower, its bolts, routes, the puzzle and the search for its nearest solution, with their claims |
| game.stet, progress.stet | One game, and all that's kept between visits, with the claims about hints, inspections and stars |
| damaged_saves.stet | The reading of a save, and the claim about its stars |
| design/ | Proposals for towers and new floors, which the rules then accept or refuse |
| picture/ | The geometry of the stack, the plans and the routes, and the claims about the inspector's walk |
| saving.stet | The browser's storage, and the other tabs |
| state.stet | What the page works out from the game |
| play.stet, keys.stet, advice.stet | What the player can do, the keys for it, and what a hint says |
| dialogs.stet, focus.stet | Which dialog is showing, and when the focus moves |
| attention.stet, inspection.stet, viewpoint.stet | The chosen floor and tenant, the inspector's visit, and Stack or Plans |
| views/ | The markup, with a style sheet for each file |
| player.tests | The helpers that the page tests share |

The tests compare the game with slow models, which have to stay apart from the code that they check.

- paper.tests and bundles.tests model floors and blocks on paper. The rules are compared with them
  over random moves, swaps, hints and inspections. So is the page, on every floor of a tower of
  twelve, in both Stack and Plans.
- nearest_hints.tests searches on paper for the fewest hints, from anywhere in towers of up to five
  floors, and from near a solution in those of up to eight. rules/wings.tests compares the hints'
  quick check with the routes, on 7,000 random towers.
- design/commissions.tests searches each of the twelve towers for its solutions.

After each event in a page test, the stranded list is compared with the search that lights the
rooms. The walls' contrast is worked out from the style sheets, and not from the screen.

The page uses Stet's look, icons, dialog, shortcuts and tooltips, extra/sortable and extra/undo. It
leaves out toasts, because one that gave a hint stayed up after the move or the tower that it was
about. Stack and Plans are the look's segmented buttons and not tabs, whose arrow keys would take
the place of those that turn a floor.
