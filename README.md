# The Twisting Tower

A puzzle in a web page, drawn in HTML and SVG. Turn, mirror and restack the floors of a tower until
its stairs meet openings and every tenant can walk to the street. Then call the inspector, and watch
them go. If anyone is stranded, you get one more floor.

    stet run --watch    # serves it at http://127.0.0.1:8080, and needs Node 22.15 or later
    stet test           # some of the tests need Chromium
    stet prove          # proves the claims
    stet release        # writes the site to site/dist

It's written in Stet, whose pages are experimental. It has only been tried in Chromium.

## Playing

- Turn or mirror a floor with its round buttons. Drag it in the stack, or use the arrows by its
  name, to restack it. In Plans, it can also be swapped with the chosen floor. The lobby never
  moves. `?` lists the keys.
- A mouse press that begins and ends on the same button of a floor is a click, however it slips in
  between. No press that begins on such a button drags the floor.
- While a floor is held by a click on its handle, a click on a floor's button only puts the held
  floor down there.
- A stair that connects is green, and can be walked both ways. A red cross shows where one hits the
  ceiling. The lights are on in each room that has a way out.
- Pick a tenant's name to see their route. The plan at the side shows the floor you last touched.
- There are twelve towers, and random ones of 4, 6 or 8 floors.
- A hint leads toward whichever solution takes the fewest hints from the tower as it lies, and puts
  right the lowest floor that differs from it. That holds up to eight floors, counting the lobby and
  any added ones. Above eight, it follows the game's own solution, which may not be the nearest. At
  any height, a hint comes within a second, and hints alone lead to a pass.
- If everyone can get out already, a hint only says so, which isn't a move and leaves Undo and Redo
  alone. That counts as a hint while the stranded list is hidden, and is free while it's shown.
- A pass earns a star for each of these: no failed inspection, no hints, and solving by eye, which
  hides who's stranded from your first move until the inspector comes.
- On the certificate, a screen reader is told "earned" or "missed" after each of the three lines.
- In All towers, a tower that has passed is lit, and a screen reader is told its stars, as in "The
  Gatehouse, 3 stars". One that has never passed has its bare name.
- The report never shares the screen with All towers or How to play. It waits until that sheet is
  closed, and the verdict and any new floor stand however long that takes. If a tower is started
  meanwhile, there's no report. Once the walk is over, the main button and its note read as they
  will after the report.
- A key that's pressed twice by mistake never calls the inspector. Once a failed report has closed
  or a tower has been started, even by another tab, the focus is on the tower's name. So Enter and
  Space change nothing until you move it, and the other keys and clicks work at once. The focus also
  goes there when a tab catches up with a change that it missed, and when How to play would hand it
  back to Call the inspector.
- If a tab hears of another's new tower only after play has begun in it, and the inspector isn't
  visiting, its focus stays where it was.
- A new floor arrives on top, but may belong at any level. It can't be undone, and a reload doesn't
  escape it. It may mean that a floor which a hint put right has to move again.
- Undo and Redo count as moves.
- Choosing a tower again is a fresh start, with just its own floors, and three stars to earn.
- The browser keeps your stars and the one game that you're playing. If a tab has missed a change
  that was made in another, your next move there only brings it up to date. No game that's under way
  is given up until you've been asked about it, as it stands then.
- An entry among the saved stars is sound if it names one of the twelve towers, and has a whole
  number of stars from 0 to 3. Sound stars are taken on trust, and if a tower is listed twice, its
  better entry counts. Any other entry is dropped.
- Damage to an entry, the list of stars, the game or the Solve by eye switch costs only that part. A
  damaged switch is turned off. Text that isn't a JSON object has no parts, and is set aside whole.
- A browser has no lock on its storage, so of two saves that are milliseconds apart, one may be
  lost.
- A browser that's killed may lose its last few seconds of play.

### Stack and Plans

- Two buttons switch how the tower is shown. Stack, the exploded view, is the default. Plans shows
  every floor from above, in reading order from the lobby up, with the same buttons and keys,
  and one more button for swapping.
- Both always show the same tower, and solving by eye hides as much in one as in the other.
- In Plans, a tenant's route is drawn on each floor that it crosses. Its flights are numbered, at
  both ends, in the order that they're walked.
- On every plan, the side one too, a wall has its floor's color and a dark edge. The color stands
  out from a dark room, and the edge from a lit one, by a contrast of 3 to 1 or more.
- On every plan, the side one too, a cross never overlaps a stair. Where the two share a cell, both
  are drawn smaller, in opposite corners of it.
- Switching isn't a move, and changes nothing in the game, in this tab or another. The choice
  outlasts a reload and a change of tower, and all tabs share it. A damaged choice is Stack.
- The inspector's walk always plays in the stack. The two buttons are disabled until the report is
  closed, and then Plans comes back.

### Swaps

- In Plans, every floor but the lobby has a button that swaps it with the chosen floor, such as
  "Swap Rose with Coral". There's no key for it, and the stack has no such button.
- The two trade levels, however far apart they are. Each stays turned and mirrored as it was, and
  the other floors stay where they are. The floor whose button was pressed is then the chosen one.
- A swap is one move, like any other for Undo, Redo, the stars and the save.
- On the chosen floor, and on every floor while the lobby is chosen, the button is disabled, and is
  just called "Swap Rose".
- It's also disabled if either floor is bolted to another, above or below. Two loose floors can be
  swapped across any block, and a swap never changes a bolt.

### Bolts

- Any floor can be bolted to the one just below it, whether or not they fit, by its button or by B.
  Bolting and unbolting are moves like any other, for Undo, Redo and the stars.
- Floors that are bolted together are a block. They stay directly on each other, and the same stairs
  connect between them. Turning, mirroring or moving one does that to them all, as one move.
- Up and down go past the whole of the next block or loose floor. A drag carries the whole block,
  and nothing lands inside one.
- A block that includes the lobby is fixed. It can be unbolted, but not turned, mirrored, moved or
  passed. A button that would do nothing is disabled, and such a key or drag counts no move.
- A hint puts the same floor right whatever is bolted. It takes out that floor's bolts, even if it
  only turns it, and the bolt between any two floors that it goes in between. It says how many it
  took, and one Undo brings them back.
- In play, a bolt goes only by Unbolt, Undo, Redo or such a hint. A failed inspection keeps the
  bolts, and its floor arrives loose, though it may belong inside a block. Bolts can't change during
  the inspector's visit, or after a pass.
- Bolts have no say in who's stranded, or in the verdict.
- Bolts are saved with the game, and a new game or an older save has none. If any is damaged, is
  listed twice, or doesn't match how its two floors lie, they're all dropped and the rest is kept.

## The rules it keeps

### Proved

These hold for a tower of any height, and are about the answers that the game works out. Only the
search for routes is also proved to finish. That the page asks for the right move, shows the answer
and saves it is only tested, as is the wording of its messages.

| Rule | Where, in site/src |
|-|-|
| A stair connects just when there's an opening in the same cell of the next floor. | rules/routes.stet |
| The stranded list holds precisely the tenants who have no route out, and the search for routes always ends. | rules/residents.stet, rules/routes.stet |
| No two tenants have the same id, and nobody is listed twice. | rules/tower.stet, rules/residents.stet |
| Routes are worked out from each floor as it now lies. Its walls, stairs, openings and tenants move together. | rules/tower.stet, rules/plan.stet |
| A turn or a mirror goes the way it's named, however the floor lay before. No move loses or doubles a floor, or moves the lobby. | rules/grid.stet, rules/tower.stet |
| Floors that are bolted together are directly on each other, and for as long as that bolt is in, the same stairs connect between them. | rules/assembly.stet, game.stet |
| A turn or a mirror changes its whole block, and nothing else. A block that's moved never lands inside another. None of these changes a bolt, or disturbs the lobby's block. That up and down pass just one block is only tested. | rules/assembly.stet |
| A swap trades the levels of two floors, and changes nothing else, so it never turns, mirrors, loses or doubles one. In play, any two floors can be swapped, unless one of them is the lobby or has a bolt. | rules/assembly.stet, rules/tower.stet |
| Bolting or unbolting changes that one bolt, and moves no floor. | rules/assembly.stet |
| A hint takes out the bolts of the floor that it puts right. If that floor goes between two that are bolted together, their bolt goes too. No other does. | game.stet |
| A new game has no bolts, and only a move or a hint changes them, so an inspection keeps them. | game.stet, progress.stet |
| Every puzzle has an arrangement of its floors that lets everyone out. | rules/puzzle.stet |
| However the floors are arranged, the lobby's first tenant can't get out without climbing at least two flights. | rules/climb.stet |
| A tenant's route never goes through a wall or a ceiling, and it ends at the door just when they have a way out. Otherwise it ends as low as they can get, and then as near the door. | rules/residents.stet |
| Every tenant sets off in an inspection, and just those who have a route count as out. That they walk along it is only tested. | picture/procession.stet |
| An inspection passes just when everyone has a route out. A failure adds exactly one floor, on top, and leaves the others as they were. | game.stet, design/extension.stet, rules/attic.stet |
| A game never loses a floor, and doesn't change once it has passed. | game.stet |
| While anyone is stranded, a hint moves one floor, and the others keep their order and the way they lie. More floors then match the solution that it leads to, counting up from the ground. Above eight floors, that's the game's own. | rules/puzzle.stet, game.stet |
| Up to eight floors, a hint leads to the arrangement that takes the fewest hints, of all that pass a quick check for a way out. After each hint, the nearest of them is nearer than before, so hints can't go round in circles. That the quick check passes just the solutions is only tested. | rules/nearest.stet, rules/puzzle.stet |
| Before the pass, a hint costs "Took no hints" just when it moves a floor, or the stranded list is hidden. One that moves no floor changes nothing else in the game. | game.stet |
| A game starts with three stars. One is lost by failing an inspection, one by such a hint, and one by having Solve by eye off between the first move and the pass. Nothing else costs one, not even seeing who's stranded during the inspector's visit. None comes back. | game.stet, progress.stet |
| A tower keeps the stars of its best pass. Playing never lowers them, and a pass changes no other tower's. | progress.stet |
| A save can't give a tower more than three stars. If it lists a tower twice, the better entry counts. That every sound entry is read is only tested. | progress.stet |

### Checked as it runs

- New puzzles and floors are drawn up at random, and each is checked before it's used: that it can
  be solved, that it needs the climb, and that a stair leads to its roof. If 200 floors are refused,
  a one-room attic is added, which is proved to pass those checks.
- A save gets the same checks when it's read. So do its floors, its tenants' ids and any
  certificate, and its counts must have room to grow. A game that fails is dropped for the first
  tower, and the stars are kept. Whether its counts and stars were earned is taken on trust.
- The arrangement that a hint's search finds is checked to let everyone out, by their routes.
- Each saved bolt is checked to be listed once, and to match how its two floors lie.
- Each move is checked to keep the same floors, to leave the lobby alone, and to come before the
  pass.
- Before each save of the game or the stars, the tab checks that it hasn't missed another's. The
  compiler refuses any other way to save, apart from the function that keeps the choice of view.

### Only tested

- That the page shows what the rules work out. A tower of twelve floors is played on the page and
  in a model that shares no code with the rules. The two are compared on every floor: the lists,
  stairs, crosses, openings, walls, lights, plans, routes' ends and the inspector's report. After
  each event in a page test, the stranded list is also compared with the search that lights the
  rooms.
- That Stack and Plans show the same tower, by comparing both with that model, and that switching
  changes nothing in the game. That the walk plays in the stack.
- That blocks move as bundles of paper do, over random moves, swaps, hints and inspections, and that
  hints then lead to a pass. That damage to the saved bolts or the choice of view costs nothing else.
- That the hints' quick check agrees with the routes, on 7,000 random towers, and so that their
  search always finds a solution. That hints reach a pass in as few as a search on paper can: from
  anywhere in towers of up to five floors, and from near a solution in those of up to eight.
- That a hint comes within a second was only measured, in Chromium. The slowest of 9,000 towers of
  eight floors took 0.2 seconds, and a tower of 100 floors took 0.1.
- That Undo after a swap gives back exactly the tower before it, and that a swap's button is named
  and disabled as it should be.
- That walls stand out by 3 to 1. That's worked out from the style sheets' colors, for every floor's
  color, and not from the screen.
- That no cross on a plan overlaps a stair or leaves its cell, by their boxes in Chromium.
- That each button, key and drag makes its move, even if a click slips, that Undo and Redo work, and
  that solving by eye hides who's stranded.
- That the report waits for an open sheet, and that waiting changes nothing that's saved. What the
  main button reads meanwhile.
- That Enter and Space change nothing, after each way to close a failed report or start a tower.
- That the game and the stars are saved, that a save from the first version is still read, and that
  a reload doesn't take a new floor away.
- That a game isn't given up unasked, and that no control on any screen changes a save that its tab
  has missed.
- That whichever value in a saved game is damaged, the stars are kept, and what's read can be played
  to a pass. That damage to an entry, the list of stars or the switch costs nothing else.
- That a new puzzle is always found, is as tall as was asked, and starts with at most one tenant
  able to get out. That a new floor has tenants, and may belong at any level.
- That each of the twelve towers has exactly one solution, by a search of its arrangements. A random
  tower may have several, and so may one that has grown.
- The names, what a screen reader is told of each tower and each star, the animation and the layout.

## The code

| In site/src | |
|-|-|
| rules/ | The grid, the tower, its bolts, routes, the puzzle and the search for its nearest solution, with their claims |
| design/ | Proposes towers and new floors, which the rules then accept or refuse |
| picture/ | The geometry of the exploded view, and of routes |
| game.stet, progress.stet | One game, and what's saved |
| state.stet, attention.stet, inspection.stet, viewpoint.stet | The page's vars |
| paper.tests, bundles.tests, nearest_hints.tests | The models that the tests compare the rules and the page with |
| views/ | The markup, with a style sheet for each file |

The page uses Stet's look, icons, dialog, shortcuts and tooltips, extra/sortable and extra/undo. It
leaves out toasts, because one that gave a hint stayed up after the move or the tower that it was
about. Stack and Plans are the look's segmented buttons and not tabs, whose arrow keys would take the
place of those that turn a floor.
