# The Twisting Tower

A puzzle in a web page, drawn in HTML and SVG. Turn, mirror and restack the floors of a tower until
its stairs meet openings and every tenant can walk to the street. Then call the inspector, and watch
them go. If anyone is stranded, you get one more floor.

    stet run --watch    # serves it at http://127.0.0.1:8080, and needs Node 22.15 or later
    stet test           # some of the tests need Chromium
    stet release        # writes the site to site/dist

It's written in Stet, whose pages are experimental. It has only been tried in Chromium.

## Playing

- Turn or mirror a floor with the buttons on its right. Drag it, or use the arrows by its name, to
  restack it. The lobby never moves. `?` lists the keys.
- A stair that connects is green, and can be walked both ways. A red cross shows where one hits the
  ceiling. The lights are on in each room that has a way out.
- Pick a tenant's name to see their route. The plan at the side shows the floor you last touched.
- There are twelve towers, and random ones of 4, 6 or 8 floors. A hint puts one floor right.
- A pass earns a star for each of these: no failed inspection, no hints, and solving by eye, which
  hides who's stranded from your first move until the inspector comes.
- A new floor arrives on top, but may belong at any level. It can't be undone, and a reload doesn't
  escape it. Undo and Redo count as moves.
- The browser keeps your stars and the one game that you're playing.

## The rules it keeps

These are proved, for every tower, of the calls that return:

| Rule | Where, in site/src |
|-|-|
| A stair connects just when there's an opening in the same cell of the next floor. | rules/routes.stet |
| The stranded list holds precisely the tenants who have no route out. | rules/residents.stet |
| The route that a tenant is given never goes through a wall or a ceiling, and it ends at the door just when they have a way out. | rules/residents.stet |
| Every puzzle has an arrangement of its floors that lets everyone out. A new floor is checked for that before it's added, and a saved game when it's read. | rules/puzzle.stet |
| However the floors are arranged, a tenant in the lobby can't get out without going up to the second floor above it. Each new puzzle and floor is checked for that too. | rules/climb.stet |
| An inspection passes just when everyone has a route out. A failure adds at most one floor, and leaves the others as they were. | game.stet |
| A floor's walls, stairs, openings and tenants turn together. No move loses or doubles a floor, or moves the lobby. | rules/plan.stet, rules/tower.stet |
| After a hint, more floors agree with the solution, counting up from the ground. | rules/puzzle.stet |

These are only tested:

- That a new puzzle is always found, and that a failed inspection always finds a floor to add. If
  it didn't, the report would say so and the tower would stay as it was.
- That each of the twelve towers has exactly one solution, by a search of its arrangements. A random
  tower may have several, and so may one that has grown.
- That a turn goes the way its button says, and that the rules are given the floors as they lie.
  Random games are compared with a model that shares no code with the rules.
- All that the page draws and says, its controls, the stars and the saving.

## The code

| In site/src | |
|-|-|
| rules/ | The grid, the tower, routes and the puzzle, with their claims |
| design/ | Proposes towers and new floors, which the rules then accept or refuse |
| picture/ | The geometry of the exploded view |
| game.stet, progress.stet | One game, and what's saved |
| state.stet, attention.stet, inspection.stet | The page's vars |
| views/ | The markup, with a style sheet for each file |

The page uses Stet's look, icons, dialog, shortcuts and tooltips, extra/sortable and extra/undo. It
leaves out toasts, because one that gave a hint stayed up after the move or the tower that it was
about.
