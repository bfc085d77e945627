import ./rules/grid { Cell }
import ./rules/plan { Plan }
import ./rules/residents { stranded }

test "a failed inspection adds a floor, and the taller tower can still pass" {
  var game = Game(0)
  game.inspect(1)
  expect not game.is_passed and game.failures == 1 and game.puzzle.tower.height() == 4
  game.rearrange(copy game.puzzle.solution)
  game.inspect(2)
  expect game.is_passed and game.failures == 1 and game.puzzle.tower.height() == 4
}

type Level = Int where 1 <= it <= 3
type Move = turn(Level) | mirror(Level) | restack(Level, Level) | call_inspector

// The model shares no code with the rules. It keeps each floor as rows of squares, which it turns
// and mirrors as one would a sheet of paper.
data Square { room: u8, has_stair: Bool, has_opening: Bool, tenants: List<Size> }
type Sheet = List<List<Square>>

fn sheet_of(plan: Plan) -> Sheet {
  List.filled_by(5, y => List.filled_by(5, x => Square {
    room: plan.rooms[y * 5 + x],
    has_stair: plan.stairs.has(Cell { x, y }),
    has_opening: plan.openings.has(Cell { x, y }),
    tenants: plan.tenants.filter(it => it.home == Cell { x, y }).map(it => it.id),
  }))
}

fn turned(sheet: Sheet) -> Sheet { List.filled_by(5, x => sheet.reversed().map(row => row[x])) }

fn flood(sheets: [Sheet], level: Int, x: Int, y: Int, edit reached: Set<(Int, Int, Int)>) {
  if reached.has((level, x, y)) { return }
  reached.add((level, x, y))
  here = sheets[level][y][x]
  for (next_x, next_y) in [(x - 1, y), (x + 1, y), (x, y - 1), (x, y + 1)] {
    if sheets[level].get(next_y)?.get(next_x)?.room == here.room {
      flood(sheets, level, next_x, next_y, edit reached)
    }
  }

  if here.has_stair and level + 1 < sheets.size and sheets[level + 1][y][x].has_opening {
    flood(sheets, level + 1, x, y, edit reached)
  }

  if here.has_opening and level > 0 and sheets[level - 1][y][x].has_stair {
    flood(sheets, level - 1, x, y, edit reached)
  }
}

fn left_behind(sheets: [Sheet]) -> List<Size> {
  var reached = Set<(Int, Int, Int)>(), ids = List<Size>()
  flood(sheets, 0, 2, 4, edit reached)
  for level, sheet in sheets {
    for y, row in sheet {
      for x, square in row {
        if not reached.has((level, x, y)) { ids.extend(square.tenants) }
      }
    }
  }

  ids.sorted()
}

test "the stranded list matches a model on paper, whatever is played" (
  seed: u16,
  moves: [Move; 12],
) {
  var game = Game.surprise(4, seed)
  var sheets = game.puzzle.tower.plans.map(sheet_of)
  for move in moves {
    var tower = copy game.puzzle.tower
    match move {
      :turn(level) => {
        tower.twist(level, grid.clockwise)
        sheets[level] = turned(sheets[level])
      }
      :mirror(level) => {
        tower.twist(level, grid.mirrored)
        sheets[level] = sheets[level].map(row => row.reversed())
      }
      :restack(from, to) => {
        tower.restack(from, to)
        sheets.insert(to, sheets.remove(from))
      }
      :call_inspector => {
        game.inspect(seed)
        expect game.is_passed == left_behind(sheets).is_empty()
        if game.is_passed { return }
        tower = copy game.puzzle.tower
        sheets.push(sheet_of(tower.plans[sheets.size]))
      }
    }

    game.rearrange(tower)
    expect stranded(tower.floors()).map(person => person.id).sorted() == left_behind(sheets)
  }

  expect left_behind(game.puzzle.solution.floors().map(sheet_of)).is_empty()
}
