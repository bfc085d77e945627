import ./paper { flipped, left_behind, sheet_of, turned }
import ./rules/grid
import ./rules/residents { stranded }

test "a failed inspection adds a floor, and the taller tower can still pass" {
  var game = Game(0)
  game.inspect(1)
  expect not game.is_passed and game.failures == 1 and game.puzzle.tower.height() == 4
  game.rearrange(copy game.puzzle.solution)
  game.inspect(2)
  expect game.is_passed and game.failures == 1 and game.puzzle.tower.height() == 4
}

type Level = Int where 1 <= it <= 3
type Move = turn(Level) | mirror(Level) | restack(Level, Level) | call_inspector

test "the stranded list matches a model on paper, whatever is played" (
  seed: u16,
  moves: [Move; 12],
) {
  var game = Game.surprise(4, seed)
  var sheets = game.puzzle.tower.plans.map(sheet_of)
  for move in moves {
    var tower = copy game.puzzle.tower
    match move {
      :turn(level) => {
        tower.twist(level, grid.clockwise)
        sheets[level] = turned(sheets[level])
      }
      :mirror(level) => {
        tower.twist(level, grid.mirrored)
        sheets[level] = flipped(sheets[level])
      }
      :restack(from, to) => {
        tower.restack(from, to)
        sheets.insert(to, sheets.remove(from))
      }
      :call_inspector => {
        game.inspect(seed)
        expect game.is_passed == left_behind(sheets).is_empty()
        if game.is_passed { return }
        tower = copy game.puzzle.tower
        sheets.push(sheet_of(tower.plans[sheets.size]))
      }
    }

    game.rearrange(tower)
    expect stranded(tower.floors()).map(person => person.id).sorted() == left_behind(sheets)
  }

  expect left_behind(game.puzzle.solution.floors().map(sheet_of)).is_empty()
}

test "a saved game that could be solved, but never built on, isn't read" {
  // These are Coral's stairs, and Coral belongs on top.
  stairs = `"stairs":[{"x":3,"y":0},{"x":4,"y":1}]`
  game = Game(0)
  expect json.try_decode<Game>(json.encode(game)) == game
  expect json.try_decode<Game>(json.encode(game).replace(stairs, `"stairs":[]`)) is none
  expect json.try_decode<Puzzle>(json.encode(game.puzzle).replace(stairs, `"stairs":[]`))
    is not none
}
