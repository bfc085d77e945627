import ./bundles { Bundles }
import ./paper { Layer, flipped, left_behind, on_paper, sheet_of, turned }
import ./rules/assembly { Way }
import ./rules/grid
import ./rules/residents { stranded }

test "a failed inspection adds a floor, and the taller tower can still pass" {
  var game = Game(0)
  game.inspect(1)
  expect not game.is_passed and game.failures == 1 and game.puzzle.tower.height() == 4
  game.rearrange(Assembly(game.puzzle.solution))
  game.inspect(2)
  expect game.is_passed and game.failures == 1 and game.puzzle.tower.height() == 4
}

type Level = Int where 1 <= it <= 3
type Move = turn(Level) | mirror(Level) | restack(Level, Level) | call_inspector

test "the stranded list matches a model on paper, whatever is played" (
  seed: u16,
  moves: [Move; 12],
) {
  var game = Game.surprise(4, seed)
  var sheets = game.puzzle.tower.plans.map(sheet_of)
  for move in moves {
    var tower = copy game.puzzle.tower
    match move {
      :turn(level) => {
        tower.twist(level, grid.clockwise)
        sheets[level] = turned(sheets[level])
      }
      :mirror(level) => {
        tower.twist(level, grid.mirrored)
        sheets[level] = flipped(sheets[level])
      }
      :restack(from, to) => {
        tower.restack(from, to)
        sheets.insert(to, sheets.remove(from))
      }
      :call_inspector => {
        game.inspect(seed)
        expect game.is_passed == left_behind(sheets).is_empty()
        if game.is_passed { return }
        tower = copy game.puzzle.tower
        sheets.push(sheet_of(tower.plans[sheets.size]))
      }
    }

    game.rearrange(Assembly(tower))
    expect stranded(tower.floors()).map(person => person.id).sorted() == left_behind(sheets)
  }

  expect left_behind(game.puzzle.solution.floors().map(sheet_of)).is_empty()
}

test "a saved game that could be solved, but never built on, isn't read" {
  // These are Coral's stairs, and Coral belongs on top.
  stairs = `"stairs":[{"x":3,"y":0},{"x":4,"y":1}]`
  game = Game(0)
  expect json.try_decode<Game>(json.encode(game)) == game
  expect json.try_decode<Game>(json.encode(game).replace(stairs, `"stairs":[]`)) is none
  expect json.try_decode<Puzzle>(json.encode(game.puzzle).replace(stairs, `"stairs":[]`))
    is not none
}

type Floor = Int where 0 <= it <= 5

type Play =
  | bolt(Floor)
  | bolt_two(Floor, Floor)
  | twist(Floor, is_mirror: Bool)
  | shift(Floor, Way)
  | drag(Floor, Floor)
  | swap(Floor, Floor)
  | hint
  | inspect

// Makes one move, if it's allowed, both in the game and on paper.
fn play(edit game: Game, edit model: Bundles, step: Play) {
  var next = game.assembly()
  ids = model.layers().map(layer => layer.id)
  match step {
    :bolt(level) => if model.toggle(ids[level]) { next.toggle_bolt(level) }
    :bolt_two(a, b) => for level in [a, b] {
      if model.toggle(ids[level]) { next.toggle_bolt(level) }
    }
    :twist(level, is_mirror) => {
      moved = model.twist(ids[level], it => if is_mirror { flipped(it) } else { turned(it) })
      expect next.is_movable(level) == moved
      if moved {
        next.twist(level, if is_mirror { grid.mirrored } else { grid.clockwise })
      }
    }
    :shift(level, way) => {
      moved =
        model.carry(ids[level], model.index_of(ids[level]) + (if way == :up { 1 } else { -1 }))
      expect next.can_carry_past(level, next.level_beyond(level, way)) == moved
      if moved { next.carry_past(level, next.level_beyond(level, way)) }
    }
    :drag(from, past) => {
      moved = model.carry(ids[from], model.index_of(ids[past]))
      expect next.can_carry_past(from, past) == moved
      if moved { next.carry_past(from, past) }
    }
    :swap(first, second) => {
      moved = model.swap(ids[first], ids[second])
      expect next.can_swap(first, second) == moved
      if moved { next.swap(first, second) }
    }
    :hint => {
      goal = game.puzzle.goal()
      if game.take_hint(true) is some(level) { expect level == model.hint(goal) }
      return
    }
    :inspect => {
      game.inspect(1)
      if game.is_passed { return }
      model.all.push([Layer { id: ids.size, sheet: sheet_of(game.puzzle.tower.plans[ids.size]) }])
      return
    }
  }

  game.rearrange(next)
}

const folly = Game(11)

test "bolted floors move as bundles of paper do, and hints still lead to a pass" (
  steps: [Play; 14],
) {
  set_time_limit(120s)
  var game = folly, model = Bundles(folly.puzzle.tower)
  for step in steps[..] + List.filled(steps.size + 6, Play.hint) {
    if game.is_passed { break }
    play(edit game, edit model, step)
    expect on_paper(game.puzzle.tower) == model.layers()
    expect game.bolts.map(bolt => (bolt.upper, bolt.lower)).sorted() == model.bolts().sorted()
  }

  game.inspect(2)
  expect game.is_passed and left_behind(model.layers().map(layer => layer.sheet)).is_empty()
}
