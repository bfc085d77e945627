// The player's tower, together with an arrangement of the same floors that lets everyone out.
import json { Json }
import ./climb { has_climber, needs_climb }
import ./nearest { hints_between, nearest_solution }
import ./residents { all_get_out, stranded }
import ./tower { Tower }

pub fn is_solved(tower: Tower) -> Bool {
  claim result == all_get_out(tower.floors())

  stranded(tower.floors()).is_empty()
}

pub type Puzzle { pub readonly tower: Tower, pub readonly solution: Tower }
  // A complete solution always exists.
  claim @solution.plans == @tower.plans and is_solved(@solution)
  claim has_climber(@solution.plans)
  // This is what those checks mean. They're how a save is tested, and this is what proofs use.
  claim all_get_out(@solution.floors()) and needs_climb(@solution.plans)

pub Puzzle is Json

// The puzzle starts out solved, for its maker to shuffle.
pub fn Puzzle.of(solution: Tower) -> Puzzle? {
  claim (result is not none) == (is_solved(solution) and has_climber(solution.plans))
  claim if result is some(puzzle) { puzzle.tower == solution and puzzle.solution == solution }

  if not is_solved(solution) or not has_climber(solution.plans) { return none }
  Puzzle { tower: solution, solution }
}

pub fn Puzzle.rearrange(edit self, tower: Tower) {
  require tower.plans == @tower.plans
  claim @tower == tower and @solution == old @solution

  @tower = tower
}

// Adds the one new floor that `taller` has, but only if `taller` shows how to solve the result.
pub fn Puzzle.grow(edit self, taller: Tower) -> Bool {
  claim result
    == (taller.height() == old @tower.height() + 1
      and taller.plans.starts_with(old @tower.plans)
      and is_solved(taller)
      and has_climber(taller.plans))
  claim if result { @solution == taller } else { self == old self }

  // The new floor goes on the top, and the player's work stays as it was.
  claim if result {
    @tower.height() == old @tower.height() + 1
      and @tower.stack.starts_with(old @tower.stack)
      and @tower.plans.starts_with(old @tower.plans)
  }

  height = @tower.height()
  if taller.height() != height + 1 or not taller.plans.starts_with(@tower.plans) { return false }
  if not is_solved(taller) or not has_climber(taller.plans) { return false }
  @tower.add(taller.plans[height])
  @solution = taller
  true
}

// A taller tower has too many arrangements to search within a second. The claims below write out
// the 8 that README.md promises, on purpose, so that a slip in this number fails their proofs.
const tallest_searched = 8

// The solution that hints lead to from where the floors now lie.
pub fn Puzzle.goal(self) -> Tower {
  claim result.plans == @tower.plans and is_solved(result)
  claim result == if @tower.height() <= 8 { nearest_solution(@tower) } else { @solution }

  if @tower.height() > tallest_searched { return @solution }
  found = nearest_solution(@tower)
  if not is_solved(found) { panic("the search left someone stranded") }
  found
}

// The tower after one floor has been put right, and the level where that floor now is.
pub data Hint { tower: Tower, level: Size }

// Puts the lowest floor that differs from the goal right.
pub fn Puzzle.hint(self) -> Hint? {
  claim (result is none) == is_solved(@tower)
  claim if result is some(hint) {
    hint.tower.plans == @tower.plans
      and hint.level < @tower.height()
      and @tower.stack[hint.level] != @goal().stack[hint.level]
      and hint.tower.stack[..hint.level + 1] == @goal().stack[..hint.level + 1]
  }

  // It gives away no other floor, and leaves the player's work on them as it was.
  claim if result is some(hint) {
    id = @goal().stack[hint.level].id
    hint.tower.apart_from(id) == @tower.apart_from(id)
  }

  // The nearest solution may change from one hint to the next, but it's always nearer than before.
  claim if result is some(hint)
      and @tower.height() <= 8
      and nearest_solution(hint.tower) returns next {
    hints_between(@tower.stack, @goal().stack) is some(before)
      and hints_between(hint.tower.stack, next.stack) is some(after)
      and after < before
  }

  if is_solved(@tower) { return none }
  goal = @goal()
  var level = 1
  while @tower.stack[level] == goal.stack[level] { level += 1 }

  var tower = copy @tower
  tower.put(level, goal.stack[level])
  proof nearest.one_nearer(
    @tower.stack,
    tower.stack,
    goal.stack,
    level,
    @tower.level_of(goal.stack[level].id) else 0,
  )
  Hint { tower, level }
}
