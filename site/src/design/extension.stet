// Designs the floor that a failed inspection adds. It may belong anywhere in the solution, and not
// just on top. These are only proposals, and `Puzzle.grow` decides whether one can be solved.
import random { Rng }
import ../rules/plan { Plan }
import ../rules/puzzle { Puzzle }
import ../rules/tower { Placement, Tower }
import ./drafting { add_roof_stairs, any_pose, empty_floor, is_clear, move_in }

const attempts = 200

// Leaves the puzzle as it was if no floor is found that keeps it solvable.
pub fn extend(edit puzzle: Puzzle, seed: Int) {
  claim puzzle == old puzzle or puzzle.tower.height() == old puzzle.tower.height() + 1
  claim puzzle.tower.stack.starts_with(old puzzle.tower.stack)
  claim puzzle.tower.plans.starts_with(old puzzle.tower.plans)

  var rng = random.new(seed)
  for _ in 0..attempts {
    taller = with_new_floor(edit rng, puzzle.solution) else continue
    if puzzle.grow(taller) { return }
  }

  _ = puzzle.grow(with_attic(edit rng, puzzle.solution))
}

// Slides a floor in at some level. It has openings for the stairs below it, and stairs for the
// openings above, so the floors above are first twisted as one to keep those apart.
fn with_new_floor(edit rng: Rng, solution: Tower) -> Tower? {
  level = rng.between(1, solution.height())
  twist = any_pose(edit rng)
  var tower = copy solution
  for above in level..tower.height() { tower.twist(above, twist) }

  floors = tower.floors()
  var plan = empty_floor(edit rng, rng.between(2, 3))
  plan.openings = copy floors[level - 1].stairs
  if floors.get(level) is some(above) {
    if not above.openings.all(cell => is_clear(plan, cell)) { return none }
    plan.stairs = copy above.openings
  } else {
    add_roof_stairs(edit rng, edit plan)
  }

  slide_in(edit rng, tower, plan, level)
}

// The last resort is one room with one opening, at the top of a stair that led nowhere.
fn with_attic(edit rng: Rng, solution: Tower) -> Tower {
  var plan = empty_floor(edit rng, 1)
  top = solution.height() - 1
  if solution.floors()[top].stairs.first() is some(cell) { plan.openings.push(cell) }
  add_roof_stairs(edit rng, edit plan)
  slide_in(edit rng, solution, plan, top + 1)
}

// The plan is drawn in a random pose, which the solution undoes.
fn slide_in(edit rng: Rng, take tower: Tower, take plan: Plan, level: Int) -> Tower {
  move_in(edit plan, tower.next_tenant_id())
  pose = any_pose(edit rng)
  placement = Placement { id: tower.height(), pose: pose.inverse() }
  tower.add(plan.posed(pose))
  tower.put(level, placement)
  tower
}
