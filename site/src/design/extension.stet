// Designs the floor that a failed inspection adds. It may belong anywhere in the solution, and not
// just on top. These are only proposals, and `Puzzle.grow` decides whether one can be solved.
import random { Rng }
import ../rules/attic { has_one_opening, has_roof_stair, is_one_room, reaches_roof }
import ../rules/climb { needs_climb }
import ../rules/grid { Cell, side }
import ../rules/plan { Plan }
import ../rules/puzzle { Puzzle }
import ../rules/residents { all_get_out }
import ../rules/tower { Placement, Tower }
import ./drafting { add_roof_stairs, any_pose, empty_floor, is_clear, move_in }

const attempts = 200

// Always adds one floor, and leaves a stair to the roof for the next.
pub fn extend(edit puzzle: Puzzle, seed: Int) {
  proved require reaches_roof(puzzle.solution.floors())
  claim reaches_roof(puzzle.solution.floors())
  claim puzzle.tower.height() == old puzzle.tower.height() + 1
  claim puzzle.tower.stack.starts_with(old puzzle.tower.stack)
  claim puzzle.tower.plans.starts_with(old puzzle.tower.plans)

  var rng = random.new(seed)
  for _ in 0..attempts {
    taller = with_new_floor(edit rng, puzzle.solution) else continue
    if has_roof_stair(taller.floors()) and puzzle.grow(taller) { return }
  }

  _ = puzzle.grow(with_attic(edit rng, puzzle.solution))
}

// Slides a floor in at some level. It has openings for the stairs below it, and stairs for the
// openings above, so the floors above are first twisted as one to keep those apart.
fn with_new_floor(edit rng: Rng, solution: Tower) -> Tower? {
  level = rng.between(1, solution.height())
  twist = any_pose(edit rng)
  var tower = copy solution
  for above in level..tower.height() { tower.twist(above, twist) }

  floors = tower.floors()
  var plan = empty_floor(edit rng, rng.between(2, 3))
  plan.openings = copy floors[level - 1].stairs
  if floors.get(level) is some(above) {
    if not above.openings.all(cell => is_clear(plan, cell)) { return none }
    plan.stairs = copy above.openings
  } else {
    add_roof_stairs(edit rng, edit plan)
  }

  slide_in(edit rng, tower, plan, level)
}

// The last resort is one room with one opening, at the top of a stair that led nowhere.
fn with_attic(edit rng: Rng, solution: Tower) -> Tower {
  proved require all_get_out(solution.floors()) and needs_climb(solution.plans)
  proved require reaches_roof(solution.floors())
  claim result.height() == solution.height() + 1 and result.plans.starts_with(solution.plans)
  claim all_get_out(result.floors())
  claim needs_climb(result.plans)
  claim reaches_roof(result.floors())

  top = solution.height() - 1
  opening = solution.floors()[top].stairs[0]
  var plan = Plan { rooms: List.filled(side * side, u8(0)), openings: [opening] }
  add_roof_stairs(edit rng, edit plan)
  taller = slide_in(edit rng, solution, plan, top + 1)

  // What was built is an attic, on top of the same floors.
  prove taller.floors().starts_with(solution.floors())
  prove is_one_room(taller.floors()[top + 1])
  prove taller.floors()[top + 1].openings.has(opening)
  prove taller.floors()[top + 1].stairs.size > 0
  proof attic.lets_everyone_out(solution.floors(), taller.floors())
  prove has_one_opening(taller.plans[top + 1])
  proof attic.keeps_climb(solution.plans, taller.plans)
  taller
}

// The plan is drawn in a random pose, which the solution undoes.
fn slide_in(edit rng: Rng, take tower: Tower, take plan: Plan, level: Int) -> Tower {
  spec was = old tower
  spec drawn = old plan
  claim result.height() == was.height() + 1 and result.plans.starts_with(was.plans)
  claim if level == was.height() { result.stack.starts_with(was.stack) }
  claim result.stack[level].id == was.height()
  claim every cell: Cell {
    result.floors()[level].room_at(cell) == drawn.room_at(cell)
      and result.floors()[level].stairs.has(cell) == drawn.stairs.has(cell)
      and result.floors()[level].openings.has(cell) == drawn.openings.has(cell)
  }

  move_in(edit plan, tower.next_tenant_id())
  pose = any_pose(edit rng)
  placement = Placement { id: tower.height(), pose: pose.inverse() }
  tower.add(plan.posed(pose))
  tower.put(level, placement)
  tower
}
