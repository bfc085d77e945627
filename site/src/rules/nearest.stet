// Searches for the solution that takes the fewest hints to reach. What counts as a solution here is
// up to wings.stet.
import ./tower { Placement, Tower, lobby }
import ./wings { Layouts, Wing, build_on, completes, layouts_of }

// How many hints it takes to bring these floors to `goal`, or none if that has other floors. Each
// level takes one, unless the lowest floor that's left over is right for it already.
pub spec fn hints_between(floors: [Placement], goal: [Placement]) -> Int? {
  claim if result is some(hints) { hints >= 0 }

  next = goal.first() else return if floors.is_empty() { 0 } else { none }
  from = try floors.find_where(placed => placed.id == next.id)
  above = try hints_between(floors[..from] + floors[from + 1..], goal[1..])
  if floors[0] == next { above } else { above + 1 }
}

// Putting right the lowest floor that differs from `goal` leaves one hint fewer to take.
pub proof fn one_nearer(
  was: [Placement],
  now: [Placement],
  goal: [Placement],
  level: Int,
  from: Int,
) {
  require 0 <= level <= from < was.size and level < goal.size
  require was[..level] == goal[..level] and was[level] != goal[level]
  require was[from].id == goal[level].id and every at in 0..from { was[at].id != goal[level].id }
  require now == goal[..level + 1] + was[level..from] + was[from + 1..]
  claim if hints_between(was, goal) is some(hints) { hints_between(now, goal) == hints - 1 }

  if level > 0 {
    one_nearer(was[1..], now[1..], goal[1..], level - 1, from - 1)
  }
}

spec fn looks_solved(tower: Tower) -> Bool { completes(layouts_of(tower.plans), [], tower.stack) }

// The tower has to have a solution.
pub fn nearest_solution(tower: Tower) -> Tower {
  claim result.plans == tower.plans and looks_solved(result)
  claim hints_between(tower.stack, result.stack) is some(fewest) and every other: Tower {
    if other.plans == tower.plans
        and looks_solved(other)
        and hints_between(tower.stack, other.stack) is some(hints) {
      fewest <= hints
    }
  }

  layouts = layouts_of(tower.plans)
  wings = build_on([], layouts[lobby]) else panic("the lobby shuts someone in")
  var known = Map<PartialTower, Completion?>()
  best = nearest_completion(layouts, PartialTower { wings, rest: tower.stack[1..] }, edit known)
    else panic("the tower has no solution")

  var solution = copy tower
  for at, placed in best.floors {
    invariant solution.plans == tower.plans and solution.stack[1..at + 1] == best.floors[..at]
    invariant hints_between(solution.stack[at + 1..], best.floors[at..]) is not none

    solution.put(at + 1, placed)
  }

  solution
}

// All that matters about a tower whose lower floors have been laid: their wings, and the floors
// that are left over, as the player has them.
data PartialTower { wings: List<Wing>, rest: List<Placement> }

// A way to lay those floors that lets everyone out, and how many hints it takes.
data Completion { floors: List<Placement>, hints: Size }

// Tries each floor next, each way round. Many ways lead to the same partial tower, so `known`
// keeps the answer for each.
fn nearest_completion(
  layouts: Layouts,
  partial: PartialTower,
  edit known: Map<PartialTower, Completion?>,
) -> Completion? {
  proved require every other, answer in known { is_nearest(layouts, other, answer) }
  claim every other, answer in known { is_nearest(layouts, other, answer) }
  claim is_nearest(layouts, partial, result)

  if partial.rest.is_empty() {
    if partial.wings.any(wing => wing.is_stranded()) { return none }
    return Completion { floors: [], hints: 0 }
  }

  if known.get(partial) is some(answer) { return answer }
  var best: Completion? = none
  for next, rooms in layouts {
    invariant every other, answer in known { is_nearest(layouts, other, answer) }
    invariant if best is some(completion) { is_completion(layouts, partial, completion) }
    invariant every other: Arrangement {
      if other.floors.size > 0 and not _rest.has(other.floors[0]) {
        is_no_nearer(layouts, partial, other.floors, best)
      }
    }

    from = partial.rest.find_where(placed => placed.id == next.id) else continue
    cost = if partial.rest[0] == next { 0 } else { 1 }
    if best is some(rival) and rival.hints <= cost { continue }
    wings = build_on(partial.wings, rooms) else continue
    taller = PartialTower { wings, rest: partial.rest[..from] + partial.rest[from + 1..] }
    above = nearest_completion(layouts, taller, edit known) else continue
    if best is some(rival) and rival.hints <= cost + above.hints { continue }
    best = Completion { floors: [next] + above.floors, hints: cost + above.hints }
  }

  known[partial] = best
  best
}

// Any floors, in any order and poses. Unlike a list in the running program, this has no limit on
// its length.
spec data Arrangement { floors: List<Placement> }

// `best` is none only if there's no way to complete the tower.
spec fn is_nearest(layouts: Layouts, partial: PartialTower, best: Completion?) -> Bool {
  (if best is some(completion) { is_completion(layouts, partial, completion) })
    and every other: Arrangement { is_no_nearer(layouts, partial, other.floors, best) }
}

spec fn is_completion(layouts: Layouts, partial: PartialTower, completion: Completion) -> Bool {
  completes(layouts, partial.wings, completion.floors)
    and hints_between(partial.rest, completion.floors) == completion.hints
}

spec fn is_no_nearer(
  layouts: Layouts,
  partial: PartialTower,
  other: [Placement],
  best: Completion?,
) -> Bool {
  if completes(layouts, partial.wings, other)
      and hints_between(partial.rest, other) is some(hints) {
    best is some(completion) and completion.hints <= hints
  }
}
