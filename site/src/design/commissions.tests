import ../rules/grid { all_poses }
import ../rules/plan { Plan }
import ../rules/residents { stranded }
import ../rules/tower { Placement, Tower }
import ./architect { design }

// Tries every floor in every pose at `level`, and goes on upward from each that could work.
fn count_solutions(tower: Tower, level: Int) -> Int {
  if level == tower.height() {
    return if stranded(tower.floors()).is_empty() { 1 } else { 0 }
  }

  var count = 0
  for placed in tower.stack[level..] {
    for pose in all_poses {
      var next = copy tower
      next.put(level, Placement { id: placed.id, pose })
      if could_work(next.floors()[..level + 1]) { count += count_solutions(next, level + 1) }
    }
  }

  count
}

// Whether the floors so far could be finished, given a floor that joined all of their top stairs.
fn could_work(floors: [Plan]) -> Bool {
  roof = Plan { rooms: List.filled(25, u8(0)), openings: floors[floors.size - 1].stairs }
  stranded(floors + [roof]).is_empty()
}

test "each tower of the street has exactly one solution, and has to be restacked for it" {
  set_time_limit(120s)
  commission = commissions[each(0..commissions.size)]
  puzzle = design(commission.brief, commission.seed)
  expect count_solutions(puzzle.tower, 1) == 1
  expect puzzle.tower.stack[1].id != puzzle.solution.stack[1].id
}
