import ./plan { Plan }
import ./sketches { horseshoe }

// Six floors, of which those at these levels are bolted to the one below.
fn bolted(levels: [Int]) -> Assembly {
  var six = horseshoe()
  for _ in 0..3 { six.add(Plan { ..six.plans[1], tenants: [] }) }
  var assembly = Assembly(six)
  for level in levels { assembly.toggle_bolt(level) }
  assembly
}

fn order(assembly: Assembly) -> List<Size> { assembly.tower.stack.map(placed => placed.id) }

test "bolts join floors into blocks, and a bolt that's taken out splits its block" {
  var assembly = bolted([2, 3, 5])
  expect assembly.blocks().map(it => (it.bottom, it.top)) == [(0, 0), (1, 3), (4, 5)]
  assembly.toggle_bolt(2)
  expect assembly.blocks().map(it => (it.bottom, it.top)) == [(0, 0), (1, 1), (2, 3), (4, 5)]
}

test "a block turns as one, by any of its floors, and the same stairs connect inside it" {
  var assembly = bolted([2])
  assembly.twist(each(1, 2), grid.clockwise)
  expect assembly.tower.stack.map(placed => placed.pose.turns) == [0, 1, 1, 0, 0, 0]
  floors = assembly.tower.floors()
  expect floors[1].stairs.count(cell => connects(floors, 1, cell)) == 2
}

test "a block or a loose floor goes past the whole of another block" {
  (from, past, wanted) = each(
    (1, 3, [0, 3, 4, 1, 2, 5]),
    (2, 5, [0, 3, 4, 5, 1, 2]),
    (4, 2, [0, 3, 4, 1, 2, 5]),
    (5, 4, [0, 1, 2, 5, 3, 4]),
  )
  var assembly = bolted([2, 4])
  assembly.carry_past(from, past)
  expect order(assembly) == wanted.map(id => Size(id)) and assembly.bolts == bolted([2, 4]).bolts
}

test "the lobby's block can't be moved or passed, and no block can pass itself" {
  assembly = bolted([1, 2, 5])
  expect [-1, 0, 1, 2, 3, 4, 5, 6].filter(level => assembly.is_movable(level)) == [3, 4, 5]
  expect [-1, 0, 1, 2, 3, 4, 5, 6].filter(past => assembly.can_carry_past(4, past)) == [3]
  expect assembly.level_beyond(4, :up) == 6 and assembly.level_beyond(5, :down) == 3
}

test "two loose floors trade levels across a block, and each lies as it did" {
  (first, second) = each((1, 5), (5, 1))
  var assembly = bolted([3])
  assembly.twist(1, grid.clockwise)
  assembly.twist(5, grid.mirrored)
  before = copy assembly
  assembly.swap(first, second)
  expect order(assembly) == [0, 5, 2, 3, 4, 1] and assembly.bolts == before.bolts
  expect assembly.tower.stack[1].pose == grid.mirrored
  expect assembly.tower.stack[5].pose == grid.clockwise
  assembly.swap(first, second)
  expect assembly == before
}

test "no floor is swapped with itself, the lobby or a floor that has a bolt" {
  (bolts, level, partners) = each(
    (List<Int>(), 2, [1, 3, 4, 5][..]),
    ([], 0, []),
    ([1, 4], 2, [5]),
    ([1, 4], 1, []),
    ([1, 4], 3, []),
    ([1, 4], 4, []),
  )
  assembly = bolted(bolts)
  levels = [-1, 0, 1, 2, 3, 4, 5, 6]
  expect levels.filter(other => assembly.can_swap(level, other)) == partners
  expect levels.filter(other => assembly.can_swap(other, level)) == partners
}
