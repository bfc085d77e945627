import ../rules/grid { Cell }
import ./camera { middle_of }

fn is_near(a: Ground, b: Ground) -> Bool { (a.x - b.x).abs() + (a.y - b.y).abs() < 0.001 }

test "a swing starts where the cell was, and ends where it is" (from: Pose, to: Pose, cell: Cell) {
  swing = Swing.between(from, to)
  now = middle_of(to.apply(cell))
  expect is_near(swing.carry(now), middle_of(from.apply(cell)))
  expect is_near(Swing { ..swing, remaining: 0.0 }.carry(now), now)
}

test "halfway through a counterclockwise turn, the front has swung an eighth to the right" {
  swing = Swing { ..Swing.between(grid.upright, grid.counterclockwise), remaining: 0.5 }
  expect is_near(swing.carry(Ground { x: 2.0, y: 0.0 }), Ground { x: 1.4142, y: 1.4142 })
}
