import ../rules/grid { Cell }

fn at(level: Int, x: Int, y: Int) -> Spot { Spot { level, cell: Cell { x, y } } }

test "a walker waits at the start, moves evenly and stays at the end" {
  trail = Trail([at(1, 2, 2), at(1, 3, 2)])
  expect trail.point_at(-1.0).text() == "0.0 -196.0"
  expect trail.point_at(0.11).text() == "27.9 -190.4"
  expect trail.point_at(9.0).text() == "55.7 -184.9"
}

test "a walker on a stair keeps close to its post, and ends on the next floor" {
  trail = Trail([at(2, 2, 2), at(1, 2, 2)])
  for tenths in 0..16 { expect trail.point_at(F64(tenths) / 10.0).x.abs() < 21.0 }
  expect (trail.point_at(0.7).y + 294.0).abs() < 11.0
  expect trail.point_at(trail.seconds()).text() == "0.0 -196.0"
}
