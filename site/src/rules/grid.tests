test "a turn carries the back left corner to the back right, and a mirror swaps left and right" {
  expect clockwise.apply(Cell { x: 0, y: 0 }) == Cell { x: 4, y: 0 }
  expect clockwise.apply(Cell { x: 1, y: 0 }) == Cell { x: 4, y: 1 }
  expect counterclockwise.apply(Cell { x: 1, y: 0 }) == Cell { x: 0, y: 3 }
  expect mirrored.apply(Cell { x: 1, y: 0 }) == Cell { x: 3, y: 0 }
}

test "the eight poses are all different" {
  expect Set.of(all_poses.map(pose => pose.apply(Cell { x: 1, y: 0 }))).size == 8
}

test "each cell is listed at its own index" {
  for index, cell in all_cells { expect cell.index() == index }
}
