// The square grid that every floor is drawn on, and the eight ways to lay a floor on it.
import json { Json }

pub const side = 5

pub type Coordinate = Int where 0 <= it < side

// Seen from above with the street at the bottom, x runs to the right and y toward the street.
pub data Cell { x: Coordinate, y: Coordinate }
Cell is Json

pub const all_cells: List<Cell> = List.filled_by(side * side, cell_at)

pub fn cell_at(index: Int) -> Cell { Cell { x: index % side, y: index / side } }

// The cell's position in `all_cells`.
pub fn Cell.index(self) -> Int { @y * side + @x }

pub fn Cell.distance_to(self, other: Cell) -> Int { (@x - other.x).abs() + (@y - other.y).abs() }

pub fn Cell.neighbors(self) -> List<Cell> {
  claim every other: Cell { result.has(other) == (@distance_to(other) == 1) }

  var found = List<Cell>()
  if @y < side - 1 { found.push(Cell { x: @x, y: @y + 1 }) }
  if @x < side - 1 { found.push(Cell { x: @x + 1, y: @y }) }
  if @x > 0 { found.push(Cell { x: @x - 1, y: @y }) }
  if @y > 0 { found.push(Cell { x: @x, y: @y - 1 }) }
  found
}

pub type Turns = Int where 0 <= it < 4

// A plan is first mirrored from left to right, if at all, and then given clockwise quarter turns.
pub data Pose { turns: Turns = 0, is_mirrored: Bool = false }
Pose is Json

pub const upright = Pose {}
pub const clockwise = Pose { turns: 1 }
pub const counterclockwise = Pose { turns: 3 }
pub const mirrored = Pose { is_mirrored: true }

pub const all_poses: List<Pose> = List.filled_by(8, i => Pose { turns: i % 4, is_mirrored: i >= 4 })

// Where a cell of the plan ends up.
pub fn Pose.apply(self, cell: Cell) -> Cell {
  last = side - 1
  x = if @is_mirrored { last - cell.x } else { cell.x }
  match @turns {
    0 => Cell { x, y: cell.y }
    1 => Cell { x: last - cell.y, y: x }
    2 => Cell { x: last - x, y: last - cell.y }
    else => Cell { x: cell.y, y: last - x }
  }
}

// The pose that comes of making `change` to a floor that already lies this way.
pub fn Pose.then(self, change: Pose) -> Pose {
  claim every cell: Cell { result.apply(cell) == change.apply(@apply(cell)) }

  // A mirror makes the earlier turns run the other way.
  earlier = if change.is_mirrored { 4 - @turns } else { @turns }
  Pose { turns: (earlier + change.turns) % 4, is_mirrored: @is_mirrored != change.is_mirrored }
}

pub fn Pose.inverse(self) -> Pose {
  claim every cell: Cell {
    result.apply(@apply(cell)) == cell and @apply(result.apply(cell)) == cell
  }

  if @is_mirrored { self } else { Pose { turns: (4 - @turns) % 4 } }
}

// Seen from above, a clockwise turn takes the back row to the right, and the left column to the
// back. A mirror swaps left and right.
pub proof fn moves_go_as_named(cell: Cell) {
  claim upright.apply(cell) == cell
  claim clockwise.apply(cell).x == side - 1 - cell.y and clockwise.apply(cell).y == cell.x
  claim counterclockwise.apply(clockwise.apply(cell)) == cell
  claim mirrored.apply(cell).x == side - 1 - cell.x and mirrored.apply(cell).y == cell.y
}

// Turning or mirroring a floor never bends it.
pub proof fn poses_are_rigid(pose: Pose, a: Cell, b: Cell) {
  claim pose.apply(a).distance_to(pose.apply(b)) == a.distance_to(b)
}
