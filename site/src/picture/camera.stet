// Turns places on a floor into places in its picture. Every floor has a picture of its own, whose
// origin is the middle of that floor.
import math { tau }
import ../rules/grid { Cell, Pose, side }

// How far each floor's picture is above the last. stack.css gives the rows the same proportions.
pub const storey = 196.0

const cell_width = 60.0
const tilt = 0.5

// The view is a little from the right, at an angle where no cell is straight behind another.
const yaw = 0.38

// A place on a floor, in cells from its middle.
pub data Ground { x: F64, y: F64 }

pub data Point { x: F64, y: F64 }

pub const half_side = F64(side) / 2.0

pub fn middle_of(cell: Cell) -> Ground {
  Ground { x: F64(cell.x) + 0.5 - half_side, y: F64(cell.y) + 0.5 - half_side }
}

pub fn Ground.plus(self, x: F64, y: F64) -> Ground { Ground { x: @x + x, y: @y + y } }

pub fn Ground.turned(self, angle: F64) -> Ground {
  Ground { x: @x * angle.cos() - @y * angle.sin(), y: @x * angle.sin() + @y * angle.cos() }
}

pub fn Ground.toward(self, other: Ground, share: F64) -> Ground {
  @plus((other.x - @x) * share, (other.y - @y) * share)
}

pub fn Ground.posed(self, pose: Pose) -> Ground {
  Ground { x: if pose.is_mirrored { -@x } else { @x }, y: @y }.turned(F64(pose.turns) * tau / 4.0)
}

// `height` is in the picture's units.
pub fn project(ground: Ground, height: F64 = 0.0) -> Point {
  seen = ground.turned(yaw)
  Point { x: seen.x * cell_width, y: seen.y * cell_width * tilt - height }
}

const plan_cell_width = 40.0

// Where a place is on a plan, which is seen from straight above.
pub fn flat(ground: Ground) -> Point {
  Point { x: ground.x * plan_cell_width, y: ground.y * plan_cell_width }
}

pub fn Point.text(self) -> Text { "{@x.to_fixed(1)} {@y.to_fixed(1)}" }

// These two give the data of an SVG path.
pub fn line(points: [Point]) -> Text { "M" + points.map(point => point.text()).join("L") }

pub fn polygon(points: [Point]) -> Text { line(points) + "Z" }
