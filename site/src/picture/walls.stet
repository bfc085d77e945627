// Works out where a plan has walls, and how they look from the camera.
import ../rules/grid { Cell, all_cells }
import ../rules/plan { Plan }
import ./camera { Ground, middle_of, polygon, project }

pub const wall_height = 8.0
pub const slab_depth = 15.0

// One side of the cell `inside`.
pub data Wall { from: Ground, to: Ground, inside: Cell, is_outer: Bool }

pub fn corners_of(cell: Cell) -> List<Ground> {
  middle = middle_of(cell)
  [middle.plus(-0.5, -0.5), middle.plus(0.5, -0.5), middle.plus(0.5, 0.5), middle.plus(-0.5, 0.5)]
}

pub fn walls_of(plan: Plan) -> List<Wall> {
  var walls = List<Wall>()
  for cell in all_cells {
    corners = corners_of(cell)
    for edge, (right, down) in [(0, -1), (1, 0), (0, 1), (-1, 0)] {
      beyond =
        cell.neighbors().first_where(next => next.x == cell.x + right and next.y == cell.y + down)

      // A wall between two rooms is listed once, by the room with the lower number.
      if beyond is some(next) and plan.room_at(next) <= plan.room_at(cell) { continue }
      walls.push(Wall {
        from: corners[edge],
        to: corners[(edge + 1) % 4],
        inside: cell,
        is_outer: beyond is none,
      })
    }
  }

  walls
}

// The side of a wall that can be seen. Only the outside of the building has windows.
pub data Face { outline: Text, window: Text?, inside: Cell, is_shaded: Bool }

// From the back to the front, which is the order to paint them in.
pub fn faces_of(walls: [Wall]) -> List<Face> {
  walls
    .sorted_by(wall => project(wall.from.toward(wall.to, 0.5)).y.to_int_clamped(-999, 999))
    .map(face_of)
}

fn face_of(wall: Wall) -> Face {
  (from, to) = (project(wall.from), project(wall.to))
  is_front = wall.is_outer and faces_camera(wall)
  Face {
    outline: panel(wall, 0.0, if is_front { -slab_depth } else { 0.0 }, wall_height),
    window: if is_front { panel(wall, 0.3, -9.0, 2.0) } else { none },
    inside: wall.inside,
    is_shaded: (to.y - from.y).abs() > (to.x - from.x).abs() / 2.0,
  }
}

// An outer wall faces the camera if its line passes in front of the middle of the floor.
fn faces_camera(wall: Wall) -> Bool {
  (from, to) = (project(wall.from), project(wall.to))
  (from.y * to.x - from.x * to.y) * (to.x - from.x) > 0.0
}

// A rectangle on a wall, which leaves the share `margin` of its length free at each end.
fn panel(wall: Wall, margin: F64, bottom: F64, top: F64) -> Text {
  (left, right) = (wall.from.toward(wall.to, margin), wall.to.toward(wall.from, margin))
  polygon([
    project(left, height: bottom),
    project(right, height: bottom),
    project(right, height: top),
    project(left, height: top),
  ])
}
