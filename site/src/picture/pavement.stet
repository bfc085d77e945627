// The pavement is level with the underside of the lobby's slab.
import ./camera { Ground, Point, project }
import ./walls { slab_depth }

// `x` and `y` are in cells from the middle of the lobby, and `height` is in the picture's units.
pub fn on_pavement(x: F64, y: F64, height: F64 = 0.0) -> Point {
  project(Ground { x, y }, height: height - slab_depth)
}
