// A floor that's on its way from one pose to another.
import math { tau }
import ../rules/grid { Pose }
import ./camera { Ground }

// `back` would return the floor to the pose it left, and `remaining` runs from 1 down to 0.
pub data Swing { back: Pose = grid.upright, remaining: F64 = 0.0 }

pub fn Swing.between(from: Pose, to: Pose) -> Swing {
  Swing { back: to.inverse().then(from), remaining: 1.0 }
}

// Where to draw, for now, something that will come to rest at `ground`.
pub fn Swing.carry(self, ground: Ground) -> Ground {
  eased = @remaining * @remaining * (3.0 - 2.0 * @remaining)

  // A mirror folds the floor through itself, and a turn takes the shorter way round.
  if @back.is_mirrored { return ground.toward(ground.posed(@back), eased) }
  quarters = if @back.turns == 3 { -1.0 } else { F64(@back.turns) }
  ground.turned(eased * quarters * tau / 4.0)
}
