// The shape of a spiral stair, around a post that stands at the picture's origin.
import math { tau }
import ./camera { Ground, line, polygon, project, storey }

const radius = 0.34
const turns_per_storey = 4.0
const tread_count = 9
const tread_rise = 4.0

// How much of a stair is drawn solid. The rest is drawn only if it connects, and as a line.
pub const solid_height = tread_rise * F64(tread_count)

// Where the stair's outer edge is, at some height.
pub fn edge_at(height: F64) -> Ground {
  Ground { x: 0.0, y: radius }.turned(-tau * turns_per_storey * height / storey)
}

pub const treads: List<Text> = List.filled_by(tread_count, tread)

fn tread(index: Int) -> Text {
  height = tread_rise * F64(index)
  arc = [-0.7, 0.0, 0.7].map(
    step => project(edge_at(height + step * tread_rise), height: height + tread_rise)
  )
  polygon(arc + [project(Ground { x: 0.0, y: 0.0 }, height: height + tread_rise)])
}

pub const handrail: Text = line(List.filled_by(81, step => {
  height = solid_height + (storey - solid_height) * F64(step) / 80.0
  project(edge_at(height), height: height)
}))
