// A route as it's seen: a line across the floors and round the stairs, with the time that a walker
// takes to get to each point. Trails are drawn in the lobby's picture, and reach up from there.
import ../rules/routes { Spot }
import ./camera { Point, middle_of, project, storey }
import ./spiral

const stride_seconds = 0.22
const flight_seconds = 1.4
const points_per_flight = 60

data Waypoint { point: Point, seconds: F64 }

pub type Trail { waypoints: List<Waypoint> } where waypoints.size > 0

pub fn Trail.new(route: [Spot], delay: F64 = 0.0) -> Trail {
  require route.size > 0

  var trail = Trail { waypoints: [Waypoint { point: point_of(route[0]), seconds: delay }] }
  for i in 1..route.size {
    (from, to) = (route[i - 1], route[i])
    if from.level != to.level { trail.climb(from, to) }
    trail.go_to(point_of(to))
  }

  trail
}

pub fn point_of(spot: Spot) -> Point {
  project(middle_of(spot.cell), height: F64(spot.level) * storey)
}

pub fn Trail.go_to(edit self, point: Point, seconds: F64 = stride_seconds) {
  @waypoints.push(Waypoint { point, seconds: @seconds() + seconds })
}

// Follows the handrail, up or down.
fn Trail.climb(edit self, from: Spot, to: Spot) {
  for step in 1..points_per_flight {
    level = F64(from.level) + F64((to.level - from.level) * step) / F64(points_per_flight)
    edge = spiral.edge_at(level * storey)
    point = project(middle_of(from.cell).plus(edge.x, edge.y), height: level * storey)
    @go_to(point, seconds: flight_seconds / F64(points_per_flight))
  }
}

// How long the whole walk takes.
pub fn Trail.seconds(self) -> F64 { @waypoints[@waypoints.size - 1].seconds }

pub fn Trail.point_at(self, seconds: F64) -> Point {
  passed = @waypoints.partition_point(waypoint => waypoint.seconds <= seconds)
  if passed == 0 { return @waypoints[0].point }
  last = @waypoints[passed - 1]
  next = @waypoints.get(passed) else return last.point
  share = (seconds - last.seconds) / (next.seconds - last.seconds)
  Point {
    x: last.point.x + (next.point.x - last.point.x) * share,
    y: last.point.y + (next.point.y - last.point.y) * share,
  }
}
