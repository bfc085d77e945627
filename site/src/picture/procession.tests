import ../game { Game }
import ./trail { point_of }

// How many of the route's spots the trail goes through in order, looking every 5 ms.
fn spots_passed(trail: Trail, route: [Spot]) -> Int {
  var passed = 0, seconds = 0.0
  while passed < route.size and seconds <= trail.seconds() {
    (at, next) = (trail.point_at(seconds), point_of(route[passed]))
    if (at.x - next.x).abs() < 2.0 and (at.y - next.y).abs() < 2.0 { passed += 1 }
    seconds += 0.005
  }

  passed
}

test "everyone walks the whole of their own route, whether or not it leads out" {
  puzzle = Game(each(0, 5, 11)).puzzle
  for tower in [puzzle.tower, puzzle.solution] {
    floors = tower.floors()
    for walker in Procession(floors).walkers {
      route = walk(floors, walker.person.home)
      expect spots_passed(walker.trail, route) == route.size
    }
  }
}
