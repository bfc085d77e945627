// Everyone's walk toward the door, during an inspection.
import ../rules/plan { Plan }
import ../rules/residents { Resident, residents, walk }
import ../rules/routes { Spot, door, has_route }
import ./camera { Ground, Point, half_side, middle_of, project, storey }
import ./pavement { on_pavement }
import ./trail { Trail }

// In a tall tower, everyone hurries so as to be done in this time.
const longest_seconds = 11.0

pub data Walker { person: Resident, trail: Trail, gets_out: Bool }

pub data Procession { walkers: List<Walker>, pace: F64 }

pub fn Procession.new(floors: [Plan]) -> Procession {
  // Everybody sets off, and just those with a route out reach the street.
  claim result.walkers.map(walker => walker.person) == residents(floors)
  claim every walker in result.walkers {
    walker.gets_out == has_route(floors, walker.person.home, door)
  }

  var walkers = List<Walker>()
  var ends = List<Spot>()
  for person in residents(floors) {
    route = walk(floors, person.home)
    end = route[route.size - 1]
    turn = ends.count(other => other == end)

    // People set off at different times, so that they don't walk inside each other.
    var trail = Trail(route, delay: 0.17 * F64(walkers.size))
    if end == door {
      trail.go_to(on_pavement(0.0, half_side + 0.4), seconds: 0.3)
      trail.go_to(place_outside(turn), seconds: 0.6)
    } else {
      trail.go_to(place_in_huddle(end, turn))
    }

    walkers.push(Walker { person, trail, gets_out: end == door })
    ends.push(end)
  }

  Procession { walkers, pace: max(slowest(walkers) / longest_seconds, 1.0) }
}

fn slowest(walkers: [Walker]) -> F64 {
  var seconds = 0.0
  for walker in walkers { seconds = max(seconds, walker.trail.seconds()) }
  seconds
}

pub fn Procession.seconds(self) -> F64 { slowest(@walkers) / @pace }

// People line up on both sides of the door, in three rows.
fn place_outside(turn: Int) -> Point {
  row = turn / 8 % 3
  along = 0.85 + 0.55 * F64(turn / 2 % 4) + 0.15 * F64(row)
  on_pavement(if turn % 2 == 0 { -along } else { along }, half_side + 0.5 + 0.4 * F64(row))
}

// Those who are stuck in the same cell stand round its middle.
fn place_in_huddle(spot: Spot, turn: Int) -> Point {
  offset = Ground { x: 0.3, y: 0.0 }.turned(F64(turn) * 2.4)
  project(middle_of(spot.cell).plus(offset.x, offset.y), height: F64(spot.level) * storey)
}
