// Where a person can walk. `is_step` and `is_route` say what that means, and the rest of this file
// is proved against them.
import ./grid { Cell, side }
import ./plan { Plan }

// A place to stand. The lobby is level 0.
pub data Spot { level: Int, cell: Cell }

// The cell just inside the street door.
pub const door = Spot { level: 0, cell: Cell { x: 2, y: 4 } }

// A stair leads up only to an opening in exactly the same cell of the next floor.
pub spec fn is_flight(floors: [Plan], foot: Spot, head: Spot) -> Bool {
  0 <= foot.level
    and head.level == foot.level + 1
    and head.level < floors.size
    and head.cell == foot.cell
    and floors[foot.level].stairs.has(foot.cell)
    and floors[head.level].openings.has(head.cell)
}

// One can walk to the next cell, unless there's a wall between the two.
pub spec fn is_stride(floors: [Plan], from: Spot, to: Spot) -> Bool {
  0 <= from.level < floors.size
    and to.level == from.level
    and from.cell.distance_to(to.cell) == 1
    and floors[from.level].room_at(from.cell) == floors[from.level].room_at(to.cell)
}

pub spec fn is_step(floors: [Plan], from: Spot, to: Spot) -> Bool {
  is_stride(floors, from, to) or is_flight(floors, from, to) or is_flight(floors, to, from)
}

pub spec fn is_route(floors: [Plan], route: [Spot], start: Spot, goal: Spot) -> Bool {
  route.size > 0
    and route[0] == start
    and route[route.size - 1] == goal
    and every i in 1..route.size { is_step(floors, route[i - 1], route[i]) }
}

// Unlike a list in the running program, this has no limit on its length.
pub spec data Route { spots: List<Spot> }

pub spec fn has_route(floors: [Plan], start: Spot, goal: Spot) -> Bool {
  any route: Route { is_route(floors, route.spots, start, goal) }
}

pub proof fn is_a_route(floors: [Plan], route: Route, start: Spot, goal: Spot) {
  claim if is_route(floors, route.spots, start, goal) { has_route(floors, start, goal) }
}

// Whether a stair in this cell meets an opening above it.
pub fn connects(floors: [Plan], level: Int, cell: Cell) -> Bool {
  claim result
    == (0 <= level < floors.size - 1
      and floors[level].stairs.has(cell)
      and floors[level + 1].openings.has(cell))

  if level < 0 or level >= floors.size - 1 { return false }
  floors[level].stairs.has(cell) and floors[level + 1].openings.has(cell)
}

fn steps_from(floors: [Plan], spot: Spot) -> List<Spot> {
  claim every next: Spot { result.has(next) == is_step(floors, spot, next) }

  (level, cell) = (spot.level, spot.cell)
  floor = floors.get(level) else return []
  var steps = cell.neighbors()
    .filter(next => floor.room_at(next) == floor.room_at(cell))
    .map(next => Spot { level, cell: next })
  if connects(floors, level - 1, cell) { steps.push(Spot { level: level - 1, cell }) }
  if connects(floors, level, cell) { steps.push(Spot { level: level + 1, cell }) }
  steps
}

// A route to the goal from every spot that has one. The search spreads out from the goal.
pub fn routes_to(floors: [Plan], goal: Spot) -> Map<Spot, List<Spot>> {
  claim every start, route in result { is_route(floors, route, start, goal) }
  claim every start: Spot { result.has(start) == has_route(floors, start, goal) }
  claim terminates

  var routes = Map<Spot, List<Spot>>()
  routes[goal] = [goal]
  var frontier = Deque<Spot>()
  frontier.push_back(goal)
  while frontier.pop_front() is some(spot) {
    // Each spot joins the frontier once, and leaves it once.
    decreases most_spots(floors) - routes.size + frontier.size
    invariant routes.size <= most_spots(floors)
    invariant every known, _ in routes { known == goal or 0 <= known.level < floors.size }
    invariant routes.has(goal) and every waiting in frontier.items() { routes.has(waiting) }
    invariant every known, _ in routes {
      frontier.items().has(known) or is_explored(floors, routes, known)
    }

    steps = steps_from(floors, spot)
    spec done = routes.size - frontier.size
    for i, next in steps {
      invariant routes.size - frontier.size == done
      invariant every known, _ in routes { known == goal or 0 <= known.level < floors.size }
      invariant routes.has(spot) and every waiting in frontier.items() { routes.has(waiting) }
      invariant routes.has(goal) and every step in steps[..i] { routes.has(step) }
      invariant every known, _ in routes {
        known == spot or frontier.items().has(known) or is_explored(floors, routes, known)
      }

      if routes.has(next) { continue }
      routes[next] = [next] + routes[spot]
      frontier.push_back(next)
    }

    proof pigeonhole_in_range(routes.keys(), known => number_of(known, goal), 0, most_spots(floors))
  }

  prove every start: Spot {
    every route: Route {
      if is_route(floors, route.spots, start, goal) { routes.has(start) }
    }
  } by {
    misses_nothing(floors, routes, route.spots, start, goal)
  }

  prove every start, route in routes { has_route(floors, start, goal) } by {
    is_a_route(floors, Route { spots: route }, start, goal)
  }

  routes
}

// The search ends because each spot that it meets has a number of its own, below a limit. The goal
// is counted apart, since it may be outside the tower.
spec fn number_of(spot: Spot, goal: Spot) -> Int {
  if spot == goal { 0 } else { 1 + side * side * spot.level + spot.cell.index() }
}

spec fn most_spots(floors: [Plan]) -> Int { 1 + side * side * floors.size }

spec fn is_explored(floors: [Plan], routes: Map<Spot, List<Spot>>, spot: Spot) -> Bool {
  every next: Spot {
    if is_step(floors, spot, next) { routes.has(next) }
  }
}

// A search that has nothing left to explore has met every route, by induction on its length.
proof fn misses_nothing(
  floors: [Plan],
  routes: Map<Spot, List<Spot>>,
  route: [Spot],
  start: Spot,
  goal: Spot,
) {
  require routes.has(goal) and every known, _ in routes { is_explored(floors, routes, known) }
  claim if is_route(floors, route, start, goal) { routes.has(start) }

  if route.size > 1 and is_route(floors, route, start, goal) {
    misses_nothing(floors, routes, route[1..], route[1], goal)

    // Every step can be walked backward, so exploring the second spot found the first.
    prove is_step(floors, route[1], start)
  }
}
