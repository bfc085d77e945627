// A solved tower that has a stair to its roof can always take one more floor: an attic, which is
// one room with one opening at the head of that stair.
import ./climb { climber_home, needs_climb }
import ./grid { Cell, all_poses, upright }
import ./plan { Plan }
import ./routes { Route, Spot, door, has_route, is_a_route, is_route, is_step, routes_to }

// Whether the top floor has a stair, and there's a way out from the foot of the first one.
pub spec fn reaches_roof(floors: [Plan]) -> Bool {
  floors.size > 0
    and floors[floors.size - 1].stairs.size > 0
    and has_route(floors, roof_stair(floors), door)
}

pub fn has_roof_stair(floors: [Plan]) -> Bool {
  claim result == reaches_roof(floors)

  top = floors.last() else return false
  cell = top.stairs.first() else return false
  routes_to(floors, door).has(Spot { level: floors.size - 1, cell })
}

pub spec fn roof_stair(floors: [Plan]) -> Spot {
  Spot { level: floors.size - 1, cell: floors[floors.size - 1].stairs[0] }
}

pub spec fn is_one_room(floor: Plan) -> Bool {
  every a: Cell {
    every b: Cell { floor.room_at(a) == floor.room_at(b) }
  }
}

pub spec fn has_one_opening(floor: Plan) -> Bool {
  every a in floor.openings {
    every b in floor.openings { a == b }
  }
}

// Everyone who could get out still can, and so can anyone in the attic.
pub proof fn lets_everyone_out(floors: [Plan], taller: [Plan]) {
  require reaches_roof(floors) and taller.size == floors.size + 1 and taller.starts_with(floors)
  require is_one_room(taller[floors.size])
    and taller[floors.size].openings.has(roof_stair(floors).cell)
  claim every start: Spot {
    if start.level == floors.size or has_route(floors, start, door) {
      has_route(taller, start, door)
    }
  }

  foot = roof_stair(floors)
  head = Spot { level: floors.size, cell: foot.cell }
  step_first(taller, head, foot)
  prove every start: Spot {
    if start.level == floors.size or has_route(floors, start, door) {
      has_route(taller, start, door)
    }
  } by {
    if start.level == floors.size { crosses_room(taller, start, head) }
  }
}

// An attic spares nobody the climb.
pub proof fn keeps_climb(plans: [Plan], taller: [Plan]) {
  require needs_climb(plans) and taller.size == plans.size + 1 and taller.starts_with(plans)
  require has_one_opening(taller[plans.size])
  claim needs_climb(taller)

  lobby = plans[0].posed(upright)
  attic = taller[plans.size]
  home = climber_home(plans)
  prove all_poses[0] == upright
  prove not has_route([lobby, plans[1].posed(upright)], home, door)
  prove every pose in all_poses { not has_route([lobby, attic.posed(pose)], home, door) } by {
    leads_nowhere(lobby, plans[1].posed(upright), attic.posed(pose), home)
  }
}

// A floor with one opening gives no way out that the lobby lacks.
proof fn leads_nowhere(lobby: Plan, other: Plan, attic: Plan, home: Spot) {
  require home.level == 0 and has_one_opening(attic) and not has_route([lobby, other], home, door)
  claim not has_route([lobby, attic], home, door)

  prove every route: Route { not is_route([lobby, attic], route.spots, home, door) } by {
    if is_route([lobby, attic], route.spots, home, door) {
      is_no_short_cut(lobby, attic, attic.openings.first() else door.cell, other, route.spots)
    }
  }
}

// One step from a spot that has a way out, there's a way out too.
proof fn step_first(floors: [Plan], from: Spot, next: Spot) {
  require is_step(floors, from, next) and has_route(floors, next, door)
  claim has_route(floors, from, door)

  prove every route: Route {
    if is_route(floors, route.spots, next, door) { has_route(floors, from, door) }
  } by {
    is_a_route(floors, Route { spots: [from] + route.spots }, from, door)
  }
}

// In one room, a way out from one cell is a way out from them all.
proof fn crosses_room(floors: [Plan], from: Spot, exit: Spot) {
  require 0 <= from.level < floors.size and exit.level == from.level
  require is_one_room(floors[from.level]) and has_route(floors, exit, door)
  decreases from.cell.distance_to(exit.cell)
  claim has_route(floors, from, door)

  if from != exit {
    next = Spot { ..from, cell: toward(from.cell, exit.cell) }
    crosses_room(floors, next, exit)
    step_first(floors, from, next)
  }
}

fn toward(from: Cell, to: Cell) -> Cell {
  if from.x < to.x { return Cell { ..from, x: from.x + 1 } }
  if from.x > to.x { return Cell { ..from, x: from.x - 1 } }
  if from.y < to.y { return Cell { ..from, y: from.y + 1 } }
  if from.y > to.y { return Cell { ..from, y: from.y - 1 } }
  from
}

// Whoever goes up into an attic comes down where they went up, so it's no better than any floor.
proof fn is_no_short_cut(lobby: Plan, attic: Plan, opening: Cell, other: Plan, route: [Spot]) {
  require every cell in attic.openings { cell == opening }
  require route.size > 0 and is_route([lobby, attic], route, route[0], door)
  claim has_route([lobby, other], below(route[0], opening), door)

  if route.size > 1 {
    is_no_short_cut(lobby, attic, opening, other, route[1..])
    if route[0].level == 0 and route[1].level == 0 {
      step_first([lobby, other], route[0], route[1])
    }
  }
}

spec fn below(spot: Spot, opening: Cell) -> Spot {
  if spot.level == 0 { spot } else { Spot { level: 0, cell: opening } }
}
