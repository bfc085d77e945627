// Who can get out, and where each tenant walks when the inspector calls.
import ./plan { Plan, Tenant, have_distinct_ids }
import ./routes { Spot, door, has_route, is_route, routes_to }
import ./tower { Tower }

// A tenant, at the spot where their floor now puts their home.
pub data Resident { id: Size, home: Spot }

spec fn lives_in(floors: [Plan], person: Resident) -> Bool {
  0 <= person.home.level < floors.size and is_among(floors[person.home.level].tenants, person)
}

spec fn is_among(tenants: [Tenant], person: Resident) -> Bool {
  any tenant in tenants { tenant.id == person.id and tenant.home == person.home.cell }
}

pub spec fn all_get_out(floors: [Plan]) -> Bool {
  every person: Resident {
    if lives_in(floors, person) { has_route(floors, person.home, door) }
  }
}

// Everyone in the tower, from the ground up.
pub fn residents(floors: [Plan]) -> List<Resident> {
  claim every person: Resident { result.has(person) == lives_in(floors, person) }
  claim if have_distinct_ids(floors) { result.all_distinct(person => person.id) }

  var found = List<Resident>()
  for level, floor in floors {
    invariant if have_distinct_ids(floors) { found.all_distinct(person => person.id) }

    for i, tenant in floor.tenants {
      invariant if have_distinct_ids(floors) { found.all_distinct(person => person.id) }
      invariant every person: Resident {
        found.has(person)
          == ((person.home.level < level and lives_in(floors, person))
            or (person.home.level == level and is_among(floor.tenants[..i], person)))
      }

      found.push(Resident { id: tenant.id, home: Spot { level, cell: tenant.home } })
    }
  }

  found
}

// Nobody is in the tower twice, so nobody is listed twice, or as both stranded and free.
pub proof fn lists_nobody_twice(tower: Tower) {
  claim residents(tower.floors()).all_distinct(person => person.id)
  claim stranded(tower.floors()).all_distinct(person => person.id)
}

pub fn stranded(floors: [Plan]) -> List<Resident> {
  // The list holds precisely the tenants who have no route out.
  claim result == residents(floors).filter(person => not has_route(floors, person.home, door))

  exits = routes_to(floors, door)
  residents(floors).filter(person => not exits.has(person.home))
}

// The way that someone walks toward the door. If they can't reach it, they get as low as they can,
// and then as near as they can.
pub fn walk(floors: [Plan], start: Spot) -> List<Spot> {
  // Nobody goes through a wall or a ceiling, and only the stranded stop short.
  claim result.size > 0 and is_route(floors, result, start, result[result.size - 1])
  claim (result.last() == door) == has_route(floors, start, door)

  // Nowhere that they could have gone is lower, or is as low and nearer to the door.
  spec end = result[result.size - 1]
  claim end == door or every spot: Spot {
    if has_route(floors, spot, start) {
      (end.level, end.cell.distance_to(door.cell)) <= (spot.level, spot.cell.distance_to(door.cell))
    }
  }

  if routes_to(floors, door).get(start) is some(route) { return route }
  within_reach = routes_to(floors, start).keys()
  nearest = within_reach.min_by(spot => (spot.level, spot.cell.distance_to(door.cell))) else start
  routes_to(floors, nearest)[start]
}

pub data Flights { up: Size, down: Size }

pub fn flights_in(route: [Spot]) -> Flights {
  claim result.up == range_list(1, route.size).count(i => route[i].level > route[i - 1].level)
  claim result.down == range_list(1, route.size).count(i => route[i].level < route[i - 1].level)

  var flights = Flights { up: 0, down: 0 }
  for i in 1..route.size {
    if route[i].level > route[i - 1].level { flights.up += 1 }
    if route[i].level < route[i - 1].level { flights.down += 1 }
  }

  flights
}
