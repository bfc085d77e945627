// Who can get out, and where each tenant walks when the inspector calls.
import ./plan { Plan }
import ./routes { Spot, door, has_route, is_route, routes_to }

// A tenant, at the spot where their floor now puts their home.
pub data Resident { id: Size, home: Spot }

// Everyone in the tower, from the ground up.
pub fn residents(floors: [Plan]) -> List<Resident> {
  claim every person: Resident {
    result.has(person)
      == (0 <= person.home.level < floors.size and any tenant in floors[person.home.level].tenants {
        tenant.id == person.id and tenant.home == person.home.cell
      })
  }

  var found = List<Resident>()
  for level, floor in floors {
    for tenant in floor.tenants {
      found.push(Resident { id: tenant.id, home: Spot { level, cell: tenant.home } })
    }
  }

  found
}

pub fn stranded(floors: [Plan]) -> List<Resident> {
  // The list holds precisely the tenants who have no route out.
  claim result == residents(floors).filter(person => not has_route(floors, person.home, door))

  exits = routes_to(floors, door)
  residents(floors).filter(person => not exits.has(person.home))
}

// The way that someone walks toward the door. If they can't reach it, they get as low as they can,
// and then as near as they can.
pub fn walk(floors: [Plan], start: Spot) -> List<Spot> {
  // Nobody goes through a wall or a ceiling, and only the stranded stop short.
  claim result.size > 0 and is_route(floors, result, start, result[result.size - 1])
  claim (result.last() == door) == has_route(floors, start, door)

  if routes_to(floors, door).get(start) is some(route) { return route }
  within_reach = routes_to(floors, start).keys()
  nearest = within_reach.min_by(spot => (spot.level, spot.cell.distance_to(door.cell))) else start
  routes_to(floors, nearest)[start]
}

pub data Flights { up: Size, down: Size }

pub fn flights_in(route: [Spot]) -> Flights {
  var flights = Flights { up: 0, down: 0 }
  for i in 1..route.size {
    if route[i].level > route[i - 1].level { flights.up += 1 }
    if route[i].level < route[i - 1].level { flights.down += 1 }
  }

  flights
}
