// Every tower has a tenant in the lobby who can only get out by going up two flights and coming
// down on the other side. That holds if no floor, in any pose, is a way out for them by itself.
import ./grid { Pose, all_poses }
import ./plan { Plan }
import ./routes { Spot, door, has_route, is_route, routes_to }
import ./tower { Tower }

// Whether the lobby and this one floor, in any pose, leave someone at `home` with no route out.
pub spec fn is_no_way_out(lobby: Plan, floor: Plan, home: Spot) -> Bool {
  every pose in all_poses {
    not has_route([lobby.posed(grid.upright), floor.posed(pose)], home, door)
  }
}

// Where the lobby's first tenant lives.
pub spec fn climber_home(plans: [Plan]) -> Spot {
  Spot { level: 0, cell: plans[0].tenants[0].home }
}

pub spec fn needs_climb(plans: [Plan]) -> Bool {
  plans.size > 1
    and plans[0].tenants.size > 0
    and every id in 1..plans.size { is_no_way_out(plans[0], plans[id], climber_home(plans)) }
}

pub fn has_climber(plans: [Plan]) -> Bool {
  claim result == needs_climb(plans)

  lobby = plans.first() else return false
  climber = lobby.tenants.first() else return false
  plans.size > 1 and not has_short_cut(plans, Spot { level: 0, cell: climber.home })
}

fn has_short_cut(plans: [Plan], home: Spot) -> Bool {
  require plans.size > 0
  claim result != every id in 1..plans.size { is_no_way_out(plans[0], plans[id], home) }

  lobby = plans[0].posed(grid.upright)
  for id in 1..plans.size {
    for pose in all_poses {
      if routes_to([copy lobby, plans[id].posed(pose)], door).has(home) { return true }
    }
  }

  false
}

// However the floors are arranged, each of that tenant's routes out comes up to the second floor.
pub proof fn always_climbs(tower: Tower, route: List<Spot>) {
  require needs_climb(tower.plans)
  require is_route(
    tower.floors(),
    route,
    Spot { level: 0, cell: tower.plans[0].tenants[0].home },
    door,
  )
  claim any spot in route { spot.level >= 2 }

  spec floors = tower.floors()
  spec home = route[0]

  // The two lowest floors are no way out by themselves, but a route that stayed low would be one.
  prove not has_route([floors[0], floors[1]], home, door)
  prove if every spot in route { spot.level < 2 } {
    is_route([floors[0], floors[1]], route, home, door)
  }
}
