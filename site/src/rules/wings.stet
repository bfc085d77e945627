// A quick way to tell, a floor at a time from the ground up, whether everyone can get out. It's
// only tested against the routes, which have the last word.
import ./grid { Cell, Pose, all_cells, all_poses }
import ./plan { Plan }
import ./routes { Spot, door, routes_to }
import ./tower { Placement, lobby }

// A room, or several that flights have joined. Its stairs and openings are those on the highest
// floor so far, with a bit for each cell.
pub type Wing { stairs: u32 = 0, openings: u32 = 0, has_tenant: Bool, has_door: Bool }

pub fn Wing.is_stranded(self) -> Bool { @has_tenant and not @has_door }

// The rooms of each floor, each way round.
pub type Layouts = Map<Placement, List<Wing>>

pub fn layouts_of(plans: [Plan]) -> Layouts {
  var layouts = Layouts()
  for id, plan in plans {
    rooms = rooms_of(plan)
    for pose in all_poses {
      layouts[Placement { id, pose }] = rooms.map(room => Wing {
        stairs: bits_of(room.filter(cell => plan.stairs.has(cell)), pose),
        openings: bits_of(room.filter(cell => plan.openings.has(cell)), pose),
        has_tenant: plan.tenants.any(tenant => room.has(tenant.home)),
        has_door: id == lobby.id and room.has(door.cell),
      })
    }
  }

  layouts
}

// This goes by where one can walk, since a save may give two separate rooms the same number.
fn rooms_of(plan: Plan) -> List<List<Cell>> {
  var rooms = List<List<Cell>>()
  for cell in all_cells {
    if rooms.any(room => room.has(cell)) { continue }
    rooms.push(routes_to([copy plan], Spot { level: 0, cell }).keys().map(spot => spot.cell))
  }

  rooms
}

fn bits_of(cells: [Cell], pose: Pose) -> u32 {
  var bits: u32 = 0
  for cell in cells { bits |= u32(1) << pose.apply(cell).index() }
  bits
}

// The wings that lead on upward, once a floor with these rooms is laid on `below`. Returns none if
// that shuts someone in, whatever goes above.
pub fn build_on(below: [Wing], rooms: [Wing]) -> List<Wing>? {
  var wings: List<Wing> = rooms
  for lower in below {
    var joined = Wing { has_tenant: lower.has_tenant, has_door: lower.has_door }
    for wing in wings {
      if wing.openings & lower.stairs == 0 { continue }
      joined.stairs |= wing.stairs
      joined.openings |= wing.openings
      joined.has_tenant = joined.has_tenant or wing.has_tenant
      joined.has_door = joined.has_door or wing.has_door
    }

    wings.retain(wing => wing.openings & lower.stairs == 0)
    wings.push(joined)
  }

  can_lead_out = wings.any(wing => wing.has_door and wing.stairs != 0)
  if wings.any(wing => wing.is_stranded() and (wing.stairs == 0 or not can_lead_out)) {
    return none
  }

  // Two towers then have equal wings if no floor above could tell them apart.
  wings
    .filter(wing => wing.stairs != 0)
    .map(wing => Wing { ..wing, openings: 0 })
    .sorted_by(wing => wing.stairs)
}

// Whether these floors leave nobody stranded, by their wings, when they're laid on `below`.
pub spec fn completes(layouts: Layouts, below: [Wing], floors: [Placement]) -> Bool {
  next = floors.first() else return not below.any(wing => wing.is_stranded())
  rooms = layouts.get(next) else return false
  wings = build_on(below, rooms) else return false
  completes(layouts, wings, floors[1..])
}
