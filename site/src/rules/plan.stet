// What's built into one floor. The player can move a floor, but can never change its plan.
import json { Json }
import ./grid { Cell, Pose, side }

pub data Tenant { id: Size, home: Cell }
Tenant is Json

// The number of each cell's room. There's a wall wherever two numbers meet.
pub type Rooms = List<u8> where it.size == side * side

// A stair climbs from its cell to the ceiling, and an opening is a hole in the floor.
pub data Plan {
  rooms: Rooms,
  stairs: List<Cell> = [],
  openings: List<Cell> = [],
  tenants: List<Tenant> = [],
}

Plan is Json

pub fn Plan.room_at(self, cell: Cell) -> u8 {
  // The rooms are listed a row at a time, from the back.
  claim result == @rooms[side * cell.y + cell.x]

  @rooms[cell.index()]
}

pub fn Plan.has_distinct_ids(self) -> Bool {
  every later in 0..@tenants.size {
    every earlier in 0..later { @tenants[earlier].id != @tenants[later].id }
  }
}

pub fn Plan.shares_no_id_with(self, other: Plan) -> Bool {
  @tenants.all(ours => other.tenants.all(theirs => ours.id != theirs.id))
}

// Whether no two tenants have the same id, on one of these floors or on two.
pub fn have_distinct_ids(plans: [Plan]) -> Bool {
  every later in 0..plans.size {
    plans[later].has_distinct_ids()
      and every earlier in 0..later { plans[earlier].shares_no_id_with(plans[later]) }
  }
}

// Whether `floor` is `plan` in this pose. Everything on a floor moves together.
pub spec fn lies_as(floor: Plan, plan: Plan, pose: Pose) -> Bool {
  (every cell: Cell { floor.room_at(pose.apply(cell)) == plan.room_at(cell) })
    and (every cell: Cell { floor.stairs.has(pose.apply(cell)) == plan.stairs.has(cell) })
    and (every cell: Cell {
      floor.openings.has(pose.apply(cell)) == plan.openings.has(cell)
    })
    and floor.tenants.size == plan.tenants.size
    and every i, tenant in plan.tenants {
      floor.tenants[i].id == tenant.id and floor.tenants[i].home == pose.apply(tenant.home)
    }
}

// The plan as it lies after it's been turned or mirrored.
pub fn Plan.posed(self, pose: Pose) -> Plan {
  claim lies_as(result, self, pose)

  back = pose.inverse()
  Plan {
    rooms: List.filled_by(side * side, index => @room_at(back.apply(grid.cell_at(index)))),
    stairs: @stairs.map(cell => pose.apply(cell)),
    openings: @openings.map(cell => pose.apply(cell)),
    tenants: @tenants.map(tenant => Tenant { id: tenant.id, home: pose.apply(tenant.home) }),
  }
}
