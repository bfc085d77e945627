// What's built into one floor. The player can move a floor, but can never change its plan.
import json { Json }
import ./grid { Cell, Pose, side }

pub data Tenant { id: Size, home: Cell }
Tenant is Json

// The number of each cell's room. There's a wall wherever two numbers meet.
pub type Rooms = List<u8> where it.size == side * side

// A stair climbs from its cell to the ceiling, and an opening is a hole in the floor.
pub data Plan {
  rooms: Rooms,
  stairs: List<Cell> = [],
  openings: List<Cell> = [],
  tenants: List<Tenant> = [],
}

Plan is Json

pub fn Plan.room_at(self, cell: Cell) -> u8 { @rooms[cell.index()] }

// The plan as it lies after it's been turned or mirrored.
pub fn Plan.posed(self, pose: Pose) -> Plan {
  // Everything on a floor moves together.
  claim every cell: Cell { result.room_at(pose.apply(cell)) == @room_at(cell) }
  claim every cell: Cell { result.stairs.has(pose.apply(cell)) == @stairs.has(cell) }
  claim every cell: Cell { result.openings.has(pose.apply(cell)) == @openings.has(cell) }
  claim result.tenants.size == @tenants.size
  claim every i, tenant in @tenants {
    result.tenants[i].id == tenant.id and result.tenants[i].home == pose.apply(tenant.home)
  }

  back = pose.inverse()
  Plan {
    rooms: List.filled_by(side * side, index => @room_at(back.apply(grid.cell_at(index)))),
    stairs: @stairs.map(cell => pose.apply(cell)),
    openings: @openings.map(cell => pose.apply(cell)),
    tenants: @tenants.map(tenant => Tenant { id: tenant.id, home: pose.apply(tenant.home) }),
  }
}
