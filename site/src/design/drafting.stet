// The parts from which new floors are drawn up.
import random { Rng }
import ../rules/grid { Cell, Pose, all_cells, all_poses }
import ../rules/plan { Plan, Tenant }
import ../rules/routes { door }

// Each word is a row of cells, and each letter is a room.
const partitions: List<Text> = [
  "aabbb aabbb aabbb aabbb aabbb",
  "aaabb aaabb aaabb bbbbb bbbbb",
  "aabbb aabbb aaabb aaabb aaabb",
  "aaaab aaaab aabbb aabbb aabbb",
  "aaaab aaaab aaaab bbbbb bbbbb",
  "aaaaa aaaaa abbba bbbbb bbbbb",
  "aabbb aabbb aaccc aaccc aaccc",
  "aaabb aaabb aaabb ccccb ccccb",
  "aaabb aaabb ccabb ccccc ccccc",
  "aabbb aabbb aabbb acccc acccc",
  "aaaaa aaaaa bbacc bbccc bbccc",
  "aabbb aabbb ccbbb ccccc ccccc",
]

// Stairs and openings are kept to twelve cells, which any pose maps onto each other. So floors
// often half fit where they don't belong.
pub const sites: List<Cell> = all_cells.filter(
  cell => cell.distance_to(Cell { x: 2, y: 2 }) is 2 | 3 and cell.x != 2 and cell.y != 2
)

pub fn pick<T: Copy>(edit rng: Rng, choices: [T]) -> T { choices[rng.below(choices.size)] }

pub fn any_pose(edit rng: Rng) -> Pose { pick(edit rng, all_poses) }

pub fn room_count(plan: Plan) -> Int { Set.of(plan.rooms).size }

// A floor that has nothing but its walls.
pub fn empty_floor(edit rng: Rng, rooms: Int) -> Plan {
  plans = partitions.map(partitioned).filter(plan => room_count(plan) == rooms)
  pick(edit rng, plans).posed(any_pose(edit rng))
}

fn partitioned(picture: Text) -> Plan {
  Plan { rooms: picture.replace(" ", "").bytes.map(letter => letter - 'a') }
}

pub fn is_clear(plan: Plan, cell: Cell) -> Bool {
  not plan.stairs.has(cell) and not plan.openings.has(cell)
}

pub fn clear_site(edit rng: Rng, plan: Plan) -> Cell? {
  rng.choice(sites.filter(cell => is_clear(plan, cell)))
}

// Gives each room one tenant, numbered from `first_id`. Nobody lives in the lobby's entrance hall.
pub fn move_in(edit plan: Plan, first_id: Size, is_lobby: Bool = false) {
  require plan.tenants.is_empty()
  claim every i, tenant in plan.tenants { tenant.id == first_id + i }
  claim plan == Plan { ..old plan, tenants: plan.tenants }

  for room in 0..room_count(plan) {
    if is_lobby and plan.room_at(door.cell) == room { continue }
    cells = all_cells.filter(cell => plan.room_at(cell) == room)

    // Keeping off the sites means that no stair can ever come up under a tenant.
    middle = cells
        .filter(cell => not sites.has(cell))
        .min_by(cell => cells.sum(other => cell.distance_to(other)))
      else continue
    plan.tenants.push(Tenant { id: first_id + plan.tenants.size, home: middle })
  }
}

// The top floor gets stairs like any other, or it would be plain which floor belongs there.
pub fn add_roof_stairs(edit rng: Rng, edit plan: Plan) {
  claim plan == Plan { ..old plan, stairs: plan.stairs }
  claim if plan.openings.size == 1 { plan.stairs.size > 0 }

  for _ in 0..2 {
    if clear_site(edit rng, plan) is some(cell) { plan.stairs.push(cell) }
  }
}
