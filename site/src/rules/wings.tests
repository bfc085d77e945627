import random { Rng }
import ./plan { Tenant }
import ./residents { stranded }

// This is wilder than any floor that the game draws up, as a save's may be. A room may be in two
// parts or have no tenant, and a stair may stand on an opening. Each pose maps the cells that have
// stairs and openings onto each other, so that many of them meet.
fn any_plan(edit rng: Rng) -> Plan {
  sites = all_cells.filter(cell => cell.x % 2 == 0 and cell.y % 2 == 0)
  (rows, columns) =
    (List.filled_by(5, _ => rng.below(4) / 3), List.filled_by(5, _ => rng.below(4) / 3))
  Plan {
    rooms: all_cells.map(cell => u8(rows[cell.y] + columns[cell.x])),
    stairs: sites.filter(_ => rng.below(3) > 0),
    openings: sites.filter(_ => rng.below(3) > 0),
    tenants: sites.filter(_ => rng.below(6) == 0).map(home => Tenant { id: 0, home }),
  }
}

fn all_out_by_wings(plans: [Plan], stack: [Placement]) -> Bool {
  layouts = layouts_of(plans)
  var wings = List<Wing>()
  for placed in stack { wings = build_on(wings, layouts[placed]) else return false }
  not wings.any(wing => wing.is_stranded())
}

test "the wings leave someone stranded just when the routes do" {
  set_time_limit(120s)
  height = each(2..=8)
  var rng = random.new(height), solved = 0
  for _ in 0..1000 {
    plans = List.filled_by(height, _ => any_plan(edit rng))
    stack = [lobby]
      + List.filled_by(height - 1, at => Placement { id: at + 1, pose: all_poses[rng.below(8)] })
    floors = stack.map(placed => plans[placed.id].posed(placed.pose))
    all_out = stranded(floors).is_empty()
    expect all_out_by_wings(plans, stack) == all_out
    if all_out { solved += 1 }
  }

  // Both answers have come up many times.
  expect 20 < solved < 980
}
