// A stack of floors, and the moves that rearrange it.
import json { Json }
import ./grid { Pose }
import ./plan { Plan, have_distinct_ids, lies_as }

// Which plan lies at one level, and which way round.
pub data Placement { id: Size, pose: Pose = grid.upright }
Placement is Json

// The lobby has the street door, so it never moves.
pub const lobby = Placement { id: 0 }

// A floor's id is its position in `plans`, and `stack` goes from the ground up.
pub type Tower { pub readonly plans: List<Plan>, pub readonly stack: List<Placement> }
  claim @stack.size == @plans.size and @stack.first() == lobby
  // No floor is ever lost or doubled.
  claim every placed in @stack { placed.id < @plans.size }
  // allow(slow-guard): each floor costs the player a failed inspection, so towers stay small.
  claim every upper in 0..@stack.size {
    every lower in 0..upper { @stack[lower].id != @stack[upper].id }
  }
  // No two tenants have the same id, so no two have the same name.
  claim have_distinct_ids(@plans)

pub Tower is Json

pub fn Tower.new(take lobby_plan: Plan) -> Tower {
  proved require lobby_plan.has_distinct_ids()

  Tower { plans: [lobby_plan], stack: [lobby] }
}

pub fn Tower.height(self) -> Size { @stack.size }

// Whether there's a floor at this level, other than the lobby.
pub fn Tower.is_above_lobby(self, level: Int) -> Bool { 0 < level < @stack.size }

pub fn Tower.level_of(self, id: Int) -> Size? {
  claim every level, placed in @stack { (result == level) == (placed.id == id) }

  @stack.find_where(placed => placed.id == id)
}

// The plans as they now lie, from the ground up.
pub fn Tower.floors(self) -> List<Plan> {
  claim result.size == @stack.size
  claim every level, placed in @stack { lies_as(result[level], @plans[placed.id], placed.pose) }
  claim have_distinct_ids(result)

  @stack.map(placed => @plans[placed.id].posed(placed.pose))
}

// New tenants can be numbered from here.
pub fn Tower.next_tenant_id(self) -> Size {
  claim every plan in @plans {
    every tenant in plan.tenants { tenant.id < result }
  }

  var next: Size = 0
  for plan in @plans {
    for tenant in plan.tenants { next = max(next, tenant.id + 1) }
  }

  next
}

// Puts a new floor on the top.
pub fn Tower.add(edit self, take plan: Plan) {
  proved require plan.has_distinct_ids() and every other in @plans { other.shares_no_id_with(plan) }
  claim @plans == old @plans + [old plan]
  claim @stack == old @stack + [Placement { id: old @plans.size }]

  @stack.push(Placement { id: @plans.size })
  @plans.push(plan)
}

// Turns or mirrors one floor.
pub fn Tower.twist(edit self, level: Int, change: Pose) {
  require @is_above_lobby(level)
  claim @plans == old @plans
  claim every at, was in old @stack {
    @stack[at] == if at == level { Placement { ..was, pose: was.pose.then(change) } } else { was }
  }

  // The change is made to the floor as the player sees it, however it lay before.
  claim lies_as(@floors()[level], old @floors()[level], change)

  @stack[level].pose = @stack[level].pose.then(change)
}

// Takes one floor out, and slides it back in at another level.
pub fn Tower.restack(edit self, from: Int, to: Int) {
  require @is_above_lobby(from) and @is_above_lobby(to)
  claim @plans == old @plans
  claim @stack[to] == old @stack[from]
  claim @stack[..to] + @stack[to + 1..] == old @stack[..from] + old @stack[from + 1..]

  @stack.insert(to, @stack.remove(from))
}

// Two floors trade levels, and each keeps its pose.
pub fn Tower.swap(edit self, first: Int, second: Int) {
  require @is_above_lobby(first) and @is_above_lobby(second)
  claim @plans == old @plans
  claim @stack[first] == old @stack[second] and @stack[second] == old @stack[first]
  claim every level, was in old @stack { level == first or level == second or @stack[level] == was }

  // No floor is turned, mirrored, lost or doubled.
  claim is_permutation(@stack, old @stack)

  @stack.swap(first, second)
}

// The floors in `low..middle` change places with those in `middle..high`.
pub fn Tower.swap_runs(edit self, low: Int, middle: Int, high: Int) {
  require 0 < low <= middle <= high <= @stack.size
  claim @plans == old @plans
  claim every level, was in old @stack { @stack[swapped_level(level, low, middle, high)] == was }

  @stack = @stack[..low] + @stack[middle..high] + @stack[low..middle] + @stack[high..]
}

// Where that takes the floor at this level.
pub spec fn swapped_level(level: Int, low: Int, middle: Int, high: Int) -> Int {
  if low <= level < middle { return level + (high - middle) }
  if middle <= level < high { level - (middle - low) } else { level }
}

// How all of the floors but one lie, from the ground up.
pub spec fn Tower.apart_from(self, id: Int) -> List<Placement> {
  if @level_of(id) is some(level) { @stack[..level] + @stack[level + 1..] } else { @stack }
}

// Brings one floor to this level and this pose.
pub fn Tower.put(edit self, level: Int, wanted: Placement) {
  claim @plans == old @plans and @stack[level] == wanted
  claim @apart_from(wanted.id) == (old self).apart_from(wanted.id)

  @restack(@level_of(wanted.id) else panic("the tower has no such floor"), level)
  @twist(level, @stack[level].pose.inverse().then(wanted.pose))
}
