// A tower with the player's bolts in it, and the moves that carry a block of floors as one.
import json { Json }
import ./grid { Cell, Pose }
import ./routes { connects }
import ./tower { Placement, Tower, swapped_level }

// Holds one floor on another, by their ids. `fit` is how the upper one would lie if the two were
// turned until the lower one was upright.
pub data Bolt { upper: Size, lower: Size, fit: Pose }
Bolt is Json

// The bolt that would hold the floor at this level to the one below, as they now lie.
pub fn bolt_under(tower: Tower, level: Int) -> Bolt {
  (upper, lower) = (tower.stack[level], tower.stack[level - 1])
  Bolt { upper: upper.id, lower: lower.id, fit: upper.pose.then(lower.pose.inverse()) }
}

// Whether its floors are directly on each other, and lie together as they did when it went in.
pub fn Bolt.holds_in(self, tower: Tower) -> Bool {
  any level in 1..tower.height() { self == bolt_under(tower, level) }
}

pub fn all_hold(bolts: [Bolt], tower: Tower) -> Bool {
  every later in 0..bolts.size {
    bolts[later].holds_in(tower) and every earlier in 0..later { bolts[earlier] != bolts[later] }
  }
}

pub type Assembly { pub readonly tower: Tower, pub readonly bolts: List<Bolt> }
  claim all_hold(@bolts, @tower)
  // No move disturbs a floor that's held to the lobby.
  claim every method {
    every level in 0..=(old self).block_at(0).top { @tower.stack[level] == old @tower.stack[level] }
  }

pub fn Assembly.new(take tower: Tower, take bolts: List<Bolt> = []) -> Assembly {
  proved require all_hold(bolts, tower)

  Assembly { tower, bolts }
}

// Whether the floor at this level is bolted to the one below.
pub fn Assembly.is_bolted(self, level: Int) -> Bool {
  0 < level < @tower.height() and @bolts.has(bolt_under(@tower, level))
}

pub fn Assembly.toggle_bolt(edit self, level: Int) {
  require @tower.is_above_lobby(level)
  claim @tower == old @tower
  claim every at: Int {
    @is_bolted(at) == ((old self).is_bolted(at) != (at == level))
  }

  bolt = bolt_under(@tower, level)
  if @bolts.has(bolt) { @bolts.retain(other => other != bolt) } else { @bolts.push(bolt) }
}

// The levels of some floors that are bolted together, or of one that's loose.
pub data Block { bottom: Int, top: Int }

pub fn Block.has(self, level: Int) -> Bool { @bottom <= level <= @top }

pub fn Assembly.block_at(self, level: Int) -> Block {
  require 0 <= level < @tower.height()
  claim result.has(level) and 0 <= result.bottom and result.top < @tower.height()
  claim every at in result.bottom + 1..=result.top { @is_bolted(at) }
  claim not @is_bolted(result.bottom) and not @is_bolted(result.top + 1)

  var bottom = level, top = level
  while @is_bolted(bottom) { bottom -= 1 }
  while @is_bolted(top + 1) { top += 1 }
  Block { bottom, top }
}

// From the ground up, so the first is the lobby's.
pub fn Assembly.blocks(self) -> List<Block> {
  var found = List<Block>()
  for level in 0..@tower.height() {
    if not @is_bolted(level) { found.push(@block_at(level)) }
  }

  found
}

// A block that includes the lobby is fixed.
pub fn Assembly.is_movable(self, level: Int) -> Bool {
  claim result == (level < @tower.height() and any at in 1..=level { not @is_bolted(at) })

  @tower.is_above_lobby(level) and @block_at(level).bottom > 0
}

// Turns or mirrors the whole block that has this level.
pub fn Assembly.twist(edit self, level: Int, change: Pose) {
  require @is_movable(level)
  claim @bolts == old @bolts and @tower.plans == old @tower.plans
  claim every at, was in old @tower.stack {
    is_carried = (old self).block_at(level).has(at)
    @tower.stack[at]
      == if is_carried { Placement { ..was, pose: was.pose.then(change) } } else { was }
  }

  block = @block_at(level)
  var next = copy @tower
  for at in block.bottom..=block.top {
    invariant every other, was in @tower.stack {
      next.stack[other]
        == if block.bottom <= other < at {
          Placement { ..was, pose: was.pose.then(change) }
        } else {
          was
        }
    }

    next.twist(at, change)
  }

  // A bolt's two floors are both in the block, or both outside it.
  prove every at in 1..next.height() {
    if @is_bolted(at) { bolt_under(next, at) == bolt_under(@tower, at) }
  } by {
    twist_keeps_fit(@tower.stack[at].pose, @tower.stack[at - 1].pose, change)
  }

  proof bolts_still_hold(self, next)
  @tower = next
}

proof fn bolts_still_hold(was: Assembly, next: Tower) {
  require next.height() == was.tower.height()
  require every at in 1..next.height() {
    if was.is_bolted(at) { bolt_under(next, at) == bolt_under(was.tower, at) }
  }

  claim all_hold(was.bolts, next)
}

proof fn twist_keeps_fit(upper: Pose, lower: Pose, change: Pose) {
  claim upper.then(change).then(lower.then(change).inverse()) == upper.then(lower.inverse())
}

pub type Way = up | down

// The nearest level that way which is outside this level's block. There may be no floor there.
pub fn Assembly.level_beyond(self, level: Int, way: Way) -> Int {
  match way {
    :up => @block_at(level).top + 1
    :down => @block_at(level).bottom - 1
  }
}

pub fn Assembly.can_carry_past(self, from: Int, past: Int) -> Bool {
  claim result
    == (@is_movable(from)
      and @is_movable(past)
      and any at in min(from, past) + 1..=max(from, past) { not @is_bolted(at) })

  @is_movable(from) and @is_movable(past) and not @block_at(from).has(past)
}

// Carries the block at one level past the whole of the block at another, and any between them.
pub fn Assembly.carry_past(edit self, from: Int, past: Int) {
  require @can_carry_past(from, past)
  spec carried = (old self).block_at(from)
  spec passed = (old self).block_at(past)
  claim @bolts == old @bolts and @tower.plans == old @tower.plans
  claim every level, was in old @tower.stack {
    now = if from < past {
      swapped_level(level, carried.bottom, carried.top + 1, passed.top + 1)
    } else {
      swapped_level(level, passed.bottom, carried.bottom, carried.top + 1)
    }

    @tower.stack[now] == was
  }

  (block, other) = (@block_at(from), @block_at(past))
  if from < past {
    @swap_runs(block.bottom, block.top + 1, other.top + 1)
  } else {
    @swap_runs(other.bottom, block.bottom, block.top + 1)
  }
}

// The tower can be cut and joined again wherever there's no bolt.
fn Assembly.swap_runs(edit self, low: Int, middle: Int, high: Int) {
  require 0 < low <= middle <= high <= @tower.height()
  proved require not @is_bolted(low) and not @is_bolted(middle) and not @is_bolted(high)
  claim @bolts == old @bolts and @tower.plans == old @tower.plans
  claim every level, was in old @tower.stack {
    @tower.stack[swapped_level(level, low, middle, high)] == was
  }

  spec was = @tower
  @tower.swap_runs(low, middle, high)
  prove every at in 1..was.height() {
    if at != low and at != middle and at != high {
      bolt_under(@tower, swapped_level(at, low, middle, high)) == bolt_under(was, at)
    }
  }
}

// Whether there's a floor at this level that can move without taking another along.
fn Assembly.is_loose(self, level: Int) -> Bool {
  @tower.is_above_lobby(level) and not @is_bolted(level) and not @is_bolted(level + 1)
}

// A swap moves just two floors, so it would break any bolt that either of them has.
pub fn Assembly.can_swap(self, first: Int, second: Int) -> Bool {
  claim result
    == (first != second and every level in [first, second] {
      0 < level < @tower.height() and every bolt in @bolts {
        bolt.upper != @tower.stack[level].id and bolt.lower != @tower.stack[level].id
      }
    })

  first != second and @is_loose(first) and @is_loose(second)
}

pub fn Assembly.swap(edit self, first: Int, second: Int) {
  require @can_swap(first, second)
  spec was = old @tower.stack
  claim @bolts == old @bolts and @tower.plans == old @tower.plans
  claim @tower.stack[first] == was[second] and @tower.stack[second] == was[first]
  claim every level, placed in was {
    level == first or level == second or @tower.stack[level] == placed
  }

  @tower.swap(first, second)
}

// The same floors once one of them has been pulled out, and put back at this level of `tower`.
pub fn Assembly.after_pulling(self, tower: Tower, level: Size) -> Assembly {
  proved require tower.plans == @tower.plans and tower.is_above_lobby(level)
  proved require tower.apart_from(tower.stack[level].id) == @tower.apart_from(tower.stack[level].id)
  spec pulled = tower.stack[level].id
  spec below = tower.stack[level - 1].id
  claim result.tower == tower
  claim every bolt: Bolt {
    result.bolts.has(bolt)
      == (@bolts.has(bolt)
        and bolt.upper != pulled
        and bolt.lower != pulled
        and bolt.lower != below)
  }

  id = tower.stack[level].id
  spec from = @tower.level_of(id) else 0
  prove @tower.stack[from].id == id
  prove every at in 0..tower.height() {
    if at != from {
      tower.stack[level_after(at, from, level)] == @tower.stack[at]
    }
  }

  // Two other floors are still directly on each other, unless it went in between them.
  prove every at in 1..tower.height() {
    if at != from and at - 1 != from and @tower.stack[at - 1].id != below {
      level_after(at, from, level) == level_after(at - 1, from, level) + 1
        and bolt_under(tower, level_after(at, from, level)) == bolt_under(@tower, at)
        and bolt_under(@tower, at).holds_in(tower)
    }
  }

  prove every bolt in @bolts {
    if bolt.upper != id and bolt.lower != id { bolt.holds_in(tower) == (bolt.lower != below) }
  }

  Assembly {
    tower,
    bolts: @bolts.filter(bolt => bolt.upper != id and bolt.lower != id and bolt.holds_in(tower)),
  }
}

// Where the floor at this level ends up, when another is moved.
spec fn level_after(level: Int, from: Int, to: Int) -> Int {
  closed_up = if level > from { level - 1 } else { level }
  if closed_up >= to { closed_up + 1 } else { closed_up }
}

// For as long as a bolt is in, the same stairs of its lower floor connect to its upper floor.
// `cell` is on the lower floor's own plan, however that lies.
pub proof fn same_stairs_connect(was: Tower, now: Tower, was_at: Int, now_at: Int, cell: Cell) {
  require was.plans == now.plans and was.is_above_lobby(was_at) and now.is_above_lobby(now_at)
  require bolt_under(was, was_at) == bolt_under(now, now_at)
  claim connects(was.floors(), was_at - 1, was.stack[was_at - 1].pose.apply(cell))
    == connects(now.floors(), now_at - 1, now.stack[now_at - 1].pose.apply(cell))

  bolt_decides(was, was_at, cell)
  bolt_decides(now, now_at, cell)
}

// Whether a stair connects can be read from the bolt and the two plans alone.
proof fn bolt_decides(tower: Tower, level: Int, cell: Cell) {
  require tower.is_above_lobby(level)

  spec bolt = bolt_under(tower, level)
  claim connects(tower.floors(), level - 1, tower.stack[level - 1].pose.apply(cell))
    == (tower.plans[bolt.lower].stairs.has(cell)
      and tower.plans[bolt.upper].openings.has(bolt.fit.inverse().apply(cell)))
}
