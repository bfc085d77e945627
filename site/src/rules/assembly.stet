// A tower with the player's bolts in it, and the moves that carry a block of floors as one.
import json { Json }
import ./grid { Cell, Pose }
import ./routes { connects }
import ./tower { Placement, Tower, swapped_level }

// Holds one floor on another, by their ids. `fit` is how the upper one would lie if the two were
// turned until the lower one was upright.
pub data Bolt { upper: Size, lower: Size, fit: Pose }
Bolt is Json

// The bolt that would hold the floor at this level to the one below, as they now lie.
pub fn bolt_under(tower: Tower, level: Int) -> Bolt {
  (upper, lower) = (tower.stack[level], tower.stack[level - 1])
  Bolt { upper: upper.id, lower: lower.id, fit: upper.pose.then(lower.pose.inverse()) }
}

// Whether its floors are directly on each other, and lie together as they did when it went in.
pub fn Bolt.holds_in(self, tower: Tower) -> Bool {
  any level in 1..tower.height() { self == bolt_under(tower, level) }
}

pub fn all_hold(bolts: [Bolt], tower: Tower) -> Bool {
  every later in 0..bolts.size {
    bolts[later].holds_in(tower) and every earlier in 0..later { bolts[earlier] != bolts[later] }
  }
}

pub type Assembly { pub readonly tower: Tower, pub readonly bolts: List<Bolt> }
  claim all_hold(@bolts, @tower)

pub fn Assembly.new(take tower: Tower, take bolts: List<Bolt> = []) -> Assembly {
  proved require all_hold(bolts, tower)

  Assembly { tower, bolts }
}

// Whether the floor at this level is bolted to the one below.
pub fn Assembly.is_bolted(self, level: Int) -> Bool {
  0 < level < @tower.height() and @bolts.has(bolt_under(@tower, level))
}

pub fn Assembly.toggle_bolt(edit self, level: Int) {
  require @tower.is_movable(level)
  claim @tower == old @tower
  claim every at: Int {
    @is_bolted(at) == ((old self).is_bolted(at) != (at == level))
  }

  bolt = bolt_under(@tower, level)
  if @bolts.has(bolt) { @bolts.retain(other => other != bolt) } else { @bolts.push(bolt) }
}

// The levels of some floors that are bolted together, or of one that's loose.
pub data Block { bottom: Int, top: Int }

pub fn Block.has(self, level: Int) -> Bool { @bottom <= level <= @top }

pub fn Assembly.block_at(self, level: Int) -> Block {
  require 0 <= level < @tower.height()
  claim result.has(level) and 0 <= result.bottom and result.top < @tower.height()
  claim every at in result.bottom + 1..=result.top { @is_bolted(at) }
  claim not @is_bolted(result.bottom) and not @is_bolted(result.top + 1)

  var bottom = level, top = level
  while @is_bolted(bottom) { bottom -= 1 }
  while @is_bolted(top + 1) { top += 1 }
  Block { bottom, top }
}

// From the ground up, so the first is the lobby's.
pub fn Assembly.blocks(self) -> List<Block> {
  var found = List<Block>()
  for level in 0..@tower.height() {
    if not @is_bolted(level) { found.push(@block_at(level)) }
  }

  found
}

// A block that includes the lobby is fixed.
pub fn Assembly.is_movable(self, level: Int) -> Bool {
  claim result == (level < @tower.height() and any at in 1..=level { not @is_bolted(at) })

  @tower.is_movable(level) and @block_at(level).bottom > 0
}

// Turns or mirrors the whole block that has this level.
pub fn Assembly.twist(edit self, level: Int, change: Pose) {
  require @is_movable(level)
  claim @bolts == old @bolts and @tower.plans == old @tower.plans
  claim every at, was in old @tower.stack {
    is_carried = (old self).block_at(level).has(at)
    @tower.stack[at]
      == if is_carried { Placement { ..was, pose: was.pose.then(change) } } else { was }
  }

  block = @block_at(level)
  for at in block.bottom..=block.top { @tower.twist(at, change) }
}

pub type Way = up | down

// The nearest level that way which is outside this level's block. There may be no floor there.
pub fn Assembly.level_beyond(self, level: Int, way: Way) -> Int {
  match way {
    :up => @block_at(level).top + 1
    :down => @block_at(level).bottom - 1
  }
}

pub fn Assembly.can_restack(self, from: Int, past: Int) -> Bool {
  @is_movable(from) and @is_movable(past) and not @block_at(from).has(past)
}

// Carries the block at one level past the whole of the block at another, and any between them.
pub fn Assembly.restack(edit self, from: Int, past: Int) {
  require @can_restack(from, past)
  spec carried = (old self).block_at(from)
  spec passed = (old self).block_at(past)
  claim @bolts == old @bolts and @tower.plans == old @tower.plans
  claim every level, was in old @tower.stack {
    now = if from < past {
      swapped_level(level, carried.bottom, carried.top + 1, passed.top + 1)
    } else {
      swapped_level(level, passed.bottom, carried.bottom, carried.top + 1)
    }

    @tower.stack[now] == was
  }

  (block, other) = (@block_at(from), @block_at(past))
  if from < past {
    @tower.swap_runs(block.bottom, block.top + 1, other.top + 1)
  } else {
    @tower.swap_runs(other.bottom, block.bottom, block.top + 1)
  }
}

// The same floors once one of them has been pulled out and put back, as `tower` shows.
pub fn Assembly.after_pulling(self, id: Size, tower: Tower) -> Assembly {
  Assembly {
    tower,
    bolts: @bolts.filter(bolt => bolt.upper != id and bolt.lower != id and bolt.holds_in(tower)),
  }
}

// For as long as a bolt is in, the same stairs of its lower floor connect to its upper floor.
// `cell` is on the lower floor's own plan, however that lies.
pub proof fn same_stairs_connect(was: Tower, now: Tower, was_at: Int, now_at: Int, cell: Cell) {
  require was.plans == now.plans and was.is_movable(was_at) and now.is_movable(now_at)
  require bolt_under(was, was_at) == bolt_under(now, now_at)
  claim connects(was.floors(), was_at - 1, was.stack[was_at - 1].pose.apply(cell))
    == connects(now.floors(), now_at - 1, now.stack[now_at - 1].pose.apply(cell))
}
