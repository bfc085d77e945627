// One tower's game, from the first move to the certificate.
import json { Json }
import ./design/architect { Brief, Height, design }
import ./design/commissions { Number, commissions }
import ./design/extension
import ./rules/assembly { Assembly, Bolt, all_hold }
import ./rules/attic { has_roof_stair, reaches_roof }
import ./rules/puzzle { Puzzle, is_solved }

pub type Game {
  // A tower that was made up on the spot has no number.
  pub readonly number: Number?,
  pub readonly puzzle: Puzzle,
  pub readonly moves: Size = 0,
  pub readonly hints: Size = 0,
  pub readonly failures: Size = 0,
  has_seen_stranded: Bool = false,
  pub readonly is_passed: Bool = false,
  pub readonly bolts: List<Bolt> = [],
}
  // Floors that are bolted together are directly on each other, and lie as they did when bolted.
  claim all_hold(@bolts, @puzzle.tower)
  // Only a tower that everyone can leave has a certificate.
  claim if @is_passed { is_solved(@puzzle.tower) }
  // There's always somewhere to build the next floor. A save is tested by the first of these.
  claim has_roof_stair(@puzzle.solution.floors())
  claim reaches_roof(@puzzle.solution.floors())
  // No floor is ever taken away again, and no star that's been lost comes back.
  claim every method {
    @puzzle.tower.plans.starts_with(old @puzzle.tower.plans)
      and every merit: Merit { (old self).has(merit) or not @has(merit) }
  }
  // Only a move or a hint changes the bolts.
  claim every method except [rearrange, take_hint] { @bolts == old @bolts }
  // Nothing changes once the certificate is given.
  claim every method {
    if old @is_passed { self == old self }
  }

pub Game is Json

spec fn Game.is_fresh(self) -> Bool {
  @moves == 0 and not @is_passed and @bolts.is_empty() and every merit: Merit { @has(merit) }
}

pub fn Game.new(number: Number) -> Game {
  claim result.number == number and result.is_fresh()

  Game { number, puzzle: design(commissions[number].brief, commissions[number].seed) }
}

pub fn Game.surprise(height: Height, seed: Int) -> Game {
  claim result.number is none and result.is_fresh()

  Game {
    number: none,
    puzzle: design(Brief { height, three_room_floors: height / 2, decoys: height }, seed),
  }
}

pub fn Game.name(self) -> Text {
  if @number is some(number) { commissions[number].name } else { "The Surprise" }
}

pub fn Game.has_begun(self) -> Bool { @moves + @failures > 0 }

// Whether there's work that would be lost by starting another game.
pub fn Game.is_under_way(self) -> Bool { @has_begun() and not @is_passed }

// No amount of play gets near this, and it leaves as much again before a Size runs out.
const highest_count = 1 << 55

// Only a save that's been edited or damaged can fail this.
pub fn Game.has_room_to_count(self) -> Bool {
  [@moves, @hints, @failures].all(count => count <= highest_count)
    and @puzzle.tower.plans.all(plan => plan.tenants.all(tenant => tenant.id <= highest_count))
}

// The next tower in the street, if there is one.
pub fn Game.next_number(self) -> Number? { Number.of(try @number + 1) }

pub fn Game.assembly(self) -> Assembly { Assembly(@puzzle.tower, bolts: @bolts) }

pub fn Game.rearrange(edit self, next: Assembly) {
  require next.tower.plans == @puzzle.tower.plans and not @is_passed
  claim @puzzle.tower == next.tower and @puzzle.solution == old @puzzle.solution
  claim self == Game { ..old self, puzzle: @puzzle, bolts: next.bolts, moves: old @moves + 1 }

  @puzzle.rearrange(next.tower)
  @bolts = next.bolts
  @moves += 1
}

// Puts one floor right, and returns its level. Returns none if the tower is already solved.
pub fn Game.take_hint(edit self, shows_stranded: Bool) -> Size? {
  claim (result is none) == is_solved(old @puzzle.tower)

  // Whoever keeps the star has had no floor moved, and has been told nothing that was hidden.
  claim if @has(:unaided) { @puzzle == old @puzzle and (shows_stranded or @is_passed) }

  // To hear that the tower is solved costs that star alone, and only if the page wasn't showing it.
  claim if result is none {
    self == Game { ..old self, hints: @hints }
      and @hints == old @hints + (if shows_stranded or @is_passed { 0 } else { 1 })
  }

  claim if result is some(level) {
    goal = (old self).puzzle.goal()
    @puzzle.solution == old @puzzle.solution
      and old @puzzle.tower.stack[level] != goal.stack[level]
      and @puzzle.tower.stack[..level + 1] == goal.stack[..level + 1]
  }

  // The other floors keep their order and their poses.
  claim if result is some(level) {
    id = @puzzle.tower.stack[level].id
    @puzzle.tower.apart_from(id) == (old self).puzzle.tower.apart_from(id)
  }

  // It takes out that floor's bolts, and the one that held something else on the floor below it.
  claim if result is some(level) {
    (id, below) = (@puzzle.tower.stack[level].id, @puzzle.tower.stack[level - 1].id)
    every bolt: Bolt {
      @bolts.has(bolt)
        == (old @bolts.has(bolt) and bolt.upper != id and bolt.lower != id and bolt.lower != below)
    }
  }

  // It counts as a move, and costs one star.
  claim if result is not none {
    not @has(:unaided)
      and self == Game {
        ..old self,
        puzzle: @puzzle,
        bolts: @bolts,
        moves: old @moves + 1,
        hints: old @hints + 1,
      }
  }

  hint = @puzzle.hint() else {
    if not shows_stranded and not @is_passed { @hints += 1 }
    return none
  }

  @rearrange(@assembly().after_pulling(hint.tower, hint.level))
  @hints += 1
  hint.level
}

// The seed decides what the new floor is like, if there has to be one.
pub fn Game.inspect(edit self, seed: Int) {
  claim @is_passed == is_solved(old @puzzle.tower)
  claim if @is_passed { self == Game { ..old self, is_passed: true } }
  claim if not @is_passed {
    not @has(:first_time)
      and self == Game { ..old self, puzzle: @puzzle, failures: old @failures + 1 }
  }

  claim if not @is_passed { @puzzle.tower.height() == old @puzzle.tower.height() + 1 }
  claim @puzzle.tower.stack.starts_with(old @puzzle.tower.stack)

  if is_solved(@puzzle.tower) {
    @is_passed = true
    return
  }

  @failures += 1
  extension.extend(edit @puzzle, seed)
}

// Each of these earns a star on the certificate.
pub table Merit | label: Str {
  first_time    | "Passed at the first call"
  unaided       | "Took no hints"
  by_eye        | "Solved by eye"
}

pub fn Game.has(self, merit: Merit) -> Bool {
  match merit {
    :first_time => @failures == 0
    :unaided => @hints == 0
    :by_eye => not @has_seen_stranded
  }
}

pub fn Game.stars(self) -> Size {
  claim result
    == [@failures == 0, @hints == 0, not @has_seen_stranded].count(is_earned => is_earned)

  Merit.all.count(merit => @has(merit))
}

// Seeing who's stranded gives nothing away before the first move, or after the pass.
pub fn Game.note_stranded_shown(edit self) {
  claim @has(:by_eye) == (old @has(:by_eye) and (@moves == 0 or @is_passed))
  claim self == Game { ..old self, has_seen_stranded: @has_seen_stranded }

  if @moves > 0 and not @is_passed { @has_seen_stranded = true }
}
