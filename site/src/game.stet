// One tower's game, from the first move to the certificate.
import json { Json }
import ./design/architect { Brief, Height, design }
import ./design/commissions { Number, commissions }
import ./design/extension
import ./rules/puzzle { Puzzle, is_solved }
import ./rules/tower { Tower }

pub type Game {
  // A tower that was made up on the spot has no number.
  pub readonly number: Number?,
  pub readonly puzzle: Puzzle,
  pub readonly moves: Size = 0,
  pub readonly hints: Size = 0,
  pub readonly failures: Size = 0,
  has_seen_stranded: Bool = false,
  pub readonly is_passed: Bool = false,
}
  // Only a tower that everyone can leave has a certificate.
  claim if @is_passed { is_solved(@puzzle.tower) }

pub Game is Json

pub fn Game.new(number: Number) -> Game {
  Game { number, puzzle: design(commissions[number].brief, commissions[number].seed) }
}

pub fn Game.surprise(height: Height, seed: Int) -> Game {
  Game {
    number: none,
    puzzle: design(Brief { height, three_room_floors: height / 2, decoys: height }, seed),
  }
}

pub fn Game.name(self) -> Text {
  if @number is some(number) { commissions[number].name } else { "The Surprise" }
}

// Whether there's work that would be lost by starting another game.
pub fn Game.is_under_way(self) -> Bool { @moves + @failures > 0 and not @is_passed }

// The next tower in the street, if there is one.
pub fn Game.next_number(self) -> Number? { Number.of(try @number + 1) }

pub fn Game.rearrange(edit self, tower: Tower) {
  require tower.plans == @puzzle.tower.plans and not @is_passed

  @puzzle.rearrange(tower)
  @moves += 1
}

// Puts one floor right, and returns its level. Returns none if the tower is already solved.
pub fn Game.take_hint(edit self) -> Size? {
  hint = try @puzzle.hint()
  @rearrange(hint.tower)
  @hints += 1
  hint.level
}

// The seed decides what the new floor is like, if there has to be one.
pub fn Game.inspect(edit self, seed: Int) {
  claim @is_passed == is_solved(old @puzzle.tower)
  claim if @is_passed { @puzzle == old @puzzle } else { @failures == old @failures + 1 }
  claim @puzzle.tower.height() <= old @puzzle.tower.height() + 1
  claim @puzzle.tower.stack.starts_with(old @puzzle.tower.stack)
  claim @puzzle.tower.plans.starts_with(old @puzzle.tower.plans)

  if is_solved(@puzzle.tower) {
    @is_passed = true
    return
  }

  @failures += 1
  extension.extend(edit @puzzle, seed)
}

// Each of these earns a star on the certificate.
pub table Merit | label: Str {
  first_time    | "Passed at the first call"
  unaided       | "Took no hints"
  by_eye        | "Solved by eye"
}

pub fn Game.has(self, merit: Merit) -> Bool {
  match merit {
    :first_time => @failures == 0
    :unaided => @hints == 0
    :by_eye => not @has_seen_stranded
  }
}

pub fn Game.stars(self) -> Size { Merit.all.count(merit => @has(merit)) }

// Seeing who's stranded gives nothing away before the first move, or after the pass.
pub fn Game.note_stranded_shown(edit self) {
  if @moves > 0 and not @is_passed { @has_seen_stranded = true }
}
