// One tower's game, from the first move to the certificate.
import json { Json }
import ./design/architect { design }
import ./design/commissions { commissions }
import ./rules/puzzle { Puzzle }
import ./rules/tower { Tower }

pub type Game {
  // The position in `commissions`.
  pub readonly number: Size,
  pub readonly puzzle: Puzzle,
  pub readonly moves: Size = 0,
}

pub Game is Json

pub fn Game.new(number: Size) -> Game {
  Game { number, puzzle: design(commissions[number].brief, commissions[number].seed) }
}

pub fn Game.rearrange(edit self, tower: Tower) {
  require tower.plans == @puzzle.tower.plans

  @puzzle.rearrange(tower)
  @moves += 1
}
