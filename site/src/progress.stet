// All that's kept between visits.
import json { Json }
import ./design/commissions { Number }
import ./game { Game }

pub data Progress { game: Game, passed: List<Number> = [] }
pub Progress is Json

// Brings the records up to date with the game.
pub fn Progress.take_note(edit self) {
  if @game.is_passed and @game.number is some(number) and not @passed.has(number) {
    @passed.push(number)
  }
}
