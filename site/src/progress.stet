// All that's kept between visits.
import json { Json }
import ./design/commissions { Number }
import ./game { Game }

// The most stars that a tower in the street has passed with.
pub data Record { number: Number, stars: Size }
Record is Json

pub data Progress { game: Game, records: List<Record> = [], shows_stranded: Bool = true }
pub Progress is Json

// Returns none if the tower has never passed.
pub fn Progress.best_stars(self, number: Number) -> Size? {
  @records.first_where(record => record.number == number)?.stars
}

// Brings the records up to date with the game, after any change.
pub fn Progress.take_note(edit self) {
  if @shows_stranded { @game.note_stranded_shown() }
  if not @game.is_passed { return }
  number = @game.number else return
  stars = max(@game.stars(), @best_stars(number) else 0)
  @records.retain(record => record.number != number)
  @records.push(Record { number, stars })
}
