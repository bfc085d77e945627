// All that's kept between visits.
import json { Json, RawJson }
import ./design/commissions { Number }
import ./game { Game, Merit }

part damaged_saves

// The most stars that a tower in the street has passed with.
pub data Record { number: Number, stars: Size }
Record is Json

pub type Progress {
  pub readonly game: Game,
  records: List<Record> = [],
  pub readonly shows_stranded: Bool = true,
}
  // No tower ever loses its lights or its stars.
  claim every method {
    every number: Number {
      if (old self).best_stars(number) is some(was) {
        @best_stars(number) is some(now) and now >= was
      }
    }
  }

pub Progress is Json

pub fn Progress.new() -> Progress { Progress { game: Game(0) } }

// Returns none if the tower has never passed.
pub fn Progress.best_stars(self, number: Number) -> Size? {
  claim if result is some(stars) {
    any record in @records { record.number == number and record.stars == stars }
  }

  // A damaged save can name a tower twice, and then neither entry hides a better one.
  claim every record in @records {
    if record.number == number { result is some(stars) and stars >= record.stars }
  }

  @records.filter(record => record.number == number).map(record => record.stars).max()
}

// Keeps the game as it now stands, and brings the records up to date with it.
pub fn Progress.take_note(edit self, take game: Game) {
  claim @shows_stranded == old @shows_stranded
  claim @game == as_watched(old game, @shows_stranded)

  // A pass counts for its own tower and no other.
  claim every number: Number {
    if @game.is_passed and @game.number == number {
      @best_stars(number) == max(@game.stars(), (old self).best_stars(number) else 0)
    } else {
      @best_stars(number) == (old self).best_stars(number)
    }
  }

  @game = as_watched(game, @shows_stranded)
  if not @game.is_passed { return }
  number = @game.number else return
  stars = max(@game.stars(), @best_stars(number) else 0)
  @records.retain(record => record.number != number)
  @records.push(Record { number, stars })
}

pub fn Progress.show_stranded(edit self, shows_stranded: Bool) {
  claim @shows_stranded == shows_stranded and @records == old @records
  claim @game == as_watched(old @game, shows_stranded)

  @shows_stranded = shows_stranded
  @game = as_watched(@game, shows_stranded)
}

// The game once the player has looked at it, with the stranded list shown or hidden.
fn as_watched(take game: Game, shows_stranded: Bool) -> Game {
  spec was = old game
  claim if shows_stranded and was.moves > 0 and not was.is_passed {
    (every merit: Merit { result.has(merit) == (was.has(merit) and merit != :by_eye) })
      and result.puzzle == was.puzzle
      and result.bolts == was.bolts
      and result.moves == was.moves
      and result.number == was.number
      and not result.is_passed
  } else {
    result == was
  }

  if shows_stranded { game.note_stranded_shown() }
  game
}
