// These change each value in a saved game in turn, as a person or another version might.
import json
import ./game { Game }
import ./progress { Progress }

// The first tower has three stars, the second has two, and the third is being solved by eye.
fn played() -> Progress {
  var progress = Progress()
  progress.show_stranded(false)
  for number in 0..2 {
    var game = Game(number)
    for _ in 0..number { _ = game.take_hint() }
    game.rearrange(copy game.puzzle.solution)
    game.inspect(0)
    progress.take_note(game)
  }

  progress.take_note(Game(2))
  progress
}

// One save for each number, flag and text in the game, with `wrong` in its place.
fn damaged(progress: Progress, wrong: Str) -> List<Text> {
  (save, game) = (json.encode(progress), json.encode(progress.game))
  var saves = List<Text>()
  for colon, byte in game.bytes {
    if byte != ':' or game[colon + 1] is '[' | '{' { continue }
    end = colon + (game.bytes[colon..].find_where(it => it is ',' | '}') else panic("it's JSON"))
    saves.push(save.replace(game, "{game[..colon]}:{wrong}{game[end..]}"))
  }

  saves
}

const wrong_values: List<Text> = ["-1", "0", "3", "12", "true", "null", `""`]

test "whatever is wrong with a saved game, the stars and the choice to solve by eye are kept" {
  saves = damaged(played(), wrong_values[each(0..wrong_values.size)])
  expect saves.size > 100
  for save in saves {
    progress = Progress.read(save)
    expect [0, 1, 2].map(number => progress?.best_stars(number)) == [3, 2, none]
    expect progress?.shows_stranded == false
  }
}

test "a sound save is read as it was, and text that isn't a save isn't read" {
  expect Progress.read(json.encode(played())) == played()
  expect Progress.read(each("", "null", `{}`, `{"records":7}`)) is none
}
