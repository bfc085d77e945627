// These change each value in a saved game in turn, as a person or another version might.
import json
import ./game { Game }
import ./progress { Progress }

// The first tower has three stars, the second has two, and the third is being solved by eye.
fn played() -> Progress {
  var progress = Progress()
  progress.show_stranded(false)
  for number in 0..2 {
    var game = Game(number)
    for _ in 0..number { _ = game.take_hint(false) }
    game.rearrange(copy game.puzzle.solution)
    game.inspect(0)
    progress.take_note(game)
  }

  progress.take_note(Game(2))
  progress
}

// One save for each number, flag and text in `part`, with `wrong` in its place.
fn damaged(save: Str, part: Str, wrong: Str) -> List<Text> {
  var saves = List<Text>()
  for colon, byte in part.bytes {
    if byte != ':' or part[colon + 1] is '[' | '{' { continue }
    end = colon + (part.bytes[colon..].find_where(it => it is ',' | '}') else panic("it's JSON"))
    saves.push(save.replace(part, "{part[..colon]}:{wrong}{part[end..]}"))
  }

  saves
}

const wrong_values: List<Text> = ["-1", "0", "3", "12", "{1 << 56}", "true", "null", `""`]

// A game has its plans twice, so damage to them is also done to both at once.
fn damaged_saves(wrong: Str) -> List<Text> {
  progress = played()
  parts = [json.encode(progress.game), json.encode(progress.game.puzzle.tower.plans)]
  saves = parts.flat_map(part => damaged(json.encode(progress), part, wrong))
  expect saves.size > 150
  saves
}

test "whatever is wrong with a saved game, the stars and the choice to solve by eye are kept" {
  for save in damaged_saves(wrong_values[each(0..wrong_values.size)]) {
    progress = Progress.read(save)
    expect [0, 1, 2].map(number => progress?.best_stars(number)) == [3, 2, none]
    expect progress?.shows_stranded == false
  }
}

test "whatever is wrong with a saved game, what's read can fail, take hints and pass" {
  for save in damaged_saves(wrong_values[each(0..wrong_values.size)]) {
    var game = Progress.read(save)?.game else panic("the save wasn't read")
    game.inspect(1)
    for _ in 0..game.puzzle.tower.height() { _ = game.take_hint(false) }
    game.inspect(2)
    expect game.is_passed
  }
}

test "a sound save is read as it was, and text that isn't a save isn't read" {
  expect Progress.read(json.encode(played())) == played()
  expect Progress.read(each("", "null", `{}`, `{"records":7}`)) is none
}
