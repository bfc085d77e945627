// These damage a save, as a person or another version might.
import test_tabs { BrowserTab, css, open_tab, role }
import ./rules/grid
import ./player {
  edit_save, figures, free_names, inspect, open_save, saved_text, solve_gatehouse, solved, stars_of,
  stranded_names, tower_name,
}

// The first tower has three stars, the second has two, and the third is being solved by eye.
fn played() -> Progress {
  var progress = Progress()
  progress.show_stranded(false)
  for number in 0..2 {
    var game = Game(number)
    for _ in 0..number { _ = game.take_hint(false) }
    game = solved(game)
    game.inspect(0)
    progress.take_note(game)
  }

  progress.take_note(Game(2))
  progress
}

// One save for each number, flag and text in `part`, with `wrong` in its place.
fn damaged(save: Str, part: Str, wrong: Str) -> List<Text> {
  var saves = List<Text>()
  for colon, byte in part.bytes {
    if byte != ':' or part[colon + 1] is '[' | '{' { continue }
    end = colon + (part.bytes[colon..].find_where(it => it is ',' | '}') else panic("it's JSON"))
    saves.push(save.replace(part, "{part[..colon]}:{wrong}{part[end..]}"))
  }

  saves
}

const wrong_values: List<Text> = ["-1", "0", "3", "12", "{1 << 56}", "true", "null", `""`]

// A game has its plans twice, so damage to them is also done to both at once.
fn damaged_saves(wrong: Str) -> List<Text> {
  progress = played()
  parts = [json.encode(progress.game), json.encode(progress.game.puzzle.tower.plans)]
  saves = parts.flat_map(part => damaged(json.encode(progress), part, wrong))
  expect saves.size > 150
  saves
}

test "whatever is wrong with a saved game, the stars and the choice to solve by eye are kept" {
  for save in damaged_saves(wrong_values[each(0..wrong_values.size)]) {
    progress = Progress.read(save)
    expect [0, 1, 2].map(number => progress?.best_stars(number)) == [3, 2, none]
    expect progress?.shows_stranded == false
  }
}

test "whatever is wrong with a saved game, what's read can fail, take hints and pass" {
  for save in damaged_saves(wrong_values[each(0..wrong_values.size)]) {
    var game = Progress.read(save)?.game else panic("the save wasn't read")
    game.inspect(1)
    for _ in 0..game.puzzle.tower.height() { _ = game.take_hint(false) }
    game.inspect(2)
    expect game.is_passed
  }
}

// Few towers, so that two entries often name the same one.
type Lot = Int where it == 0 or it == 1 or it == 11
type Score = Int where 0 <= it <= 3

const bad_entries: List<Text> = [
  `{"number":-1,"stars":2}`,
  `{"number":12,"stars":2}`,
  `{"number":0.5,"stars":2}`,
  `{"number":"1","stars":2}`,
  `{"number":null,"stars":2}`,
  `{"number":1e999,"stars":2}`,
  `{"number":1,"stars":-1}`,
  `{"number":1,"stars":4}`,
  `{"number":1,"stars":2.5}`,
  `{"number":1,"stars":"2"}`,
  `{"number":1,"stars":null}`,
  `{"number":1,"stars":true}`,
  `{"number":1,"stars":99999999999999999999}`,
  `{"number":1,"number":1,"stars":9}`,
  `{"number":1}`,
  `{"stars":2}`,
  `{}`,
  "[1,2]",
  "7",
  "null",
  `"stars"`,
  "[".repeat(200) + "]".repeat(200),
]

type BadEntry = Int where 0 <= it < bad_entries.size
type Entry = sound(Lot, Score) | bad(BadEntry)

fn Entry.text(self) -> Text {
  match self {
    :sound(number, stars) => json.fill(`{"number":?,"stars":?}`, number, stars)
    :bad(index) => bad_entries[index]
  }
}

fn save_with_parts(game: Str, records: Str, switch: Str) -> Text {
  `{"game":` + game + `,"records":` + records + `,"shows_stranded":` + switch + "}"
}

fn expect_only_sound_entries_count(entries: [Entry]) {
  game = Game(2)
  list = "[{entries.map(entry => entry.text()).join(",")}]"
  progress = Progress.read(save_with_parts(json.encode(game), list, "false"))
  expect progress?.game == game and progress?.shows_stranded == false
  for number in 0..12 {
    scores = [0, 1, 2, 3].filter(
      stars => entries.any(it => it is :sound(lot, score) and (lot, score) == (number, stars))
    )
    expect progress?.best_stars(number) == scores.last()
  }
}

test "a tower has the stars of its best sound entry, whatever else is listed" (
  entries: List<Entry>,
) {
  expect_only_sound_entries_count(entries)
}

test "each kind of bad entry is dropped, and costs its neighbors nothing" {
  expect_only_sound_entries_count([:sound(0, 3), :bad(each(0..bad_entries.size)), :sound(11, 0)])
}

// A page reads JSON with the browser's parser, and not the one that the other tests use.
test "the page drops every kind of bad entry too, and saves the rest" with test_tabs {
  (first, last) = (`{"number":0,"stars":3.0}`, `{"number":11,"stars":0}`)
  list = "[{first},{bad_entries.join(",")},{last}]"
  tab = open_save(save_with_parts(json.encode(Game(2)), list, "false"))
  tab.click("Mirror Teal")
  expect tower_name(tab) == "Corkscrew Court" and tab.is_checked("Solve by eye")
  saved = saved_text(tab) else ""
  expect saved.contains(`"records":[{"number":0,"stars":3},{"number":11,"stars":0}]`)
}

test "an entry that's been damaged to name another tower doesn't lower that tower's stars" {
  expect_only_sound_entries_count([:sound(0, 1), :sound(0, 3), :sound(0, 2)])
}

test "whichever of the game, the stars and the switch are damaged, the others are kept" {
  wrong = each("7", "null", `"true"`, `{}`)
  (has_game, has_stars, has_switch) = (each(true, false), each(true, false), each(true, false))
  save = save_with_parts(
    if has_game { json.encode(Game(2)) } else { wrong },
    if has_stars { `[{"number":1,"stars":2}]` } else { wrong },
    if has_switch { "false" } else { wrong },
  )
  progress = Progress.read(save) else Progress()
  expect progress.game == Game(if has_game { 2 } else { 0 })
  expect (progress.best_stars(1) == 2) == has_stars and progress.shows_stranded == not has_switch
}

test "a sound save is read as it was, and text that isn't a save isn't read" {
  expect Progress.read(json.encode(played())) == played()
  expect Progress.read(each("", "null", `{}`, `{"records":7}`)) is none
}

// The third tower has a mirrored floor, and two bolts.
fn bolted() -> Progress {
  var progress = played(), game = Game(2)
  var next = game.assembly()
  next.twist(2, grid.mirrored)
  for level in [2, 3] { next.toggle_bolt(level) }
  game.rearrange(next)
  progress.take_note(game)
  progress
}

test "damage to the bolts costs all of them, and nothing else" {
  (save, bolts) = (json.encode(bolted()), json.encode(bolted().game.bolts))
  loose = Progress.read(save.replace(bolts, "[]")) else panic("that's sound")
  expect loose.game.bolts.is_empty() and loose.game.puzzle == bolted().game.puzzle
  expect loose.game.moves == 1 and loose.best_stars(1) == 2 and Progress.read(save) == bolted()

  twice = json.encode(bolted().game.bolts + bolted().game.bolts)
  lists = bad_entries.map(entry => "{bolts[..bolts.size - 1]},{entry}]")
  saves = (lists + bad_entries + [twice, `"rust"`]).map(wrong => save.replace(bolts, wrong))
    + wrong_values.flat_map(wrong => damaged(save, bolts, wrong))
  for text in saves.filter(text => text != save) { expect Progress.read(text) == loose }
}

test "a save that claims a certificate it hasn't earned is ignored" with test_tabs {
  tab = open_tab("/")
  tab.click("Mirror Teal")
  edit_save(tab, `"is_passed":false`, `"is_passed":true`)
  expect figures(tab) == ["3 floors", "0 moves"] and tab.is_visible("Call the inspector")
}

test "a saved game that can't be read doesn't take the stars with it" with test_tabs {
  tab = open_tab("/")
  solve_gatehouse(tab)
  inspect(tab)
  for step in ["Next tower", "Solve by eye"] { tab.click(step) }
  edit_save(tab, `"is_passed":false`, `"is_passed":true`)
  tab.click("Mirror Teal")
  tab.reload()
  expect tab.is_visible("The Gatehouse") and figures(tab) == ["3 floors", "1 move"]
  tab.click("All towers")
  expect stars_of(tab, "The Gatehouse") == 2
  tab.click("Close")
  expect tab.is_checked("Solve by eye")
}

// The Gatehouse has three stars, and Pepper Mill has had one move by eye.
fn reload_with_stars(tab: BrowserTab, list: Str) {
  tab.click("Solve by eye")
  solve_gatehouse(tab)
  inspect(tab)
  for step in ["Next tower", "Mirror Coral"] { tab.click(step) }
  edit_save(tab, `[{"number":0,"stars":3}]`, list)
}

test "bad entries among the saved stars are dropped, and all the rest is kept" with test_tabs {
  tab = open_tab("/")
  reload_with_stars(tab, `[{"number":0,"stars":3},{"number":12,"stars":2},{"number":4,"stars":99}]`)
  expect tower_name(tab) == "Pepper Mill" and figures(tab) == ["3 floors", "1 move"]
  expect tab.is_checked("Solve by eye")
  tab.click("All towers")
  expect tab.texts(css(".lot:has(.lit) .name")) == ["1. The Gatehouse"]
  expect tab.count(css(".lot .earned")) == 3
  for name in ["The Gatehouse, 3 stars", "Pepper Mill", "Weathervane House"] {
    expect tab.is_visible(role(:button, name))
  }
}

test "an entry of 99 stars doesn't light its tower" with test_tabs {
  tab = open_tab("/")
  reload_with_stars(tab, `[{"number":0,"stars":3},{"number":4,"stars":99}]`)
  tab.click("All towers")
  expect tab.texts(css(".lot:has(.lit) .name")) == ["1. The Gatehouse"]
}

test "saved stars that aren't a list don't take the game or the switch with them" with test_tabs {
  tab = open_tab("/")
  reload_with_stars(tab, "7")
  expect tower_name(tab) == "Pepper Mill" and figures(tab) == ["3 floors", "1 move"]
  expect tab.is_checked("Solve by eye")
  tab.click("All towers")
  expect tab.count(css(".lot")) == 12 and tab.count(css(".lot .lit, .lot .star")) == 0
}

test "a save in which Esme has Dev's id is ignored" with test_tabs {
  tab = open_tab("/")
  tab.click("Mirror Teal")
  edit_save(tab, `"id":4,"home"`, `"id":3,"home"`)
  expect figures(tab) == ["3 floors", "0 moves"]
  expect stranded_names(tab) == ["Ada", "Cleo", "Dev", "Esme"]
}

test "a new floor's tenants get names of their own, even if a save has skipped one" with test_tabs {
  tab = open_tab("/")
  tab.click("Mirror Teal")
  edit_save(tab, `"id":4,"home"`, `"id":5,"home"`)
  inspect(tab)
  tab.click("Back to work")
  names = (stranded_names(tab) + free_names(tab)).sorted()
  expect names.starts_with(["Ada", "Bo", "Cleo", "Dev", "Finn", "Gus", "Hana"])
}

test "a save whose moves or ids can't be counted any higher is ignored" with test_tabs {
  (sound, highest) = each(
    (`"moves":1`, `"moves":72057594037927936`),
    (`"id":4,"home"`, `"id":72057594037927936,"home"`),
  )
  tab = open_tab("/")
  tab.click("Mirror Teal")
  edit_save(tab, sound, highest)
  tab.click("Mirror Coral")
  inspect(tab)
  expect tab.is_visible("Failed") and figures(tab) == ["3 floors", "1 move"]
}
