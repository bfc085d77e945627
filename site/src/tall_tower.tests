// These play a tower of twelve floors on the page and on paper, and compare the two on every floor.
// That's tall enough for the names of both the floors and the tenants to run out.
import test_tabs { BrowserTab, css, role, wait }
import ./bundles { Bundles }
import ./game { Game }
import ./names { floor_name, tenant_name }
import ./paper { Layer, Place, flipped, on_paper, sheet_of, survey, tenants_in, turned }
import ./picture/camera { middle_of, project }
import ./player {
  bolts, free_names, ground_up, inspect, open_save, save_of, saved_game, solved, stranded_names,
}
import ./rules/assembly { Assembly }
import ./rules/grid

with test_tabs

const height = 12

fn tall_game() -> Game {
  var game = Game.surprise(8, 1)
  for seed in 8..height { game.inspect(seed) }
  game
}

fn open_game(game: Game) -> BrowserTab {
  tab = open_save(save_of(game))
  tab.set_frame_rate(4)
  tab
}

fn places_in(layers: [Layer]) -> List<Place> { survey(layers.map(layer => layer.sheet)) }

fn names_of(layers: [Layer]) -> Text { layers.map(layer => floor_name(layer.id)).join(" ") }

// Expects each of `wanted` to be on the page, and nothing else of that kind.
fn expect_just(tab: BrowserTab, kind: Str, wanted: [Text]) {
  expect (kind, tab.count(css(kind))) == (kind, wanted.size)
  if not wanted.is_empty() {
    expect (kind, tab.count(css(wanted.join(",")))) == (kind, wanted.size)
  }
}

fn expect_lists(tab: BrowserTab, places: [Place]) {
  stranded = tenants_in(places.filter(it => not it.has_way_out)).map(tenant_name)
  free = tenants_in(places.filter(it => it.has_way_out)).map(tenant_name)
  expect stranded_names(tab) == stranded and free_names(tab) == free
  expect tab.texts(css(".tally strong")) == ["{free.size} of {free.size + stranded.size}"]
}

fn expect_drawn(tab: BrowserTab, layers: [Layer], kind: Str, places: [Place]) {
  expect_just(tab, ".storey {kind}", places.map(place => {
    at = project(middle_of(place.cell)).text()
    "#floor-{layers[place.level].id} {kind}[transform='translate({at})']"
  }))
}

fn expect_lights(tab: BrowserTab, layers: [Layer], places: [Place]) {
  // A room's outline starts at the back left corner of its first square.
  var rooms = Map<(Int, u8), Text>()
  for place in places.filter(it => it.has_way_out) {
    corner = project(middle_of(place.cell).plus(-0.5, -0.5)).text()
    room = "#floor-{layers[place.level].id} .room.lit[d^='M{corner}L']"
    _ = rooms.get_or_insert((place.level, place.square.room), room)
  }

  expect_just(tab, ".room.lit", rooms.values())
}

fn expect_page_to_match(tab: BrowserTab, layers: [Layer]) {
  wait(600ms)
  places = places_in(layers)
  expect ground_up(tab) == names_of(layers)
  expect_lists(tab, places)
  expect_lights(tab, layers, places)

  stairs = places.filter(it => it.square.has_stair)
  blocked = stairs.filter(it => not it.leads_up and it.level < layers.size - 1)
  expect_drawn(tab, layers, ".stair", stairs)
  expect_drawn(tab, layers, ".stair.connected", stairs.filter(it => it.leads_up))
  expect_drawn(tab, layers, ".stair:has(.landing)", stairs.filter(it => it.leads_up))
  expect_drawn(tab, layers, ".stair:has(.dead-end)", blocked)
  expect_drawn(tab, layers, ".opening", places.filter(it => it.square.has_opening))

  homes = places.filter(it => not it.square.tenants.is_empty())
  expect_drawn(tab, layers, ".figure", homes)
  expect_drawn(tab, layers, ".figure.stranded", homes.filter(it => not it.has_way_out))
}

test "a tall tower matches the paper one after each hint, until it's solved" {
  set_time_limit(120s)
  game = tall_game()
  tab = open_game(game)
  var layers = on_paper(game.puzzle.tower)
  expect layers.size == height and tenants_in(places_in(layers)).size > 26
  expect_page_to_match(tab, layers)

  for level, wanted in on_paper(game.puzzle.solution) {
    if layers[level] == wanted { continue }
    tab.click("Hint")
    layers.retain(layer => layer.id != wanted.id)
    layers.insert(level, wanted)
    expect_page_to_match(tab, layers)
  }

  expect tab.is_visible("Nobody. Call the inspector!")
}

// Going down from the top leaves the floors below each move with their ways out.
test "a tall tower matches the paper one after a move at each level" {
  set_time_limit(120s)
  game = solved(tall_game())
  tab = open_game(game)
  var layers = on_paper(game.puzzle.tower)
  for level in reverse 1..height {
    name = floor_name(layers[level].id)
    sheet = copy layers[level].sheet
    match level % 5 {
      0 => {
        tab.click("Move {name} down")
        layers.swap(level, level - 1)
      }
      1 => {
        tab.click("Turn {name} clockwise")
        layers[level].sheet = turned(sheet)
      }
      2 => {
        tab.click("Mirror {name}")
        layers[level].sheet = flipped(sheet)
      }
      3 => {
        tab.click("Move {name} up")
        layers.swap(level, level + 1)
      }
      else => {
        tab.click("Turn {name} counterclockwise")
        layers[level].sheet = turned(turned(turned(sheet)))
      }
    }

    expect_page_to_match(tab, layers)
  }
}

test "a floor of a tall tower is dropped at the level that it's carried to" {
  set_time_limit(120s)
  game = solved(tall_game())
  tab = open_game(game)
  var layers = on_paper(game.puzzle.tower)
  tab.press_in("Move {floor_name(layers[9].id)}", "space")
  for key in ["down", "down", "down", "space"] { tab.press(key) }
  layers.insert(6, layers.remove(9))
  expect_page_to_match(tab, layers)
}

// The plan has twenty outer walls, and one wherever two rooms meet, drawn from either end. Returns
// how many that makes.
fn expect_walls(tab: BrowserTab, plan: Str, layer: Layer) -> Int {
  var walls = List<(Text, Text)>()
  for y, row in layer.sheet {
    for x, square in row {
      corner = plan_corner(x, y)
      if x > 0 and row[x - 1].room != square.room { walls.push((corner, plan_corner(x, y + 1))) }
      if y > 0 and layer.sheet[y - 1][x].room != square.room {
        walls.push((corner, plan_corner(x + 1, y)))
      }
    }
  }

  path = tab.attribute(css("{plan} .walls"), "d") else ""
  expect path.bytes.count(byte => byte == 'M') == 20 + walls.size
  for (a, b) in walls {
    expect path.contains("M{a}L{b}") or path.contains("M{b}L{a}")
  }

  20 + walls.size
}

fn plan_corner(x: Int, y: Int) -> Text { "{x * 40 - 100}.0 {y * 40 - 100}.0" }

fn expect_marked(tab: BrowserTab, kind: Str, places: [Place]) {
  expect_just(tab, kind, places.map(place => {
    at = "{place.cell.x * 40 - 80}.0 {place.cell.y * 40 - 80}.0"
    "{kind}[transform='translate({at})']"
  }))
}

fn expect_plan(tab: BrowserTab, plan: Str, places: [Place], level: Int) {
  here = places.filter(it => it.level == level)
  expect tab.texts(css("{plan} text")) == tenants_in(here).map(tenant_name)
  expect_just(
    tab,
    "{plan} .lit",
    here
      .filter(it => it.has_way_out)
      .map(it => "{plan} .lit[d^='M{plan_corner(it.cell.x, it.cell.y)}L']"),
  )
  expect_marked(tab, "{plan} .mark-stair", here.filter(it => it.square.has_stair))
  expect_marked(tab, "{plan} .mark-stair.joined", here.filter(it => it.leads_up))
  expect_marked(tab, "{plan} .mark-opening", here.filter(it => it.square.has_opening))
  expect_marked(tab, "{plan} .mark-opening.joined", here.filter(it => it.leads_down))

  above = places.filter(it => it.level == level + 1 and it.square.has_opening)
  below = places.filter(it => it.level == level - 1 and it.square.has_stair)
  expect_marked(tab, "{plan} .mark-overhead", above.filter(it => not it.leads_down))
  expect_marked(tab, "{plan} .mark-dead_end", below.filter(it => not it.leads_up))
}

test "the plan of each floor matches the paper one" {
  set_time_limit(120s)
  game = each(tall_game(), solved(tall_game()))
  tab = open_game(game)
  layers = on_paper(game.puzzle.tower)
  places = places_in(layers)
  for level, layer in layers {
    tab.click(role(:img, "{floor_name(layer.id)} floor"))
    expect_plan(tab, ".plan", places, level)
    expect tab.count(css("#floor-{layer.id} .face")) == expect_walls(tab, ".plan", layer)
  }
}

fn expect_bolts(tab: BrowserTab, model: Bundles) {
  wanted = model.bolts().map(((upper, lower)) => "{floor_name(upper)} from {floor_name(lower)}")
  expect bolts(tab).sorted() == wanted.sorted()
}

// This starts and ends on the board.
fn expect_both_views_to_match(tab: BrowserTab, model: Bundles) {
  layers = model.layers()
  places = places_in(layers)
  expect ground_up(tab, :plans) == names_of(layers)
  for level, layer in layers {
    expect_plan(tab, "#floor-{layer.id} .plan", places, level)
    _ = expect_walls(tab, "#floor-{layer.id} .plan", layer)
  }

  expect_bolts(tab, model)
  tab.click("Stack")
  expect_page_to_match(tab, layers)
  expect_bolts(tab, model)
  tab.click("Plans")
}

test "both views of a tall tower match the paper one, as its blocks are moved and broken up" {
  set_time_limit(180s)
  game = solved(tall_game())
  tab = open_game(game)
  var model = Bundles(game.puzzle.tower)
  ids = model.layers().map(layer => layer.id)
  names = ids.map(floor_name)
  tab.click("Plans")
  for level in [1, 4, 5, 7, 11] {
    tab.click("Bolt {names[level]} to {names[level - 1]}")
    expect model.toggle(ids[level])
  }

  tab.click("Turn {names[10]} clockwise")
  tab.click("Mirror {names[4]}")
  expect model.twist(ids[10], turned) and model.twist(ids[4], flipped)
  tab.click("Move {names[3]} up")
  tab.click("Move {names[11]} down")
  expect model.carry(ids[3], 3) and model.carry(ids[11], 5)
  expect_both_views_to_match(tab, model)

  before = copy model
  for _ in 0..2 {
    tab.click("Hint")
    _ = model.hint(game.puzzle.solution)
  }

  expect model.bolts().size == 3
  expect_both_views_to_match(tab, model)
  for _ in 0..2 { tab.click("Undo") }
  expect_both_views_to_match(tab, before)
}

test "both views of a tall tower match the paper one after swaps, near and far" {
  set_time_limit(180s)
  game = solved(tall_game())
  tab = open_game(game)
  var model = Bundles(game.puzzle.tower)
  ids = model.layers().map(layer => layer.id)
  names = ids.map(floor_name)
  for step in ["Plans", "Bolt {names[5]} to {names[4]}"] { tab.click(step) }
  expect model.toggle(ids[5])
  tab.click(role(:img, "{names[1]} floor"))
  for (pressed, chosen) in [(11, 1), (2, 11), (6, 2)] {
    tab.click("Swap {names[pressed]} with {names[chosen]}")
    expect model.swap(ids[pressed], ids[chosen])
  }

  expect_both_views_to_match(tab, model)
}

// With its top floor turned, some of its tenants can get out and some can't.
fn nearly_solved_game() -> Game {
  var game = solved(tall_game())
  var tower = copy game.puzzle.tower
  tower.twist(height - 1, grid.clockwise)
  game.rearrange(Assembly(tower))
  game
}

// How many more flights the sentence says that someone goes down than up.
fn net_descent(sentence: Str) -> Int {
  number_after(sentence, "goes down ") - number_after(sentence, "climbs ")
}

fn number_after(sentence: Str, words: Str) -> Int {
  (_, some(rest)) = sentence.cut_text(words) else return 0
  rest.replace(".", " ").cut(' ').0.to_int() else panic("no number follows")
}

test "each tenant's line starts at their home, and reaches the door just if they have a way out" {
  set_time_limit(120s)
  game = nearly_solved_game()
  tab = open_game(game)
  for place in places_in(on_paper(game.puzzle.tower)) {
    for name in place.square.tenants.map(tenant_name) {
      tab.click(name)
      path = tab.attribute(css(".trace .dashes"), "d") else ""
      home = project(middle_of(place.cell), height: F64(place.level) * 196.0)
      expect path.starts_with("M{home.text()}")
        and path.ends_with("L-44.5 55.7") == place.has_way_out
      expect tab.has_text(css(".sentence"), "{name} has no way out.") != place.has_way_out
      if place.has_way_out {
        expect net_descent(tab.texts(css(".sentence"))[0]) == place.level
      }
    }
  }
}

test "a tall tower fails for just those who are stranded, and gets one more floor" {
  set_time_limit(120s)
  game = nearly_solved_game()
  tab = open_game(game)
  var layers = on_paper(game.puzzle.tower)
  places = places_in(layers)
  stranded = tenants_in(places.filter(it => not it.has_way_out))
  free = tenants_in(places.filter(it => it.has_way_out))
  expect stranded.size > 1 and free.size > 20

  inspect(tab)
  expect tab.is_visible("{stranded.size} tenants couldn't reach the street:")
  expect tab.texts(css(".names")) == [stranded.map(tenant_name).join(", ")]
  expect tab.count(css(".outside")) == free.size
  expect tab.count(css(".crowd .stranded")) == stranded.size

  tab.click("Back to work")
  saved = saved_game(tab)
  layers.push(Layer { id: height, sheet: sheet_of(saved.puzzle.tower.plans[height]) })
  expect_page_to_match(tab, layers)
  expect places_in(on_paper(saved.puzzle.solution)).all(it => it.has_way_out)
}

test "working by eye gives nothing away on any floor" {
  tab = open_game(nearly_solved_game())
  giveaways = [".room.lit", ".window.lit", ".cell.lit", ".figure.stranded", ".worry", ".roll li"]
  expect giveaways.all(kind => tab.count(css(kind)) > 0)
  tab.click("Solve by eye")
  expect giveaways.all(kind => tab.count(css(kind)) == 0)
  tab.click("Plans")
  expect giveaways.all(kind => tab.count(css(kind)) == 0)
    and tab.count(css(".floor-card")) == height
}
