// These play a tower of twelve floors on the page and on paper, and compare the two on every floor.
// That's tall enough for the names of both the floors and the tenants to run out.
import json
import test_tabs { BrowserTab, css, open_blank_tab, wait }
import ./game { Game }
import ./names { floor_name, tenant_name }
import ./paper { Place, Sheet, flipped, sheet_of, survey, tenants_in, turned }
import ./picture/camera { middle_of, project }
import ./player { floor_order, free_names, stranded_names }
import ./progress { Progress }
import ./rules/tower { Tower }

with test_tabs

const height = 12

fn tall_game() -> Game {
  var game = Game.surprise(8, 1)
  for seed in 8..height { game.inspect(seed) }
  game
}

fn open_game(game: Game) -> BrowserTab {
  var progress = Progress()
  progress.take_note(game)
  tab = open_blank_tab()
  tab.store(:local, "progress", json.encode(progress))
  tab.visit("/")
  tab.set_frame_rate(4)
  tab
}

// One floor of the paper tower.
data Layer { id: Size, sheet: Sheet }

fn on_paper(tower: Tower) -> List<Layer> {
  tower.stack.map(placed => {
    var sheet = sheet_of(tower.plans[placed.id])
    if placed.pose.is_mirrored { sheet = flipped(sheet) }
    for _ in 0..placed.pose.turns { sheet = turned(sheet) }
    Layer { id: placed.id, sheet }
  })
}

fn places_in(layers: [Layer]) -> List<Place> { survey(layers.map(layer => layer.sheet)) }

// Expects each of `wanted` to be on the page, and nothing else of that kind.
fn expect_just(tab: BrowserTab, kind: Str, wanted: [Text]) {
  expect (kind, tab.count(css(kind))) == (kind, wanted.size)
  if not wanted.is_empty() {
    expect (kind, tab.count(css(wanted.join(",")))) == (kind, wanted.size)
  }
}

fn expect_lists(tab: BrowserTab, places: [Place]) {
  stranded = tenants_in(places.filter(it => not it.has_way_out)).map(tenant_name)
  free = tenants_in(places.filter(it => it.has_way_out)).map(tenant_name)
  expect stranded_names(tab) == stranded and free_names(tab) == free
  expect tab.texts(css(".tally strong")) == ["{free.size} of {free.size + stranded.size}"]
}

fn expect_drawn(tab: BrowserTab, layers: [Layer], kind: Str, places: [Place]) {
  expect_just(tab, ".storey {kind}", places.map(place => {
    at = project(middle_of(place.cell)).text()
    "#floor-{layers[place.level].id} {kind}[transform='translate({at})']"
  }))
}

fn expect_lights(tab: BrowserTab, layers: [Layer], places: [Place]) {
  // A room's outline starts at the back left corner of its first square.
  var rooms = Map<(Int, u8), Text>()
  for place in places.filter(it => it.has_way_out) {
    corner = project(middle_of(place.cell).plus(-0.5, -0.5)).text()
    room = "#floor-{layers[place.level].id} .room.lit[d^='M{corner}L']"
    _ = rooms.get_or_insert((place.level, place.square.room), room)
  }

  expect_just(tab, ".room.lit", rooms.values())
}

fn expect_page_to_match(tab: BrowserTab, layers: [Layer]) {
  wait(600ms)
  places = places_in(layers)
  expect floor_order(tab) == layers.reversed().map(layer => floor_name(layer.id))
  expect_lists(tab, places)
  expect_lights(tab, layers, places)

  stairs = places.filter(it => it.square.has_stair)
  blocked = stairs.filter(it => not it.leads_up and it.level < layers.size - 1)
  expect_drawn(tab, layers, ".stair", stairs)
  expect_drawn(tab, layers, ".stair.connected", stairs.filter(it => it.leads_up))
  expect_drawn(tab, layers, ".stair:has(.landing)", stairs.filter(it => it.leads_up))
  expect_drawn(tab, layers, ".stair:has(.dead-end)", blocked)
  expect_drawn(tab, layers, ".opening", places.filter(it => it.square.has_opening))

  homes = places.filter(it => not it.square.tenants.is_empty())
  expect_drawn(tab, layers, ".figure", homes)
  expect_drawn(tab, layers, ".figure.stranded", homes.filter(it => not it.has_way_out))
}

test "a tall tower matches the paper one after each hint, until it's solved" {
  set_time_limit(120s)
  game = tall_game()
  tab = open_game(game)
  var layers = on_paper(game.puzzle.tower)
  expect layers.size == height and tenants_in(places_in(layers)).size > 26
  expect_page_to_match(tab, layers)

  for level, wanted in on_paper(game.puzzle.solution) {
    if layers[level] == wanted { continue }
    tab.click("Hint")
    layers.retain(layer => layer.id != wanted.id)
    layers.insert(level, wanted)
    expect_page_to_match(tab, layers)
  }

  expect tab.is_visible("Nobody. Call the inspector!")
}

fn solved_tall_game() -> Game {
  var game = tall_game()
  game.rearrange(copy game.puzzle.solution)
  game
}

// Going down from the top leaves the floors below each move with their ways out.
test "a tall tower matches the paper one after a move at each level" {
  set_time_limit(120s)
  game = solved_tall_game()
  tab = open_game(game)
  var layers = on_paper(game.puzzle.tower)
  for level in reverse 1..height {
    name = floor_name(layers[level].id)
    sheet = copy layers[level].sheet
    match level % 5 {
      0 => {
        tab.click("Move {name} down")
        layers.swap(level, level - 1)
      }
      1 => {
        tab.click("Turn {name} clockwise")
        layers[level].sheet = turned(sheet)
      }
      2 => {
        tab.click("Mirror {name}")
        layers[level].sheet = flipped(sheet)
      }
      3 => {
        tab.click("Move {name} up")
        layers.swap(level, level + 1)
      }
      else => {
        tab.click("Turn {name} counterclockwise")
        layers[level].sheet = turned(turned(turned(sheet)))
      }
    }

    expect_page_to_match(tab, layers)
  }
}
