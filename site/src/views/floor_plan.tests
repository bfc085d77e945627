import codec
import test_tabs { BoundingBox, BrowserTab, css, open_tab, role, wait }
import ../game { Game }
import ../names { floor_paint }
import ../paper { Place, on_paper, survey }
import ../player { open_save, save_of, solve_gatehouse }

with test_tabs

// The cells that have such a mark, in reading order, as "x,y".
pub fn marked(tab: BrowserTab, selector: Str) -> List<Text> {
  all_cells
    .filter(
      cell => tab.count(
        css("{selector}[transform='translate({cell.x * 40 - 80}.0 {cell.y * 40 - 80}.0)']")
      ) > 0
    )
    .map(cell => "{cell.x},{cell.y}")
}

test "the plan has the floor's walls and tenants where they are" {
  tab = open_tab("/")
  expect tab.texts(css(".plan text[x='-40'][y='4']")) == ["Bo"]
  expect tab.texts(css(".plan text[x='40'][y='4']")) == ["Cleo"]

  // Bo's room has three cells of wall behind it, and four on its right.
  walls = tab.attribute(css(".plan .walls"), "d") else ""
  expect walls.bytes.count(byte => byte == 'M') == 20 + 3 + 4
  expect walls.contains("M-20.0 -60.0L20.0 -60.0M20.0 -60.0L20.0 -20.0")
}

// A test can't read an SVG's pixels, so the colors and widths come from the style sheets.
const plan_styles: [u8] = embed "floor_plan.css"
const page_styles: [u8] = embed "../../style.css"

fn style_of(styles: [u8], selector: Str, property: Str) -> Text {
  lines = "\n{styles.utf8_lossy()}"
  (_, some(rest)) = lines.cut_text("\n{selector} \{") else panic("no such rule")
  (_, some(value)) = rest.cut('}').0.cut_text(" {property}: ") else panic("no such property")
  value.cut(';').0.trim()
}

// These two are as WCAG defines them, for a color such as "#fbe3ae".
fn luminance(color: Str) -> F64 {
  some([red, green, blue]) = codec.from_hex(color[1..]) else panic("not an opaque color")
  0.2126 * linear(red) + 0.7152 * linear(green) + 0.0722 * linear(blue)
}

fn contrast(color: Str, other: Str) -> F64 {
  (a, b) = (luminance(color) + 0.05, luminance(other) + 0.05)
  max(a, b) / min(a, b)
}

fn linear(channel: u8) -> F64 {
  share = F64(channel) / 255.0
  if share <= 0.04045 { share / 12.92 } else { ((share + 0.055) / 1.055).pow(2.4) }
}

expect contrast("#000000", "#ffffff").to_fixed(1) == "21.0"
expect contrast("#c9b99c", "#fbe3ae").to_fixed(1) == "1.5"

test "a wall of any paint stands out from a dark room, and its edge from a lit one" {
  paint = style_of(page_styles, ".paint-{floor_paint(Size(each(0..=10)))}", "--paint")
  expect style_of(plan_styles, ".walls", "stroke") == "var(--paint)"
  expect contrast(paint, style_of(plan_styles, ".cell", "fill")) >= 3.0
  edge = style_of(plan_styles, ".wall-edges", "stroke")
  expect contrast(edge, style_of(plan_styles, ".cell.lit", "fill")) >= 3.0

  // That leaves more than a pixel of edge on each side, even on the smallest plan.
  expect style_of(plan_styles, ".walls", "stroke-width") == "4"
  expect style_of(plan_styles, ".wall-edges", "stroke-width") == "8"
}

test "every wall has its edge, on the board and the side plan, whether rooms are lit or dark" {
  tab = open_tab("/")
  tab.click("Plans")
  solve_gatehouse(tab)
  tab.click(role(:img, "Lobby floor"))
  for lit_cells in [25, 0] {
    for plan in ["#floor-0", "#floor-1", "#floor-2", ".blueprint"] {
      expect tab.count(css("{plan} .cell.lit")) == lit_cells

      // The edge is drawn over the rooms, and under the paint.
      edges = tab.attribute(css("{plan} .cell + .wall-edges"), "d")
      expect edges is not none and edges == tab.attribute(css("{plan} .wall-edges + .walls"), "d")
    }

    tab.click("Solve by eye")
  }
}

fn is_inside(inner: BoundingBox, outer: BoundingBox) -> Bool {
  outer.x <= inner.x
    and outer.y <= inner.y
    and inner.x + inner.width <= outer.x + outer.width
    and inner.y + inner.height <= outer.y + outer.height
}

fn boxes(tab: BrowserTab, selector: Str) -> List<BoundingBox> {
  if tab.count(css(selector)) == 0 { [] } else { tab.bounding_boxes(css(selector)) }
}

// A box leaves out its shape's stroke, which reaches this share of a cell further.
fn with_stroke(box: BoundingBox, cell: BoundingBox, share: F64) -> BoundingBox {
  reach = cell.width * share
  BoundingBox {
    x: box.x - reach,
    y: box.y - reach,
    width: box.width + 2.0 * reach,
    height: box.height + 2.0 * reach,
  }
}

// Expects each cross on a plan to be in a cell, clear of every stair and big enough to see. Returns
// how many share their cell with a stair.
fn crosses_by_stairs(tab: BrowserTab, plan: Str) -> Int {
  cells = boxes(tab, "{plan} .cell")
  stairs = boxes(tab, "{plan} .wheel").map(box => with_stroke(box, cells[0], 0.5 / 40.0))
  var sharing = 0
  for bare in boxes(tab, "{plan} .cross") {
    cross = with_stroke(bare, cells[0], 2.0 / 40.0)
    expect not stairs.any(stair => stair.overlaps(cross))
    cell = cells.first_where(it => is_inside(cross, it)) else panic("a cross leaves its cell")
    if stairs.first_where(it => it.overlaps(cell)) is some(stair) {
      expect is_inside(stair, cell) and min(stair.width, cross.width) > cell.width / 3.0
      sharing += 1
    } else {
      expect (bare.width / cell.width).to_fixed(2) == "0.40"
      expect ((bare.x - cell.x) / cell.width).to_fixed(2) == "0.30"
      expect ((bare.y - cell.y) / cell.width).to_fixed(2) == "0.30"
    }
  }

  sharing
}

test "at the start of Barley Twist, five crosses share a cell with a stair, and none is on it" {
  set_time_limit(120s)
  (width, height) = each((1280, 800), (390, 800))
  tab = open_tab("/")
  tab.resize(width, height)
  for step in ["All towers", "Barley Twist", "Plans", role(:img, "Plum floor")] { tab.click(step) }
  wait(1s)
  expect tab.count(css(".board .cross")) == 9
  expect [0, 1, 2, 3, 4].map(id => crosses_by_stairs(tab, "#floor-{id} .plan")) == [0, 1, 1, 1, 2]
  expect crosses_by_stairs(tab, ".blueprint .plan") == 1
  for plan in ["#floor-3", ".blueprint"] {
    crossed = marked(tab, "{plan} .mark-dead_end")
    expect marked(tab, "{plan} .mark-stair.joined").count(cell => crossed.has(cell)) == 1
  }
}

// How many of this floor's stairs have a blocked stair just below them, on paper.
fn crowded_stairs(places: [Place], level: Int) -> Int {
  blocked = places.filter(it => it.level == level - 1 and it.square.has_stair and not it.leads_up)
  places.count(
    it => it.level == level and it.square.has_stair and blocked.any(below => below.cell == it.cell)
  )
}

test "in random towers, no cross on any plan overlaps a stair, or is left out to make room" {
  set_time_limit(120s)
  (seed, width) = each((1, 1280), (2, 1280), (3, 768), (4, 390), (5, 340))
  game = Game.surprise(8, seed)
  tab = open_save(save_of(game))
  tab.resize(width, 800)
  tab.click("Plans")
  layers = on_paper(game.puzzle.tower)
  places = survey(layers.map(layer => layer.sheet))
  expect any level in 0..8 { crowded_stairs(places, level) > 0 }
  tab.press("down")
  for level, layer in layers {
    wait(1s)
    for plan in ["#floor-{layer.id} .plan", ".blueprint .plan"] {
      expect crosses_by_stairs(tab, plan) == crowded_stairs(places, level)
    }

    tab.press("up")
  }
}
