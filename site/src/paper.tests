// A model of the tower that shares no code with the rules. It keeps each floor as rows of squares,
// which it turns and mirrors as one would a sheet of paper.
import ./rules/grid { Cell }
import ./rules/plan { Plan }
import ./rules/tower { Tower }

pub data Square { room: u8, has_stair: Bool, has_opening: Bool, tenants: List<Size> }
pub type Sheet = List<List<Square>>

pub fn sheet_of(plan: Plan) -> Sheet {
  List.filled_by(5, y => List.filled_by(5, x => Square {
    room: plan.rooms[y * 5 + x],
    has_stair: plan.stairs.has(Cell { x, y }),
    has_opening: plan.openings.has(Cell { x, y }),
    tenants: plan.tenants.filter(it => it.home == Cell { x, y }).map(it => it.id),
  }))
}

pub fn turned(sheet: Sheet) -> Sheet { List.filled_by(5, x => sheet.reversed().map(row => row[x])) }

pub fn flipped(sheet: Sheet) -> Sheet { sheet.map(row => row.reversed()) }

// One floor of the paper tower.
pub data Layer { id: Size, sheet: Sheet }

pub fn on_paper(tower: Tower) -> List<Layer> {
  tower.stack.map(placed => {
    var sheet = sheet_of(tower.plans[placed.id])
    if placed.pose.is_mirrored { sheet = flipped(sheet) }
    for _ in 0..placed.pose.turns { sheet = turned(sheet) }
    Layer { id: placed.id, sheet }
  })
}

fn leads_up(sheets: [Sheet], level: Int, x: Int, y: Int) -> Bool {
  0 <= level < sheets.size - 1
    and sheets[level][y][x].has_stair
    and sheets[level + 1][y][x].has_opening
}

fn flood(sheets: [Sheet], level: Int, x: Int, y: Int, edit reached: Set<(Int, Int, Int)>) {
  if reached.has((level, x, y)) { return }
  reached.add((level, x, y))
  for (next_x, next_y) in [(x - 1, y), (x + 1, y), (x, y - 1), (x, y + 1)] {
    if sheets[level].get(next_y)?.get(next_x)?.room == sheets[level][y][x].room {
      flood(sheets, level, next_x, next_y, edit reached)
    }
  }

  if leads_up(sheets, level, x, y) { flood(sheets, level + 1, x, y, edit reached) }
  if leads_up(sheets, level - 1, x, y) { flood(sheets, level - 1, x, y, edit reached) }
}

// One square of the tower, and where it leads.
pub data Place {
  level: Int,
  cell: Cell,
  square: Square,
  leads_up: Bool,
  leads_down: Bool,
  has_way_out: Bool,
}

pub fn survey(sheets: [Sheet]) -> List<Place> {
  var reached = Set<(Int, Int, Int)>(), places = List<Place>()
  flood(sheets, 0, 2, 4, edit reached)
  for level, sheet in sheets {
    for y, row in sheet {
      for x, square in row {
        places.push(Place {
          level,
          cell: Cell { x, y },
          square,
          leads_up: leads_up(sheets, level, x, y),
          leads_down: leads_up(sheets, level - 1, x, y),
          has_way_out: reached.has((level, x, y)),
        })
      }
    }
  }

  places
}

pub fn tenants_in(places: [Place]) -> List<Size> {
  places.flat_map(place => place.square.tenants).sorted()
}

pub fn left_behind(sheets: [Sheet]) -> List<Size> {
  tenants_in(survey(sheets).filter(place => not place.has_way_out))
}
