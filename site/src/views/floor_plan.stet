// One floor from straight above, with what meets it from the floors on either side. The side plan
// and every plan on the board are drawn by this.
import ../names { tenant_name }
import ../picture/camera { flat, line, middle_of, polygon }
import ../picture/walls { corners_of, walls_of }
import ../rules/grid { Cell, all_cells }
import ../rules/routes { connects, door }
import ../state

pub table Symbol | label: Str {
  stair          | "Stair"
  opening        | "Opening"
  dead_end       | "Blocked stair below"
  overhead       | "Opening above"
}

// Its children are drawn over the marks, and under the tenants' names.
pub view FloorPlan(level: Size, children: view() = view() {}, ...svg) {
  <svg class="plan" viewBox="-104 -104 208 208" role="img" ...>
    <Outline level={level}/>
    <Marks level={level}/>
    children()
    for tenant in state.floors[level].tenants key tenant.id {
      at = flat(middle_of(tenant.home))
      <text x={at.x} y={at.y + 4.0}>{tenant_name(tenant.id)}</text>
    }
  </svg>
}

view Outline(level: Size) {
  walls = walls_of(state.floors[level]).map(wall => line([flat(wall.from), flat(wall.to)])).join("")

  for cell in all_cells key cell.index() {
    <path
      class="cell"
      class.lit={state.is_lit(level, cell)}
      d={polygon(corners_of(cell).map(flat))}
    />
  }
  <path class="wall-edges" d={walls}/>
  <path class="walls" d={walls}/>
  if level == door.level {
    step = middle_of(door.cell)
    <path class="door" d={line([flat(step.plus(-0.4, 0.5)), flat(step.plus(0.4, 0.5))])}/>
  }
}

view Marks(level: Size) {
  floors = state.floors
  crosses =
    (floors.get(level - 1)?.stairs else []).filter(cell => not connects(floors, level - 1, cell))

  for cell in floors[level].openings key cell.index() {
    <Mark cell={cell} symbol={:opening} is_joined={connects(floors, level - 1, cell)}/>
  }
  for cell in floors[level].stairs key cell.index() {
    <Mark
      cell={cell}
      symbol={:stair}
      is_joined={connects(floors, level, cell)}
      is_crowded={crosses.has(cell)}
    />
  }
  if floors.get(level + 1) is some(above) {
    for cell in above.openings key cell.index() {
      if not connects(floors, level, cell) { <Mark cell={cell} symbol={:overhead}/> }
    }
  }
  for cell in crosses key cell.index() {
    <Mark cell={cell} symbol={:dead_end} is_crowded={floors[level].stairs.has(cell)}/>
  }
}

view Mark(cell: Cell, symbol: Symbol, is_joined: Bool = false, is_crowded: Bool = false) {
  <g
    class="mark-{symbol.name}"
    class.joined={is_joined}
    class.crowded={is_crowded}
    transform="translate({flat(middle_of(cell)).text()})"
  >
    <Glyph symbol={symbol}/>
  </g>
}

pub view Glyph(symbol: Symbol) {
  match symbol {
    :stair => {
      <circle class="wheel" r="12"/>
      <path class="spokes" d="M-12 0H12M0-12V12M-8.5-8.5l17 17M-8.5 8.5l17-17"/>
    }
    :opening => <circle class="hole" r="12"/>
    :dead_end => <path class="cross" d="M-8-8L8 8M-8 8L8-8"/>
    :overhead => <circle class="ghost" r="16"/>
  }
}
