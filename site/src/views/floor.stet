// The picture of one floor.
import ../picture/camera { line, middle_of, polygon, project, storey }
import ../picture/spiral
import ../picture/walls { Wall, corners_of, faces_of, wall_height, walls_of }
import ../rules/grid { Cell, all_cells }
import ../rules/plan { Plan }
import ../rules/routes { Spot, connects }
import ../state
import ./figure { Figure }
import ./street { Door, Pavement }

pub view Floor(level: Size) {
  live plan = state.floors[level]
  live lit = all_cells.filter(cell => state.exits.has(Spot { level, cell }))
  live walls = walls_of(@plan)

  <g>
    if level == 0 { <Pavement/> }
    for room in Set.of(@plan.rooms) {
      cells = all_cells.filter(cell => @plan.room_at(cell) == room)
      <path class="room" class.lit={@lit.has(cells[0])} d={cells.map(tile).join("")}/>
    }
    for cell in @plan.openings key cell.index() {
      <g class="opening" transform="translate({project(middle_of(cell)).text()})">
        <ellipse class="rim" rx="20" ry="10"/>
        <ellipse class="shaft" cy="2" rx="16.5" ry="7"/>
      </g>
    }
    <Walls walls={@walls} lit={@lit}/>
    for cell in @plan.stairs key cell.index() {
      <g transform="translate({project(middle_of(cell)).text()})">
        <Stair
          is_connected={connects(state.floors, level, cell)}
          is_on_top={level == state.floors.size - 1}
        />
      </g>
    }
    for person in state.everyone.filter(it => it.home.level == level) key person.id {
      <Figure
        id={person.id}
        floor_id={state.floor_id_of(person)}
        at={project(middle_of(person.home.cell))}
        is_stranded={state.stranded.has(person)}
      />
    }
    if level == 0 { <Door/> }
  </g>
}

fn tile(cell: Cell) -> Text { polygon(corners_of(cell).map(corner => project(corner))) }

view Walls(walls: [Wall], lit: [Cell]) {
  for i, face in faces_of(walls) key i {
    <path class="face" class.shaded={face.is_shaded} d={face.outline}/>
    if face.window is some(window) {
      <path class="window" class.lit={lit.has(face.inside)} d={window}/>
    }
  }
  <path class="coping" d={walls.map(top_of).join("")}/>
}

fn top_of(wall: Wall) -> Text {
  line([project(wall.from, height: wall_height), project(wall.to, height: wall_height)])
}

// A stair reaches up into the picture of the next floor, to show the cell where it ends.
view Stair(is_connected: Bool, is_on_top: Bool) {
  <g class="stair" class.connected={is_connected}>
    <ellipse class="footing" rx="21" ry="10.5"/>
    for i, tread in spiral.treads key i { <path class="tread" d={tread}/> }
    <path class="post" d="M0 0V{-spiral.solid_height - 6.0}"/>
    if is_connected {
      <g class="reach">
        <path class="handrail" d={spiral.handrail}/>
        <ellipse class="landing" cy={-storey} rx="20" ry="10"/>
      </g>
    } else if not is_on_top {
      <g class="reach">
        <path class="plumb-line" d="M0 {-spiral.solid_height - 10.0}V{-storey}"/>
        <path class="dead-end" d="M-10 {-storey - 5.0}l20 10m0 -10l-20 10"/>
      </g>
    }
  </g>
}
