// The picture of one floor.
import ../inspection
import ../picture/camera { Point, line, middle_of, polygon, project, storey }
import ../picture/spiral
import ../picture/swing { Swing }
import ../picture/walls { Wall, corners_of, faces_of, wall_height, walls_of }
import ../rules/grid { Cell, Pose, all_cells }
import ../rules/plan { Plan }
import ../rules/routes { connects }
import ../state
import ./figure { Figure }
import ./street { Door, Pavement }

const swing_ms = 320.0

pub view Floor(level: Size, plan: Plan, pose: Pose) {
  var drawn_pose = pose
  var swing = Swing {}

  live lit = all_cells.filter(cell => state.is_lit(level, cell))
  live at_home = state.everyone.filter(it => it.home.level == level and inspection.visit is none)

  task follow_pose {
    restart on pose

    if pose == @drawn_pose { return }
    @swing = Swing.between(@drawn_pose, pose)
    @drawn_pose = pose
    if Window.matches_media("(prefers-reduced-motion: reduce)") { @swing.remaining = 0.0 }
    start = await Window.next_frame()
    while @swing.remaining > 0.0 {
      now = await Window.next_frame()
      @swing.remaining = max(1.0 - (now - start) / swing_ms, 0.0)
    }
  }

  <g class.swinging={@swing.remaining > 0.0}>
    if level == 0 { <Pavement/> }
    <Slab plan={plan} lit={@lit} swing={@swing}/>
    <Walls plan={plan} lit={@lit} swing={@swing}/>
    for cell in plan.stairs.sorted_by(it => (it.y, it.x)) key cell.index() {
      <Stair level={level} cell={cell} at={place(cell, @swing)}/>
    }
    for person in @at_home key person.id {
      <Figure
        id={person.id}
        floor_id={state.floor_id_of(person)}
        at={place(person.home.cell, @swing)}
        is_stranded={state.reveals_stranded and state.stranded.has(person)}
      />
    }
    if level == 0 { <Door/> }
  </g>
}

fn place(cell: Cell, swing: Swing) -> Point { project(swing.carry(middle_of(cell))) }

view Slab(plan: Plan, lit: [Cell], swing: Swing) {
  for room in Set.of(plan.rooms) {
    cells = all_cells.filter(cell => plan.room_at(cell) == room)
    <path
      class="room"
      class.lit={lit.has(cells[0])}
      d={cells.map(cell => tile(cell, swing)).join("")}
    />
  }
  for cell in plan.openings key cell.index() {
    <g class="opening" transform="translate({place(cell, swing).text()})">
      <ellipse class="rim" rx="20" ry="10"/>
      <ellipse class="shaft" cy="2" rx="16.5" ry="7"/>
    </g>
  }
}

fn tile(cell: Cell, swing: Swing) -> Text {
  polygon(corners_of(cell).map(corner => project(swing.carry(corner))))
}

view Walls(plan: Plan, lit: [Cell], swing: Swing) {
  live walls = walls_of(plan)
    .map(wall => Wall { ..wall, from: swing.carry(wall.from), to: swing.carry(wall.to) })

  for i, face in faces_of(@walls) key i {
    <path class="face" class.shaded={face.is_shaded} d={face.outline}/>
    if face.window is some(window) {
      <path class="window" class.lit={lit.has(face.inside)} d={window}/>
    }
  }
  <path class="coping" d={@walls.map(top_of).join("")}/>
}

fn top_of(wall: Wall) -> Text {
  line([project(wall.from, height: wall_height), project(wall.to, height: wall_height)])
}

// A stair reaches up into the picture of the next floor, to show the cell where it ends.
view Stair(level: Size, cell: Cell, at: Point) {
  live is_connected = connects(state.floors, level, cell)

  <g class="stair" class.connected={@is_connected} transform="translate({at.text()})">
    <ellipse class="footing" rx="21" ry="10.5"/>
    for i, tread in spiral.treads key i { <path class="tread" d={tread}/> }
    <path class="post" d="M0 0V{-spiral.solid_height - 6.0}"/>
    if @is_connected {
      <g class="reach">
        <path class="handrail" d={spiral.handrail}/>
        <ellipse class="landing" cy={-storey} rx="20" ry="10"/>
      </g>
    } else if level < state.floors.size - 1 {
      <g class="reach">
        <path class="plumb-line" d="M0 {-spiral.solid_height - 10.0}V{-storey}"/>
        <path class="dead-end" d="M-10 {-storey - 5.0}l20 10m0 -10l-20 10"/>
      </g>
    }
  </g>
}
