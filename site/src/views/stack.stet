// The exploded stack, with a row for each floor.
import extra/sortable { Sortable }
import ../attention
import ../inspection
import ../names { floor_name, floor_paint }
import ../picture/camera { storey }
import ../state
import ./controls { Lift, Twists }
import ./crowd { Crowd }
import ./floor { Floor }
import ./trace { TracedLine }

pub view Stack() {
  live height = state.tower.height()

  // The list runs down the page, so it starts with the top floor.
  live movable = state.tower.stack[1..].reversed().map(placed => placed.id)

  <section
    class="tower"
    aria-label="The tower"
    class.locked={not state.can_move}
    style.--floors={@height}
  >
    <Sortable
      items={@movable}
      id={id => id}
      name={id => floor_name(id)}
      label="Floors"
      by_handle_only={not state.can_move}
      on.move={state.restack(value.id, @height - 1 - value.to.index)}
    >
      view row(id) { <Storey id={id}/> }
    </Sortable>
    <Storey id={0}/>
  </section>
}

view Storey(id: Size) {
  level = state.tower.level_of(id) else return

  <div
    class="storey paint-{floor_paint(id)}"
    id="floor-{id}"
    role="presentation"
    class.chosen={id == attention.floor_id}
    on.click={attention.choose(id)}
  >
    <div class="tag"><Lift id={id} level={level}/></div>
    <Picture id={id} level={level}/>
    <div class="twists">
      if level > 0 { <Twists id={id}/> }
    </div>
  </div>
}

view Picture(id: Size, level: Size) {
  <svg
    class="picture"
    viewBox="-205 {-storey / 2.0} 410 {storey}"
    role="img"
    aria-label="{floor_name(id)} floor"
  >
    <Floor level={level} plan={state.floors[level]} pose={state.tower.stack[level].pose}/>
    // The lobby is painted last, so what spans several floors goes in its picture.
    if level == 0 {
      <TracedLine/>
      if inspection.visit is some(visit) { <Crowd procession={visit.procession}/> }
    }
  </svg>
}
