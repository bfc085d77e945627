// The exploded stack, with a row for each block or loose floor.
import extra/sortable { Sortable }
import ../attention
import ../inspection
import ../names { floor_name, floor_paint }
import ../picture/camera { storey }
import ../play
import ../state
import ./controls { BoltButton, Lift, Twists }
import ./crowd { Crowd }
import ./floor { Floor }
import ./trace { TracedLine }

// The floor that was last pressed, even on one of its buttons. Sortable only says which block was
// moved, and this says which of that block's floors is then the chosen one.
var grabbed: Size? = none

pub view Stack() {
  // The ids of each block's floors. The page runs downward, so both start from the top.
  live blocks = state.assembly.blocks()
    .reversed()
    .map(it => state.tower.stack[it.bottom..it.top + 1].reversed().map(placed => placed.id))

  // The last block is the lobby's.
  live movable = @blocks[..@blocks.size - 1]
  live can_drag = state.can_move and @movable.size > 1

  fn drop(from: Size, to: Size) {
    id = @movable[from].first_where(it => it == @grabbed) else @movable[from][0]
    if state.tower.level_of(@movable[to][0]) is some(level) {
      play.move_floor(id, :carry_past(level))
    }
  }

  <section
    class="tower"
    aria-label="The tower"
    class.locked={not state.can_move}
    class.still={not @can_drag}
    style.--floors={state.tower.height()}
  >
    <Sortable
      items={@movable}
      id={ids => ids[ids.size - 1]}
      name={ids => ids.map(floor_name).join(" and ")}
      label="Floors"
      by_handle_only={not @can_drag}
      on.move={drop(value.from.index, value.to.index)}
    >
      view row(ids) { <Block ids={ids}/> }
    </Sortable>
    <Block ids={@blocks[@blocks.size - 1]}/>
  </section>
}

view Block(ids: [Size]) {
  <div class.block={ids.size > 1}>
    for id in ids { <Storey id={id}/> }
  </div>
}

view Storey(id: Size) {
  level = state.tower.level_of(id) else return

  <div
    class="storey paint-{floor_paint(id)}"
    id="floor-{id}"
    role="presentation"
    class.chosen={id == attention.floor_id}
    on.click={attention.choose(id)}
    on.pointerdown={@grabbed = id}
    // `Tool`, in controls.stet, stops the pointerdown on a button so that it can't start a drag.
    // The mousedown still arrives. It wouldn't do alone, since a dragging finger never sends one.
    on.mousedown={@grabbed = id}
  >
    <div class="tag"><Lift id={id} level={level}/></div>
    <Picture id={id} level={level}/>
    <div class="twists">
      if level > 0 { <Twists id={id} level={level}/> }
    </div>
    if level > 0 {
      <div class="seam" class.bolted={state.assembly.is_bolted(level)}>
        <BoltButton id={id} level={level}/>
      </div>
    }
  </div>
}

view Picture(id: Size, level: Size) {
  <svg
    class="picture"
    viewBox="-205 {-storey / 2.0} 410 {storey}"
    role="img"
    aria-label="{floor_name(id)} floor"
  >
    <Floor level={level} plan={state.floors[level]} pose={state.tower.stack[level].pose}/>
    // The lobby is painted last, so what spans several floors goes in its picture.
    if level == 0 {
      <TracedLine/>
      if inspection.visit is some(visit) { <Crowd procession={visit.procession}/> }
    }
  </svg>
}
