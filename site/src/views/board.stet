// The drawing board, which has every floor from above, in reading order from the lobby up.
import ../attention
import ../names { floor_name, floor_paint }
import ../state
import ./controls { BoltButton, Lift, SwapButton, Twists }
import ./floor_plan { FloorPlan }
import ./trace { TracedLegs }

pub view Board() {
  <section class="board" aria-label="The tower" class.locked={not state.can_move}>
    for placed in state.tower.stack key placed.id { <FloorCard id={placed.id}/> }
  </section>
}

view FloorCard(id: Size) {
  level = state.tower.level_of(id) else return

  <div
    class="floor-card paint-{floor_paint(id)}"
    id="floor-{id}"
    role="presentation"
    class.chosen={id == attention.floor_id}
    class.bolted={state.assembly.is_bolted(level)}
    class.holding={state.assembly.is_bolted(level + 1)}
    on.click={attention.choose(id)}
  >
    <div class="tag"><Lift id={id} level={level}/></div>
    <FloorPlan level={level} aria-label="{floor_name(id)} floor">
      <TracedLegs level={level}/>
    </FloorPlan>
    <div class="twists">
      if level > 0 {
        <BoltButton id={id} level={level}/>
        <SwapButton id={id} level={level}/>
        <Twists id={id} level={level}/>
      }
    </div>
  </div>
}
