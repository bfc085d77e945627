// The exploded stack, with a row for each floor.
import ../names { floor_name, floor_paint }
import ../picture/camera { storey }
import ../state
import ./floor { Floor }

pub view Stack() {
  <section class="stack-of-floors" aria-label="The tower" style.--floors={state.tower.height()}>
    for placed in state.tower.stack.reversed() key placed.id { <Storey id={placed.id}/> }
  </section>
}

view Storey(id: Size) {
  level = state.tower.level_of(id) else return

  <div class="storey paint-{floor_paint(id)}">
    <h2>{floor_name(id)}</h2>
    <svg viewBox="-205 {-storey / 2.0} 410 {storey}" role="img" aria-label="{floor_name(id)} floor">
      <Floor level={level}/>
    </svg>
  </div>
}
