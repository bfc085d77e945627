// The side plan, which shows the chosen floor, with a legend.
import ../attention
import ../names { floor_name, floor_paint }
import ./floor_plan { FloorPlan, Glyph, Symbol }

pub view Blueprint() {
  level = attention.level
  id = attention.floor_id

  <figure class="blueprint paint-{floor_paint(id)}">
    <figcaption><strong>{floor_name(id)}</strong>" from above"</figcaption>
    <FloorPlan level={level} aria-label="The plan of {floor_name(id)}"/>
    <ul class="legend">
      for symbol in Symbol.all {
        <li>
          <svg viewBox="-19 -19 38 38" aria-hidden="true"><Glyph symbol={symbol}/></svg>
          {symbol.label}
        </li>
      }
    </ul>
  </figure>
}
