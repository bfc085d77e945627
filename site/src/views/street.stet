// The pavement that the lobby stands on, and its door.
import ../picture/camera { half_side, line, middle_of, polygon }
import ../picture/pavement { on_pavement }
import ../rules/routes { door }

const curb = half_side + 1.5
const edge = half_side + 0.35
const doorstep = middle_of(door.cell).plus(0.0, 0.5)

fn outline(height: F64) -> Text {
  corners = [(-edge, -edge), (edge, -edge), (edge, curb), (-edge, curb)]
  polygon(corners.map(((x, y)) => on_pavement(x, y, height: height)))
}

pub view Pavement() {
  x = doorstep.x

  <path class="curb" d={outline(-6.0)}/>
  <path class="pavement" d={outline(0.0)}/>
  for joint in -2..=2 {
    <path
      class="joint"
      d={line([on_pavement(F64(joint), half_side), on_pavement(F64(joint), curb)])}
    />
  }
  <path
    class="spill"
    d={polygon([
      on_pavement(x - 0.3, half_side),
      on_pavement(x + 0.3, half_side),
      on_pavement(x + 0.8, curb),
      on_pavement(x - 0.8, curb),
    ])}
  />
}

// The door is drawn flat, and then slanted to lie in the front wall.
pub view Door() {
  <g transform="translate({on_pavement(doorstep.x, doorstep.y).text()}) skewY(11.3)">
    <path class="porch" d="M-20 0v-26a20 12 0 0 1 40 0v26Z"/>
    <path class="doorway" d="M-14 0v-19h28v19Z"/>
    <rect class="sign" x="-14" y="-31" width="28" height="10" rx="2"/>
    <text y="-23.2">"EXIT"</text>
  </g>
}
