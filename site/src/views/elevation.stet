// A small picture of a finished tower, with each floor twisted a little further than the last.
import math { tau }
import ../names { floor_paint }

const floor_height = 13.0
const radius = 27.0
const tallest = 7

// `variety` changes the colors and the twist, so that no two towers in the street look alike.
pub view Elevation(floors: Int, variety: Int, is_lit: Bool) {
  top = -floor_height * F64(floors)
  sky = floor_height * F64(tallest) + 26.0

  <svg viewBox="-34 {-sky} 68 {sky}" class.lit={is_lit} aria-hidden="true">
    <path class="roof" d="M-15 {top}L0 {top - 17.0}L15 {top}ZM0 {top - 17.0}v-8l8 2.5-8 2.5"/>
    for level in 0..floors {
      <g
        class="paint-{floor_paint(if level == 0 { 0 } else { level + variety })}"
        transform="translate(0 {-floor_height * F64(level + 1)})"
      >
        <TwistedFloor angle={0.2 + (F64(level) * 0.37 + F64(variety) * 0.21) % 1.17}/>
      </g>
    }
  </svg>
}

// A square floor that's turned by less than a quarter shows two of its sides.
view TwistedFloor(angle: F64) {
  corners = [2.5, 1.5, 0.5].map(quarters => radius * (quarters * tau / 4.0 - angle).cos())

  for side in 0..2 {
    (left, width) = (corners[side], corners[side + 1] - corners[side])
    <rect class="side" class.shaded={side == 1} x={left} width={width} height={floor_height - 0.6}/>
    for i, share in [0.18, 0.6] key i {
      <rect class="window" x={left + width * share} y="3.5" width={width * 0.22} height="5.5"/>
    }
  }
}
