// The tenants on the move, and the inspector who waits for them.
import ../inspection
import ../picture/camera { half_side }
import ../picture/pavement { on_pavement }
import ../picture/procession { Procession }
import ../state
import ./figure { Figure }

pub view Crowd(procession: Procession) {
  seconds = inspection.seconds * procession.pace

  <g class="crowd">
    for walker in procession.walkers key walker.person.id {
      has_arrived = seconds >= walker.trail.seconds()
      <g class.walking={not has_arrived} class.outside={has_arrived and walker.gets_out}>
        <Figure
          id={walker.person.id}
          floor_id={state.floor_id_of(walker.person)}
          at={walker.trail.point_at(seconds)}
          is_stranded={has_arrived and not walker.gets_out}
          is_named={not has_arrived}
        />
      </g>
    }
    <Inspector/>
  </g>
}

view Inspector() {
  <g class="inspector" transform="translate({on_pavement(0.1, half_side + 1.3).text()})">
    <ellipse rx="10" ry="4.5" fill="#0b0c1e55" stroke="none"/>
    <path d="M-8 0C-8-13-6-20 0-20S8-13 8 0Q0 3-8 0Z" fill="#2c3e8f"/>
    <circle cy="-25" r="6" fill="#e9b98f"/>
    <path d="M-9-27h18M-5.5-27a5.5 7 0 0 1 11 0Z" fill="#15122e" stroke-width="2"/>
    <rect x="3" y="-17" width="9" height="12" rx="1" fill="white" transform="rotate(12)"/>
  </g>
}
