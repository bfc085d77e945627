// A tenant, standing on the picture's origin. Their coat is the color of the floor they live on.
import ../names { floor_paint, tenant_name }
import ../picture/camera { Point }

pub view Figure(id: Size, floor_id: Size, at: Point, is_stranded: Bool, is_named: Bool = true) {
  <g
    class="figure paint-{floor_paint(floor_id)} looks-{id % 5}"
    class.stranded={is_stranded}
    transform="translate({at.text()})"
  >
    <ellipse class="shadow" rx="9" ry="4"/>
    <g class="body">
      <path class="coat" d="M-7 0C-7.5-11-5-17 0-17S7.5-11 7 0Q0 3-7 0Z"/>
      <circle class="head" cy="-21.5" r="5.6"/>
      <path class="hair" d="M-5.8-21.5a5.8 5.8 0 0 1 11.6 0Q2-26-5.8-21.5Z"/>
    </g>
    if is_stranded {
      <g class="worry" transform="translate(12 -29)">
        <circle r="6"/>
        <path d="M0-3v3.2M0 3v.1"/>
      </g>
    }
    if is_named { <text y="13">{tenant_name(id)}</text> }
  </g>
}
