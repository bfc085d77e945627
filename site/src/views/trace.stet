// The route of the tenant who has been picked, as a line on the tower or its plans, and as a
// sentence.
import ../attention
import ../names { tenant_name }
import ../picture/camera { Point, flat, line, middle_of }
import ../picture/legs { legs_of }
import ../picture/trail { point_of }
import ../rules/residents { flights_in }
import ../rules/routes { Spot, door }
import ../state

pub view TracedLine() {
  route = attention.traced_route else return
  path = line(route.map(point_of))
  start = point_of(route[0])

  <g class="trace" class.blocked={route.last() != door}>
    <circle class="start" cx={start.x} cy={start.y - 11.0} r="23"/>
    <path class="casing" d={path}/>
    <path class="dashes" d={path}/>
  </g>
}

// The parts of the route that are on one plan. A flight has its number at both of its ends.
pub view TracedLegs(level: Size) {
  route = attention.traced_route else return
  all_legs = legs_of(route)

  for i, leg in all_legs key i {
    if leg.level != level { continue }
    points = leg.cells.map(cell => flat(middle_of(cell)))
    <g class="trace" class.blocked={route.last() != door}>
      <path class="casing" d={line(points)}/>
      <path class="dashes" d={line(points)}/>
      if i == 0 {
        <circle class="start" cx={points[0].x} cy={points[0].y} r="19"/>
      } else {
        <Flight number={i} at={points[0]}/>
      }
      if i < all_legs.size - 1 { <Flight number={i + 1} at={points[points.size - 1]}/> }
    </g>
  }
}

view Flight(number: Int, at: Point) {
  <g class="flight" transform="translate({at.text()})">
    <circle r="9"/>
    <text y="4.5">"{number}"</text>
  </g>
}

pub view TracedSentence() {
  <p class="sentence" aria-live="polite">
    if attention.traced is some(id) and attention.traced_route is some(route) {
      {describe(tenant_name(id), route)}
    } else {
      "Pick a name to see where they'd walk."
    }
  </p>
}

fn describe(name: Str, route: [Spot]) -> Text {
  if route.last() != door {
    return "{name} has no way out. The line shows how near they get."
  }

  flights = flights_in(route)
  if flights.up == 0 {
    return "{name} goes down {flights.down.with_noun("flight", "flights")}."
  }

  "{name} climbs {flights.up.with_noun("flight", "flights")}, and goes down {flights.down}."
}
