// The route of the tenant who has been picked, as a line on the tower and as a sentence.
import ../attention
import ../names { tenant_name }
import ../picture/camera { line }
import ../picture/trail { point_of }
import ../rules/residents { flights_in }
import ../rules/routes { Spot, door }
import ../state

pub view TracedLine() {
  route = attention.traced_route else return
  path = line(route.map(point_of))
  start = point_of(route[0])

  <g class="trace" class.blocked={route.last() != door}>
    <circle class="start" cx={start.x} cy={start.y - 11.0} r="23"/>
    <path class="casing" d={path}/>
    <path class="dashes" d={path}/>
  </g>
}

pub view TracedSentence() {
  <p class="sentence" aria-live="polite">
    if attention.traced is some(id) and attention.traced_route is some(route) {
      {describe(tenant_name(id), route)}
    } else {
      "Pick a name to see where they'd walk."
    }
  </p>
}

fn describe(name: Str, route: [Spot]) -> Text {
  if route.last() != door {
    return "{name} has no way out. The line shows how near they get."
  }

  flights = flights_in(route)
  if flights.up == 0 {
    return "{name} goes down {flights.down.with_noun("flight", "flights")}."
  }

  "{name} climbs {flights.up.with_noun("flight", "flights")}, and goes down {flights.down}."
}
