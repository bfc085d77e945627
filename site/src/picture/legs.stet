// A route, cut at each flight, for drawing on plans that lie side by side.
import ../rules/grid { Cell }
import ../rules/routes { Spot }

// What's walked on one floor between two flights.
pub data Leg { level: Int, cells: List<Cell> }

pub fn legs_of(route: [Spot]) -> List<Leg> {
  var legs = List<Leg>()
  for spot in route {
    if legs.last()?.level != spot.level { legs.push(Leg { level: spot.level, cells: [] }) }
    legs[legs.size - 1].cells.push(spot.cell)
  }

  legs
}

test "the legs are the whole route, with one flight between each and the next" (
  steps: List<(Bool, Cell)>,
) {
  route = steps.map(((is_upstairs, cell)) => Spot { level: if is_upstairs { 1 } else { 0 }, cell })
  legs = legs_of(route)
  expect legs.flat_map(leg => leg.cells.map(cell => Spot { level: leg.level, cell })) == route
  for i, leg in legs {
    expect not leg.cells.is_empty() and legs.get(i + 1)?.level != leg.level
  }
}
