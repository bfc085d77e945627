import ./grid { Cell }
import ./sketches { horseshoe }

fn stranded_ids(floors: [Plan]) -> List<Size> { stranded(floors).map(person => person.id) }

test "nobody is stranded in a solved tower" {
  expect residents(horseshoe().floors()).size == 4
  expect stranded_ids(horseshoe().floors()).is_empty()
}

test "turning the top floor strands everyone but the tenant above the hall" {
  var tower = horseshoe()
  tower.twist(2, grid.counterclockwise)
  tower.twist(2, grid.counterclockwise)
  expect stranded_ids(tower.floors()) == [0, 1, 3]
}

test "the tenant behind the lobby goes up two flights and down two" {
  route = walk(horseshoe().floors(), Spot { level: 0, cell: Cell { x: 0, y: 2 } })
  expect flights_in(route) == Flights { up: 2, down: 2 } and route.last() == door
}

test "someone who's stranded comes down as far as they can, and stops at the wall by the door" {
  floors = horseshoe().floors()
  route = walk(floors[..2], Spot { level: 1, cell: Cell { x: 1, y: 2 } })
  expect route.last() == Spot { level: 0, cell: Cell { x: 1, y: 4 } }
  expect flights_in(route) == Flights { up: 0, down: 1 }
}
