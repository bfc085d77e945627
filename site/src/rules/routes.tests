import ./sketches { horseshoe }

fn at(level: Int, x: Int, y: Int) -> Spot { Spot { level, cell: Cell { x, y } } }

test "a stair connects to the opening straight above it, and not to one that's a cell away" {
  var floors = horseshoe().floors()
  corner = Cell { x: 0, y: 0 }
  expect connects(floors, 0, corner)
  for nearby in [Cell { x: 1, y: 0 }, Cell { x: 0, y: 1 }, Cell { x: 1, y: 1 }] {
    floors[1].openings = [nearby]
    expect not connects(floors, 0, corner) and not connects(floors, 0, nearby)
  }
}

test "a stair on the top floor leads nowhere" {
  expect not connects(horseshoe().floors(), 2, Cell { x: 4, y: 4 })
}

test "the way out of the back of the lobby is up two flights and down the other side" {
  route = routes_to(horseshoe().floors(), door)[at(0, 0, 2)]
  flights = landings(route)
  expect flights == [at(1, 0, 0), at(2, 1, 3), at(1, 3, 0), at(0, 4, 3)]

  // The shortest way has 2, 4, 5, 4 and 3 strides, with the four flights between them.
  expect route.size == 1 + 18 + 4
}

// The spots where a route comes onto another floor.
fn landings(route: [Spot]) -> List<Spot> {
  var found = List<Spot>()
  for i in 1..route.size {
    if route[i].level != route[i - 1].level { found.push(route[i]) }
  }

  found
}

test "with the floor above turned away, only the hall leads to the door" {
  var tower = horseshoe()
  tower.twist(1, grid.clockwise)
  routes = routes_to(tower.floors(), door)
  expect routes.size == 15 and routes.all((spot, _) => spot.level == 0 and spot.cell.x >= 2)
}
