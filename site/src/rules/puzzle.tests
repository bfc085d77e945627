import json
import ./grid { Cell }
import ./plan { Plan, Tenant }
import ./sketches { horseshoe }

fn shuffled() -> Puzzle {
  var puzzle = Puzzle.of(horseshoe()) else panic("the horseshoe is solved")
  var tower = horseshoe()
  tower.twist(1, grid.clockwise)
  tower.twist(2, grid.mirrored)
  tower.restack(1, 2)
  puzzle.rearrange(tower)
  puzzle
}

// The horseshoe's top stair is in the front right corner.
fn with_attic(opening: Cell) -> Tower {
  var tower = horseshoe()
  tenants: List<Tenant> = [Tenant { id: 4, home: Cell { x: 0, y: 0 } }]
  tower.add(Plan { rooms: List.filled(25, u8(0)), openings: [opening], tenants })
  tower
}

test "a floor that everyone can get out of is added on top of the player's work" {
  var puzzle = shuffled()
  expect puzzle.grow(with_attic(Cell { x: 4, y: 4 }))
  expect puzzle.tower.stack.map(placed => placed.id) == [0, 2, 1, 3]
}

test "a floor whose tenant would be stranded is refused" {
  var puzzle = shuffled()
  expect not puzzle.grow(with_attic(Cell { x: 3, y: 4 }))
  expect not puzzle.grow(horseshoe())
  expect puzzle == shuffled()
}

test "hints solve the tower from the ground up, and then stop" {
  var puzzle = shuffled()
  for level in 1..=2 {
    hint = puzzle.hint() else panic("the tower isn't solved yet")
    expect hint.level == level
    puzzle.rearrange(hint.tower)
  }

  expect puzzle.tower == horseshoe() and puzzle.hint() is none
}

test "a saved puzzle whose solution doesn't work isn't read" {
  tower = json.encode(shuffled().tower)
  solved = json.encode(horseshoe())
  expect json.try_decode<Puzzle>("\{\"tower\":{tower},\"solution\":{solved}}") == shuffled()
  expect json.try_decode<Puzzle>("\{\"tower\":{tower},\"solution\":{tower}}") is none
}
