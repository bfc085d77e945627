import ../rules/residents { residents }
import ./architect { Brief, design }

test "a floor is found after each of many failures, with tenants of its own" {
  seed = each(0..12)
  var puzzle = design(Brief { height: 3 + seed % 3, three_room_floors: 1, decoys: seed % 4 }, seed)
  for failure in 0..10 {
    was = copy puzzle.tower
    extend(edit puzzle, seed * 100 + failure)
    expect puzzle.tower.height() == was.height() + 1
    expect not puzzle.tower.plans[was.height()].tenants.is_empty()
  }

  ids = residents(puzzle.tower.floors()).map(person => person.id)
  expect Set.of(ids).size == ids.size
}

test "the last resort always fits" (seed: u16) {
  var puzzle = design(Brief { height: 4, decoys: 4 }, seed)
  var rng = random.new(seed)
  for _ in 0..2 { expect puzzle.grow(with_attic(edit rng, puzzle.solution)) }
}

test "a new floor may belong at any level of the solution" {
  var levels = Set<Size?>()
  for seed in 0..40 {
    var puzzle = design(Brief { height: 4 }, seed)
    extend(edit puzzle, seed)
    levels.add(puzzle.solution.level_of(4))
  }

  expect levels.size == 4
}
