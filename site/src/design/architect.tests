import ../rules/grid

type SmallHeight = Int where 3 <= it <= 6

test "a new puzzle is as tall as its brief, starts unsolved and is tidily built" (
  height: SmallHeight,
  seed: u16,
) {
  puzzle = design(Brief { height, three_room_floors: 2, decoys: 3 }, seed)
  people = residents(puzzle.tower.floors())
  expect puzzle.tower.height() == height
  expect stranded(puzzle.tower.floors()).size >= people.size - 1

  // The lobby has one tenant, two floors have three, and the others have two. They're numbered as
  // the floors are dealt, and not as they're solved.
  expect people.map(person => Int(person.id)) == List.filled_by(2 * height + 1, id => id)
  for plan in puzzle.tower.plans {
    contents = plan.stairs + plan.openings + plan.tenants.map(tenant => tenant.home)
    expect Set.of(contents).size == contents.size and not plan.stairs.is_empty()
    expect plan.tenants.all(tenant => not sites.has(tenant.home))
  }
}

test "the same seed gives the same puzzle" {
  brief = Brief { height: 4 }
  expect design(brief, 7) == design(brief, 7) and design(brief, 7) != design(brief, 8)
}

test "every pose maps the sites onto each other" {
  expect sites.size == 12
  for pose in grid.all_poses { expect sites.all(cell => sites.has(pose.apply(cell))) }
}
