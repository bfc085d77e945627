// Designs new puzzles. It only proposes them, and `Puzzle.of` decides whether they can be solved.
import random { Rng }
import ../rules/attic { has_roof_stair, reaches_roof }
import ../rules/grid { Cell }
import ../rules/plan { Plan }
import ../rules/puzzle { Puzzle }
import ../rules/residents { residents, stranded }
import ../rules/tower { Placement, Tower }
import ./drafting { any_pose, clear_site, empty_floor, is_clear, move_in, sites }

// The lobby counts as a floor, and a climb of two flights needs two more.
pub type Height = Int where it >= 3

// `three_room_floors` of the floors have three rooms, and the rest have two. `decoys` is the number
// of stairs and openings that the solution has no use for, apart from the stairs on its top floor.
pub data Brief { height: Height, three_room_floors: Size = 0, decoys: Size = 0 }

pub fn design(brief: Brief, seed: Int) -> Puzzle {
  claim reaches_roof(result.solution.floors())

  var rng = random.new(seed)
  loop {
    floors = draft(edit rng, brief)
    puzzle = scramble(edit rng, floors) else continue
    if not has_roof_stair(puzzle.solution.floors()) { continue }

    // A puzzle that starts half solved is no fun.
    start = puzzle.tower.floors()
    if stranded(start).size >= residents(start).size - 1 { return puzzle }
  }
}

// The floors as they're meant to lie.
fn draft(edit rng: Rng, brief: Brief) -> List<Plan> {
  var room_counts =
    List.filled_by(brief.height - 1, i => if i < brief.three_room_floors { 3 } else { 2 })
  rng.shuffle(edit room_counts)
  var floors = List<Plan>()
  for rooms in [2] + room_counts { floors.push(empty_floor(edit rng, rooms)) }
  join_rooms(edit rng, edit floors)
  add_decoys(edit rng, edit floors, brief.decoys)
  floors
}

// Builds flights in a random order, but only between rooms that aren't joined yet. That's Kruskal's
// way to make a maze, and it leaves no flight to spare.
fn join_rooms(edit rng: Rng, edit floors: List<Plan>) {
  var flights = List<(Int, Cell)>()
  for level in 1..floors.size { flights.extend(sites.map(cell => (level, cell))) }
  rng.shuffle(edit flights)

  // Rooms that are joined have the same group.
  var groups = List.filled_by(floors.size * most_rooms, room => room)
  for (level, cell) in flights {
    lower = groups[room_number(floors, level - 1, cell)]
    upper = groups[room_number(floors, level, cell)]
    if lower == upper
        or not is_clear(floors[level - 1], cell)
        or not is_clear(floors[level], cell) {
      continue
    }

    floors[level - 1].stairs.push(cell)
    floors[level].openings.push(cell)
    groups = groups.map(group => if group == upper { lower } else { group })
  }
}

const most_rooms = 3

fn room_number(floors: [Plan], level: Int, cell: Cell) -> Int {
  level * most_rooms + floors[level].room_at(cell)
}

fn add_decoys(edit rng: Rng, edit floors: List<Plan>, decoys: Size) {
  drafting.add_roof_stairs(edit rng, edit floors[floors.size - 1])
  for count in 0..decoys {
    edit floor = floors[rng.between(1, floors.size - 1)]
    cell = clear_site(edit rng, floor) else continue
    if count % 2 == 0 { floor.openings.push(cell) } else { floor.stairs.push(cell) }
  }
}

// Numbers the floors and their tenants in a random order, and draws each floor in a random pose, so
// that nothing gives the solution away. Returns none if the floors weren't a solution.
fn scramble(edit rng: Rng, take floors: List<Plan>) -> Puzzle? {
  var levels = List.filled_by(floors.size - 1, i => i + 1)
  rng.shuffle(edit levels)
  move_in(edit floors[0], 0, is_lobby: true)
  var start = Tower(floors[0])
  var meant = List.filled(floors.size, tower.lobby)
  for level in levels {
    move_in(edit floors[level], start.next_tenant_id())
    pose = any_pose(edit rng)
    meant[level] = Placement { id: start.height(), pose: pose.inverse() }
    start.add(floors[level].posed(pose))
  }

  var solution = copy start
  for level in 1..floors.size { solution.put(level, meant[level]) }
  var puzzle = try Puzzle.of(solution)
  puzzle.rearrange(start)
  puzzle
}
