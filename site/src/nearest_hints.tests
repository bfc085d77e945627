// These compare hints with a search on paper that shares no code with the rules, and that isn't
// told the game's own solution.
import ./game { Game }
import ./paper { Sheet, Square, flipped, left_behind, on_paper, turned }
import ./rules/assembly { Assembly }
import ./rules/grid { Pose }

fn ways_round(sheet: Sheet) -> List<Sheet> {
  var found: List<Sheet> = [sheet, flipped(sheet)]
  for at in 0..6 { found.push(turned(found[at])) }
  found
}

// Whether nobody would be left behind, if one more floor joined all of the top stairs.
fn could_be_finished(sheets: [Sheet]) -> Bool {
  open = Square { room: 0, has_stair: false, has_opening: true, tenants: [] }
  left_behind(sheets + [List.filled(5, List.filled(5, open))]).is_empty()
}

// Tries each floor of `rest` next, each way round. That takes a hint, unless it's next already.
fn can_pass_within(hints: Int, built: [Sheet], rest: [Sheet]) -> Bool {
  if hints == 0 or rest.is_empty() { return left_behind(built + rest).is_empty() }
  for at, sheet in rest {
    for way in ways_round(sheet) {
      taller = built + [way]
      cost = if at == 0 and way == sheet { 0 } else { 1 }
      if could_be_finished(taller)
          and can_pass_within(hints - cost, taller, rest[..at] + rest[at + 1..]) {
        return true
      }
    }
  }

  false
}

// If hints get there in as few as there could be, each has brought the nearest solution one nearer.
fn expect_fewest_hints(take game: Game) {
  sheets = on_paper(game.puzzle.tower).map(layer => layer.sheet)
  var hints = 0
  while game.take_hint(true) is not none {
    hints += 1
    expect hints < sheets.size
  }

  expect left_behind(on_paper(game.puzzle.tower).map(layer => layer.sheet)).is_empty()
  expect hints == 0 or not can_pass_within(hints - 1, sheets[..1], sheets[1..])
}

// Carries the floor at one level to another, and twists it there.
data Move { from: u8, to: u8, twist: Pose }

fn make_moves(edit game: Game, moves: [Move]) {
  // Once in a while, a new floor completes the tower by chance, and the next inspection passes it.
  if game.is_passed { return }
  var tower = copy game.puzzle.tower
  for move in moves {
    (from, to) = (1 + move.from % (tower.height() - 1), 1 + move.to % (tower.height() - 1))
    tower.restack(from, to)
    tower.twist(to, move.twist)
  }

  game.rearrange(Assembly(tower))
}

fn grown(built: Int, height: Int, seed: Int) -> Game {
  var game = Game.surprise(built, seed)
  for failure in built..height { game.inspect(seed + failure) }
  game
}

test "however a low tower lies, hints reach a pass in as few as there could be" (
  seed: u16,
  moves: [Move; 4],
) {
  set_time_limit(120s)
  (built, height) = each((3, 3), (4, 4), (3, 4), (5, 5), (3, 5))
  var game = grown(built, height, seed)
  make_moves(edit game, moves)
  expect_fewest_hints(game)
}

// The paper search is too slow to go far in these, so they start near a solution.
test "two moves from any solution, a tower of up to eight floors takes as few hints too" (
  seed: u16,
  moves: [Move; 2],
) {
  set_time_limit(120s)
  (built, height) = each((6, 6), (6, 7), (8, 8), (4, 8))
  var game = grown(built, height, seed)
  while game.take_hint(true) is not none {}
  make_moves(edit game, moves)
  expect_fewest_hints(game)
}
