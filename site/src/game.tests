test "a failed inspection adds a floor, and the taller tower can still pass" {
  var game = Game(0)
  game.inspect(1)
  expect not game.is_passed and game.failures == 1 and game.puzzle.tower.height() == 4
  game.rearrange(copy game.puzzle.solution)
  game.inspect(2)
  expect game.is_passed and game.failures == 1 and game.puzzle.tower.height() == 4
}
