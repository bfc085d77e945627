// These mix hints with the player's other steps, and check where they lead and what they cost.
import test_tabs { BrowserTab, css, open_tab }
import ./player {
  figures, ground_up, inspect, merits, open_folly, open_save, saved_game, solve_gatehouse,
  solved_save, stranded_names,
}

with test_tabs

type Step = hint | switch | mirror | undo | redo | reload

fn undo_and_redo(tab: BrowserTab) -> (Bool, Bool) {
  (tab.is_enabled("Undo"), tab.is_enabled("Redo"))
}

// Returns whether the hint moved a floor, or told the player something that was hidden.
fn hint_helps(tab: BrowserTab) -> Bool {
  (before, history) = (saved_game(tab), undo_and_redo(tab))
  is_hidden = tab.count(css(".roll li")) == 0
  tab.click("Hint")
  after = saved_game(tab)
  expect after.has(:by_eye) == before.has(:by_eye) and after.has(:first_time)
  if after.puzzle != before.puzzle { return true }

  expect tab.is_visible("Everyone can get out already. Call the inspector!")
  expect after.moves == before.moves and undo_and_redo(tab) == history
  is_hidden
}

test "Took no hints is kept just until a hint helps, whatever comes before and after" {
  set_time_limit(120s)
  (first, second) = (Step.all[each(0..Step.all.size)], Step.all[each(0..Step.all.size)])
  tab = open_save(solved_save(1))
  var was_helped = false
  for step in [first, second, :hint, :undo, :reload] {
    match step {
      :hint => if hint_helps(tab) { was_helped = true }
      :switch => tab.click("Solve by eye")
      :mirror => tab.click("Mirror Teal")
      :undo => tab.press("control+z")
      :redo => tab.press("control+shift+z")
      :reload => tab.reload()
    }

    expect saved_game(tab).has(:unaided) == not was_helped
  }
}

fn struck_out(tab: BrowserTab) -> List<Text> { tab.texts(css(".report s")) }

test "undoing a hint doesn't win its star back" {
  tab = open_tab("/")
  tab.click("Hint")
  tab.click("Undo")
  solve_gatehouse(tab)
  inspect(tab)
  expect merits(tab) == ["Passed at the first call"]
}

test "by eye, a hint that has nothing to put right costs its star, even after a reload" {
  tab = open_tab("/")
  tab.click("Solve by eye")
  solve_gatehouse(tab)
  for _ in 0..2 { tab.click("Hint") }
  expect tab.is_visible("Everyone can get out already. Call the inspector!")
  expect figures(tab) == ["3 floors", "3 moves"]
  tab.reload()
  inspect(tab)
  expect merits(tab) == ["Passed at the first call", "Solved by eye"]
  expect struck_out(tab) == ["Took no hints"]
}

test "Undo passes over a hint that had nothing to put right, and doesn't win its star back" {
  tab = open_tab("/")
  tab.click("Solve by eye")
  solve_gatehouse(tab)
  tab.click("Hint")
  tab.click("Undo")
  expect figures(tab) == ["3 floors", "4 moves"]
  tab.click("Redo")
  inspect(tab)
  expect merits(tab) == ["Passed at the first call", "Solved by eye"]
  expect struck_out(tab) == ["Took no hints"]
}

test "with the list shown, a hint that has nothing to put right is free" {
  tab = open_tab("/")
  solve_gatehouse(tab)
  tab.click("Hint")
  inspect(tab)
  expect merits(tab) == ["Passed at the first call", "Took no hints"]
  expect struck_out(tab) == ["Solved by eye"]
}

// A random tower of four floors.
const three_solutions: [u8] = embed "golden/three_solutions.json"

fn with_plum_first() -> BrowserTab {
  tab = open_save(three_solutions.utf8_lossy())
  for step in ["Move Plum down", "Move Plum down", "Mirror Plum", "Turn Plum clockwise"] {
    tab.click(step)
  }

  tab
}

test "one turn from a pass, a hint makes that turn, though the game holds another solution" {
  set_time_limit(120s)
  tab = with_plum_first()
  steps = [
    "Move Teal down",
    "Turn Teal counterclockwise",
    "Mirror Coral",
    "Turn Coral counterclockwise",
  ]
  for step in steps { tab.click(step) }
  expect ground_up(tab) == "Lobby Plum Teal Coral"
  expect stranded_names(tab) == ["Cleo", "Dev"]
  tab.click("Hint")
  expect tab.texts(css(".advice")) == ["Coral goes above Teal, this way round."]
  expect ground_up(tab) == "Lobby Plum Teal Coral"
  expect tab.texts(css(".tally strong")) == ["9 of 9"] and figures(tab)[1] == "9 moves"
  tab.click("Undo")
  expect stranded_names(tab) == ["Cleo", "Dev"]
}

test "two hints from a pass, two hints get there, even with a reload between them" {
  set_time_limit(120s)
  tab = with_plum_first()
  tab.click("Turn Teal clockwise")
  plum = saved_game(tab).puzzle.tower.stack[1]
  tab.click("Hint")
  expect tab.texts(css(".advice")) == ["Teal goes above Plum, this way round."]
  expect saved_game(tab).puzzle.tower.stack[1] == plum and stranded_names(tab) == ["Cleo", "Dev"]
  tab.reload()
  tab.click("Hint")
  expect tab.texts(css(".tally strong")) == ["9 of 9"]
}

test "in a tower with one solution, hints go up from the ground" {
  set_time_limit(120s)
  tab = open_folly()
  for name in ["Teal", "Sky", "Moss", "Rose", "Plum"] {
    tab.click("Hint")
    expect tab.texts(css(".advice"))[0].starts_with("{name} goes above ")
  }

  expect tab.texts(css(".tally strong")) == ["19 of 19"]
}

test "what a hint said stays under the main button until the game next changes" {
  set_time_limit(120s)
  tab = open_tab("/")
  for step in ["Hint", "Solve by eye", "Plans", "How to play", "Got it"] { tab.click(step) }
  expect tab.texts(css(".call small")) == ["Teal goes above Lobby, this way round."]
  expect figures(tab)[1] == "1 move"
  tab.click("Bolt Teal to Lobby")
  expect tab.texts(css(".call small")) == ["If anyone is stranded, you get one more floor."]
  expect figures(tab)[1] == "2 moves"
}
