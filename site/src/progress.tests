import test_tabs { BrowserTab, css, open_tab }
import ./player { inspect, merits, solve_gatehouse, stars_of, stranded_names }

with test_tabs

// This ends in the street.
fn pass_by_hints(tab: BrowserTab, hints: Int) {
  for _ in 0..hints { tab.click("Hint") }
  inspect(tab)
  tab.click("Admire it")
  tab.click("All towers")
}

test "working by eye hides every sign of who's stranded, until the inspector comes" {
  tab = open_tab("/")
  tab.click("Bo")
  giveaways = css(".room.lit, .window.lit, .worry, .trace, .roll li, .meter")
  expect tab.count(giveaways) > 0
  tab.click("Solve by eye")
  expect tab.count(giveaways) == 0
  tab.click("Call the inspector")
  expect stranded_names(tab) == ["Ada", "Cleo", "Dev", "Esme"]
  tab.click("Skip to the verdict")
  tab.click("Back to work")
  expect tab.count(giveaways) == 0
}

test "a pass by eye, at the first call and with no hints has three stars, which are never lost" {
  tab = open_tab("/")
  tab.click("Solve by eye")
  solve_gatehouse(tab)
  inspect(tab)
  expect merits(tab) == ["Passed at the first call", "Took no hints", "Solved by eye"]

  tab.click("Admire it")
  tab.click("All towers")
  tab.click("The Gatehouse, 3 stars")
  for _ in 0..2 { tab.click("Hint") }
  inspect(tab)
  expect merits(tab) == ["Passed at the first call", "Solved by eye"]
  tab.click("Admire it")
  tab.click("All towers")
  expect tab.count(css(".lot .earned")) == 3
}

test "one look at the list after the first move costs the star" {
  tab = open_tab("/")
  tab.click("Solve by eye")
  solve_gatehouse(tab)
  for _ in 0..2 { tab.click("Solve by eye") }
  inspect(tab)
  expect merits(tab) == ["Passed at the first call", "Took no hints"]
}

test "the list costs the star if it's shown after even one move" {
  tab = open_tab("/")
  tab.click("Move Teal down")
  tab.click("Solve by eye")
  tab.click("Mirror Coral")
  tab.click("Turn Coral counterclockwise")
  inspect(tab)
  expect merits(tab) == ["Passed at the first call", "Took no hints"]
}

test "the list costs nothing before the first move, or after the pass" {
  tab = open_tab("/")
  for _ in 0..3 { tab.click("Solve by eye") }
  solve_gatehouse(tab)
  tab.click("Call the inspector")
  tab.click("Solve by eye")
  tab.click("Skip to the verdict")
  expect merits(tab) == ["Passed at the first call", "Took no hints", "Solved by eye"]
}

test "a pass with no stars still lights the tower" {
  tab = open_tab("/")
  inspect(tab)
  tab.click("Back to work")
  for _ in 0..3 { tab.click("Hint") }
  inspect(tab)
  expect tab.is_visible("Passed") and merits(tab).is_empty()
  tab.click("Admire it")
  tab.click("All towers")
  expect tab.count(css(".lot .lit")) == 1 and tab.count(css(".lot .earned")) == 0
  expect tab.name_of(css(".lot:has(.lit)")) == "The Gatehouse, 0 stars"
}

test "passing one tower keeps the stars of the others, and a surprise tower changes none" {
  tab = open_tab("/")
  solve_gatehouse(tab)
  inspect(tab)
  tab.click("Next tower")
  pass_by_hints(tab, 2)
  tab.click("4 floors")
  pass_by_hints(tab, 3)
  tab.reload()
  tab.click("All towers")
  expect tab.texts(css(".lot:has(.lit) .name")) == ["1. The Gatehouse", "2. Pepper Mill"]
  expect ["The Gatehouse", "Pepper Mill"].map(name => stars_of(tab, name)) == [2, 1]
}

test "a better pass raises a tower's stars" {
  tab = open_tab("/")
  pass_by_hints(tab, 2)
  expect stars_of(tab, "The Gatehouse") == 1
  tab.click("The Gatehouse, 1 star")
  solve_gatehouse(tab)
  inspect(tab)
  tab.click("Admire it")
  tab.click("All towers")
  expect stars_of(tab, "The Gatehouse") == 2
}
