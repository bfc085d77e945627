import test_tabs { css, open_tab }
import ../player { free_names, inspect, solve_gatehouse, stranded_names }

with test_tabs

test "the lists and the picture follow each move" {
  tab = open_tab("/")
  expect stranded_names(tab) == ["Ada", "Cleo", "Dev", "Esme"] and free_names(tab) == ["Bo"]
  expect tab.texts(css(".tally")) == ["1 of 5 can reach the street"]
  expect (tab.attribute(css(".meter div"), "style") else "").contains("width: 20%")
  expect tab.texts(css(".figure.stranded text")) == ["Dev", "Esme", "Cleo", "Ada"]

  // Teal's front room is then above the hall, and Ada's stair leads to its back room.
  tab.click("Move Teal down")
  expect stranded_names(tab) == ["Ada", "Bo", "Cleo", "Dev"] and free_names(tab) == ["Esme"]

  tab.click("Turn Teal clockwise")
  expect stranded_names(tab).size == 5 and tab.is_visible("Nobody yet.")
  expect tab.texts(css(".tally")) == ["0 of 5 can reach the street"]
}

test "nobody is stranded in the solved tower" {
  tab = open_tab("/")
  solve_gatehouse(tab)
  expect stranded_names(tab).is_empty() and tab.count(css(".figure.stranded")) == 0
  expect free_names(tab) == ["Ada", "Bo", "Cleo", "Dev", "Esme"]
  expect tab.is_visible("Nobody. Call the inspector!")
}

test "picking a tenant shows their route, which follows the moves" {
  tab = open_tab("/")
  tab.click("Bo")
  expect tab.is_visible("Bo goes down 1 flight.")

  // That's from (1, 2) on the first floor, to the door at (2, 4) in the lobby.
  path = tab.attribute(css(".trace .dashes"), "d") else ""
  expect path.starts_with("M-55.7 -207.1L") and path.ends_with("L-44.5 55.7")

  tab.click("Ada")
  expect tab.is_visible("Ada has no way out. The line shows how near they get.")
  expect tab.count(css(".trace.blocked")) == 1
  solve_gatehouse(tab)
  expect tab.is_visible("Ada climbs 2 flights, and goes down 2.")
  expect tab.count(css(".trace.blocked")) == 0

  tab.click("Ada")
  expect tab.count(css(".trace")) == 0
}

test "Solve by eye only hides a route, but an inspection ends it" {
  set_time_limit(120s)
  tab = open_tab("/")
  tab.click("Bo")
  expect tab.is_visible("Bo goes down 1 flight.")
  tab.click("Solve by eye")
  expect tab.count(css(".trace")) == 0
  tab.click("Solve by eye")
  expect tab.count(css(".trace")) == 1 and tab.is_visible("Bo goes down 1 flight.")
  inspect(tab)
  tab.click("Back to work")
  expect tab.count(css(".trace")) == 0 and tab.is_visible("Pick a name to see where they'd walk.")
}
