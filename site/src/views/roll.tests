import test_tabs { css, open_tab }
import ../player { free_names, solve_gatehouse, stranded_names }

with test_tabs

test "the lists and the picture follow each move" {
  tab = open_tab("/")
  expect stranded_names(tab) == ["Ada", "Cleo", "Dev", "Esme"] and free_names(tab) == ["Bo"]
  expect tab.texts(css(".tally")) == ["1 of 5 can reach the street"]
  expect tab.texts(css(".figure.stranded text")) == ["Dev", "Esme", "Cleo", "Ada"]

  // Teal's front room is then above the hall, and Ada's stair leads to its back room.
  tab.click("Move Teal down")
  expect stranded_names(tab) == ["Ada", "Bo", "Cleo", "Dev"] and free_names(tab) == ["Esme"]

  tab.click("Turn Teal clockwise")
  expect stranded_names(tab).size == 5 and tab.is_visible("Nobody yet.")
  expect tab.texts(css(".tally")) == ["0 of 5 can reach the street"]
}

test "nobody is stranded in the solved tower" {
  tab = open_tab("/")
  solve_gatehouse(tab)
  expect stranded_names(tab).is_empty() and tab.count(css(".figure.stranded")) == 0
  expect free_names(tab) == ["Ada", "Bo", "Cleo", "Dev", "Esme"]
  expect tab.is_visible("Nobody. Call the inspector!")
}
