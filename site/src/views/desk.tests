import test_tabs { open_tab }
import ../player { figures, ground_up, inspect, stranded_names }

with test_tabs

test "each hint puts one floor right and says which, until there's nothing to put right" {
  tab = open_tab("/")
  tab.click("Hint")
  expect tab.is_visible("Teal goes above Lobby, this way round.")
  expect ground_up(tab) == "Lobby Teal Coral" and stranded_names(tab).size == 4
  tab.click("Hint")
  expect tab.is_visible("Coral goes above Teal, this way round.") and stranded_names(tab).is_empty()
  tab.click("Hint")
  expect tab.is_visible("Everyone can get out already. Call the inspector!")
  expect figures(tab) == ["3 floors", "2 moves"]
  tab.click("Undo")
  expect not tab.is_visible("Everyone can get out already. Call the inspector!")
  expect stranded_names(tab).size == 4
}

test "after three failed inspections, the tower can still be solved" {
  tab = open_tab("/")
  for _ in 0..3 {
    inspect(tab)
    tab.click("Back to work")
  }

  expect ground_up(tab) == "Lobby Coral Teal Plum Moss Sky"
  for _ in 0..5 { tab.click("Hint") }
  inspect(tab)
  expect tab.is_visible("Passed")
}
