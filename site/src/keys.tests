import test_tabs { open_tab }
import ./player { chosen, figures, ground_up, inspect, solve_gatehouse, stranded_names }

with test_tabs

test "the first tower can be solved with the keys alone" {
  tab = open_tab("/")
  for key in ["shift+up", "m", "left"] { tab.press(key) }
  expect ground_up(tab) == "Lobby Teal Coral" and stranded_names(tab).is_empty()
  tab.press("right")
  expect not stranded_names(tab).is_empty()
  tab.press("control+z")
  expect stranded_names(tab).is_empty()
  tab.press("control+shift+z")
  expect not stranded_names(tab).is_empty() and figures(tab) == ["3 floors", "6 moves"]
}

test "the keys stop at the top floor, and can't move the lobby" {
  tab = open_tab("/")
  for key in ["up", "up", "shift+up"] { tab.press(key) }
  expect chosen(tab) == "Teal"
  for key in ["down", "shift+down", "down", "down", "m", "right", "shift+up"] { tab.press(key) }
  expect chosen(tab) == "Lobby" and figures(tab) == ["3 floors", "0 moves"]
}

test "the keys move nothing during an inspection, or behind How to play" {
  tab = open_tab("/")
  tab.press("?")
  tab.press("m")
  tab.click("Got it")
  tab.click("Call the inspector")
  for key in ["m", "shift+up"] { tab.press(key) }
  expect figures(tab) == ["3 floors", "0 moves"]
}

test "the keys can't undo or move a tower that has passed" {
  tab = open_tab("/")
  solve_gatehouse(tab)
  inspect(tab)
  tab.click("Admire it")
  for key in ["control+z", "m", "right", "shift+down"] { tab.press(key) }
  expect figures(tab) == ["3 floors", "3 moves"] and stranded_names(tab).is_empty()
  tab.click("Next tower")
  expect tab.is_visible("Pepper Mill")
}

test "while a floor is held by its handle, the arrows only carry it" {
  tab = open_tab("/")
  tab.press_in("Move Teal", "space")
  for key in ["down", "left", "space"] { tab.press(key) }
  expect ground_up(tab) == "Lobby Teal Coral" and figures(tab) == ["3 floors", "1 move"]
}
