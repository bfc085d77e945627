import test_tabs { css, open_tab }
import ../player { chosen, figures, ground_up, inspect, solve_gatehouse, stranded_names }

with test_tabs

test "the first tower can be solved with the keys alone" {
  tab = open_tab("/")
  for key in ["shift+up", "m", "left"] { tab.press(key) }
  expect ground_up(tab) == "Lobby Teal Coral" and stranded_names(tab).is_empty()
  tab.press("right")
  expect not stranded_names(tab).is_empty()
  tab.press("control+z")
  expect stranded_names(tab).is_empty()
  tab.press("control+shift+z")
  expect not stranded_names(tab).is_empty() and figures(tab) == ["3 floors", "6 moves"]
}

test "the keys stop at the top floor, and can't move the lobby" {
  tab = open_tab("/")
  for key in ["up", "up", "shift+up"] { tab.press(key) }
  expect chosen(tab) == "Teal"
  for key in ["down", "shift+down", "down", "down", "m", "right", "shift+up"] { tab.press(key) }
  expect chosen(tab) == "Lobby" and figures(tab) == ["3 floors", "0 moves"]
}

test "the keys move nothing during an inspection, or behind How to play" {
  tab = open_tab("/")
  tab.press("?")
  tab.press("m")
  tab.click("Got it")
  tab.click("Call the inspector")
  for key in ["m", "shift+up"] { tab.press(key) }
  expect figures(tab) == ["3 floors", "0 moves"]
}

test "the keys can't undo or move a tower that has passed" {
  tab = open_tab("/")
  solve_gatehouse(tab)
  inspect(tab)
  tab.click("Admire it")
  for key in ["control+z", "m", "right", "shift+down"] { tab.press(key) }
  expect figures(tab) == ["3 floors", "3 moves"] and stranded_names(tab).is_empty()
  tab.click("Next tower")
  expect tab.is_visible("Pepper Mill")
}

test "while a floor is held by its handle, the arrows only carry it" {
  tab = open_tab("/")
  tab.press_in("Move Teal", "space")
  for key in ["down", "left", "space"] { tab.press(key) }
  expect ground_up(tab) == "Lobby Teal Coral" and figures(tab) == ["3 floors", "1 move"]
}

test "How to play says when a hint costs its star" {
  tab = open_tab("/")
  tab.click("How to play")
  expect tab.has_text(
    css(".help"),
    "That costs the same star while Solve by eye hides the stranded list, and is free while the list is shown.",
  )
}

test "How to play explains the board and the bolts, and lists the key for a bolt" {
  tab = open_tab("/")
  tab.click("How to play")
  expect tab.has_text(css(".help"), "Plans shows every floor from above")
  expect tab.has_text(css(".help"), "the two turn, mirror and move as one block.")
  expect tab.has_text(css(".shortcuts"), "Bolt or unbolt it")
}

test "How to play explains the swap" {
  tab = open_tab("/")
  tab.click("How to play")
  expect tab.has_text(css(".help"), "swaps its floor with the chosen one")
  expect tab.has_text(css(".help"), "A bolted floor can't be swapped.")
}

test "all of How to play fits a laptop's window" {
  tab = open_tab("/")
  tab.resize(1280, 800)
  tab.click("How to play")
  (help, button) = (tab.bounding_box(css(".help")), tab.bounding_box("Got it"))
  expect button.y + button.height <= help.y + help.height <= 800.0
}
