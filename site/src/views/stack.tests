import test_tabs { BrowserTab, css, open_tab, role, wait }
import ../player { figures, floor_order, solve_gatehouse }

with test_tabs

// The numbers of connected stairs, of dead ends and of lit rooms, once the floors are at rest.
fn drawn(tab: BrowserTab) -> (Int, Int, Int) {
  wait(400ms)
  (tab.count(css(".stair.connected")), tab.count(css(".dead-end")), tab.count(css(".room.lit")))
}

test "the first tower starts with light in just the hall and the room above it" {
  tab = open_tab("/")
  expect floor_order(tab) == ["Teal", "Coral", "Lobby"]
  expect figures(tab) == ["3 floors", "0 moves"]
  expect drawn(tab) == (2, 2, 2)
}

test "three moves light every room" {
  tab = open_tab("/")
  solve_gatehouse(tab)
  expect floor_order(tab) == ["Coral", "Teal", "Lobby"]
  expect figures(tab) == ["3 floors", "3 moves"]
  expect drawn(tab) == (5, 0, 6)
}

test "no floor can go above the top or below the lobby, and the lobby has no controls" {
  tab = open_tab("/")
  expect tab.is_disabled("Move Teal up") and tab.is_disabled("Move Coral down")
  expect tab.is_enabled("Move Teal down") and tab.is_enabled("Move Coral up")
  expect tab.is_visible("Mirror Teal") and not tab.is_visible("Mirror Lobby")
}

test "undo and redo walk through the moves" {
  tab = open_tab("/")
  expect tab.is_disabled("Undo") and tab.is_disabled("Redo")
  solve_gatehouse(tab)
  for _ in 0..3 { tab.click("Undo") }
  expect drawn(tab) == (2, 2, 2) and tab.is_disabled("Undo")
  for _ in 0..3 { tab.click("Redo") }
  expect drawn(tab) == (5, 0, 6) and tab.is_disabled("Redo")
  expect figures(tab) == ["3 floors", "9 moves"]
}

test "a floor can be dragged to another level" {
  tab = open_tab("/")
  tab.point_at(role(:img, "Teal floor"), 0.5, 0.5)
  tab.pointer_down()
  tab.point_at(role(:img, "Coral floor"), 0.5, 0.9)
  wait(300ms)
  tab.pointer_up()
  expect floor_order(tab) == ["Coral", "Teal", "Lobby"]
  expect figures(tab) == ["3 floors", "1 move"]
}

test "a drag that's called off moves nothing" {
  tab = open_tab("/")
  tab.point_at(role(:img, "Teal floor"), 0.5, 0.5)
  tab.pointer_down()
  tab.point_at(role(:img, "Coral floor"), 0.5, 0.9)
  wait(300ms)
  tab.press("escape")
  tab.pointer_up()
  expect floor_order(tab) == ["Teal", "Coral", "Lobby"]
  expect figures(tab) == ["3 floors", "0 moves"]
}

// Presses the mouse left of a button's middle, and lets go 10 pixels further right.
fn slip_on(tab: BrowserTab, label: Str) {
  button = role(:button, label)
  wait(500ms)
  tab.point_at(button, 12.0, 16.0)
  tab.pointer_down()
  for x in [16.0, 22.0] { tab.point_at(button, x, 16.0) }
  tab.pointer_up()
}

test "a click that slips within its button counts, and one that slips off it does nothing" {
  set_time_limit(120s)
  tab = open_tab("/")
  slip_on(tab, "Mirror Coral")
  expect figures(tab)[1] == "1 move"
  for label in ["Turn Coral counterclockwise", "Move Teal down"] { slip_on(tab, label) }
  expect tab.texts(css(".tally strong")) == ["5 of 5"] and figures(tab)[1] == "3 moves"

  wait(500ms)
  tab.point_at(role(:button, "Mirror Teal"), 16.0, 16.0)
  tab.pointer_down()
  tab.point_at(role(:img, "Coral floor"), 0.5, 0.5)
  wait(300ms)
  tab.pointer_up()
  expect tab.texts(css(".tally strong")) == ["5 of 5"] and figures(tab)[1] == "3 moves"
}
