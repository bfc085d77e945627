import test_tabs { BrowserTab, css, open_tab, role, wait }
import ../player {
  chosen, figures, ground_up, is_mirrored, saved_text, solve_gatehouse, stranded_names,
}

with test_tabs

// The numbers of connected stairs, of dead ends and of lit rooms, once the floors are at rest.
fn drawn(tab: BrowserTab) -> (Int, Int, Int) {
  wait(400ms)
  (tab.count(css(".stair.connected")), tab.count(css(".dead-end")), tab.count(css(".room.lit")))
}

test "the first tower starts with light in just the hall and the room above it" {
  tab = open_tab("/")
  expect ground_up(tab) == "Lobby Coral Teal"
  expect figures(tab) == ["3 floors", "0 moves"]
  expect drawn(tab) == (2, 2, 2)
}

test "three moves light every room" {
  tab = open_tab("/")
  solve_gatehouse(tab)
  expect ground_up(tab) == "Lobby Teal Coral"
  expect figures(tab) == ["3 floors", "3 moves"]
  expect drawn(tab) == (5, 0, 6)
}

test "no floor can go above the top or below the lobby, and the lobby has no controls" {
  tab = open_tab("/")
  expect tab.is_disabled("Move Teal up") and tab.is_disabled("Move Coral down")
  expect tab.is_enabled("Move Teal down") and tab.is_enabled("Move Coral up")
  expect tab.is_visible("Mirror Teal") and not tab.is_visible("Mirror Lobby")
}

test "undo and redo walk through the moves" {
  tab = open_tab("/")
  expect tab.is_disabled("Undo") and tab.is_disabled("Redo")
  solve_gatehouse(tab)
  for _ in 0..3 { tab.click("Undo") }
  expect drawn(tab) == (2, 2, 2) and tab.is_disabled("Undo")
  for _ in 0..3 { tab.click("Redo") }
  expect drawn(tab) == (5, 0, 6) and tab.is_disabled("Redo")
  expect figures(tab) == ["3 floors", "9 moves"]
}

test "a floor can be dragged to another level" {
  tab = open_tab("/")
  tab.point_at(role(:img, "Teal floor"), 0.5, 0.5)
  tab.pointer_down()
  tab.point_at(role(:img, "Coral floor"), 0.5, 0.9)
  wait(300ms)
  tab.pointer_up()
  expect ground_up(tab) == "Lobby Teal Coral"
  expect figures(tab) == ["3 floors", "1 move"]
}

test "a drag that's called off moves nothing" {
  tab = open_tab("/")
  tab.point_at(role(:img, "Teal floor"), 0.5, 0.5)
  tab.pointer_down()
  tab.point_at(role(:img, "Coral floor"), 0.5, 0.9)
  wait(300ms)
  tab.press("escape")
  tab.pointer_up()
  expect ground_up(tab) == "Lobby Coral Teal"
  expect figures(tab) == ["3 floors", "0 moves"]
}

const whole_tower = css(".tower")

// Where a button's middle is in the tower, since a test can't aim at one that's disabled.
fn middle_of(tab: BrowserTab, label: Str) -> (F64, F64) {
  (button, around) = (tab.bounding_box(role(:button, label)), tab.bounding_box(whole_tower))
  (button.x + button.width / 2.0 - around.x, button.y + button.height / 2.0 - around.y)
}

// Presses the mouse left of a button's middle, and lets go 10 pixels further right.
fn slip_on(tab: BrowserTab, label: Str) {
  wait(500ms)
  (x, y) = middle_of(tab, label)
  tab.point_at(whole_tower, x - 5.0, y)
  tab.pointer_down()
  for slip in [-1.0, 5.0] { tab.point_at(whole_tower, x + slip, y) }
  tab.pointer_up()
}

test "a click that slips within its button counts, and one that slips off it does nothing" {
  set_time_limit(120s)
  tab = open_tab("/")
  slip_on(tab, "Mirror Coral")
  expect figures(tab)[1] == "1 move"
  for label in ["Turn Coral counterclockwise", "Move Teal down"] { slip_on(tab, label) }
  expect tab.texts(css(".tally strong")) == ["5 of 5"] and figures(tab)[1] == "3 moves"

  wait(500ms)
  tab.point_at(role(:button, "Mirror Teal"), 16.0, 16.0)
  tab.pointer_down()
  tab.point_at(role(:img, "Coral floor"), 0.5, 0.5)
  wait(300ms)
  tab.pointer_up()
  expect tab.texts(css(".tally strong")) == ["5 of 5"] and figures(tab)[1] == "3 moves"
}

// Its floors are Lobby, Coral, a block of Teal and Plum, and Moss.
fn open_barley_twist(browser: Str) -> BrowserTab {
  tab = open_tab("/", browser)
  tab.resize(1280, 1000)
  for step in ["All towers", "Barley Twist", "Bolt Plum to Teal"] { tab.click(step) }
  tab
}

// Those that are in the page as a floor's own, whether they're enabled or not.
fn buttons_of(tab: BrowserTab, id: Int) -> List<Text> {
  kinds = [".tag button:first-of-type", ".tag button:last-of-type", ".seam button"]
  twists = [1, 2, 3].map(nth => ".twists button:nth-child({nth})")
  labels = kinds.map(kind => tab.name_of(css("#floor-{id} {kind}")))
    + twists.map(kind => tab.name_of(css("#floor-{id} {kind}")))
  expect Set.of(labels).size == tab.count(css("#floor-{id} button"))
  labels
}

test "on any of a floor's buttons, a click that slips does just what a steady one does" {
  set_time_limit(120s)
  id = each(1, 3)
  (steady, slipping) = (open_barley_twist("steady"), open_barley_twist("slipping"))
  for at in 0..6 {
    label = buttons_of(steady, id)[at]
    if steady.is_enabled(role(:button, label)) { steady.click(role(:button, label)) }
    slip_on(slipping, label)
    expect saved_text(slipping) == saved_text(steady)
  }
}

test "no press that begins on a floor's button drags the floor, even if the button is disabled" {
  set_time_limit(120s)
  (id, by_finger) = (each(1, 4), each(false, true))
  tab = open_barley_twist("tab")
  saved = saved_text(tab)
  expect buttons_of(tab, id).any(label => tab.is_disabled(label))
  for button in buttons_of(tab, id) {
    (x, y) = middle_of(tab, button)
    if by_finger {
      tab.finger_down(whole_tower, x, y)
    } else {
      tab.point_at(whole_tower, x, y)
      tab.pointer_down()
      tab.point_at(role(:img, "Teal floor"), 0.5, 0.5)
    }

    wait(1s)
    expect (button, tab.count(css(".lifted"))) == (button, 0)
    if by_finger { tab.cancel_touch() } else { tab.pointer_up() }
    expect saved_text(tab) == saved
  }
}

test "a floor's picture and its handle do lift it" {
  set_time_limit(120s)
  (target, at) = each((role(:img, "Teal floor"), 0.5), (role(:button, "Move Teal"), 8.0))
  by_finger = each(false, true)
  tab = open_tab("/")
  if by_finger {
    tab.finger_down(target, at, at)
  } else {
    tab.point_at(target, at, at)
    tab.pointer_down()
  }

  wait(1s)
  if by_finger {
    tab.finger_move(role(:img, "Coral floor"), 0.5, 0.5)
  } else {
    tab.point_at(role(:img, "Coral floor"), 0.5, 0.5)
  }

  expect tab.count(css(".lifted")) == 1
}

test "a block that's carried by its handle leaves the floor whose button was last pressed chosen" {
  set_time_limit(120s)
  tab = open_barley_twist("tab")
  tab.click("Mirror Teal")
  tab.press_in("Move Plum and Teal", "space")
  for key in ["up", "space"] { tab.press(key) }
  expect ground_up(tab) == "Lobby Coral Moss Teal Plum" and chosen(tab) == "Teal"
}

test "while a floor is held by a click on its handle, a click on a button only puts it down there" {
  set_time_limit(120s)
  tab = open_tab("/")
  (x, y) = middle_of(tab, "Mirror Coral")
  tab.click("Move Teal")
  expect tab.count(css(".lifted")) == 1
  tab.point_at(whole_tower, x, y)
  tab.pointer_down()
  tab.pointer_up()
  expect ground_up(tab) == "Lobby Teal Coral" and figures(tab)[1] == "1 move"
  expect ["Lobby", "Teal", "Coral"].all(name => not is_mirrored(tab, name))
  expect stranded_names(tab) == ["Ada", "Bo", "Cleo", "Dev"]
}
