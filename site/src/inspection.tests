import test_tabs { BrowserTab, css, open_tab, wait }
import ./player { figures, ground_up, inspect, solve_gatehouse, stranded_names }

with test_tabs

test "in a solved tower everyone walks out, and it passes" {
  tab = open_tab("/")
  solve_gatehouse(tab)
  tab.set_frame_rate(10)
  tab.click("Call the inspector")
  wait(500ms)
  expect tab.count(css(".walking")) == 5 and tab.count(css(".figure")) == 5
  wait(12s)
  expect tab.count(css(".outside")) == 5
  expect tab.is_visible("Passed") and tab.is_visible("All 5 tenants reached the street.")
  tab.click("Admire it")
  expect figures(tab) == ["3 floors", "3 moves"]
  expect not tab.is_visible("Mirror Teal") and tab.is_disabled("Undo")
}

// The floor whose picture Ada is drawn nearest to. Their middles are 196 apart.
fn level_of_ada(tab: BrowserTab) -> Int {
  place = tab.attribute(css(".crowd .figure.paint-0"), "transform") else ""
  y = place.replace(")", "").cut(' ').1?.to_float() else panic("Ada has no place")
  (-y / 196.0).round().to_int_clamped(-9, 9)
}

test "Ada is seen to climb two flights, and to come down again" {
  tab = open_tab("/")
  solve_gatehouse(tab)
  tab.set_frame_rate(4)
  tab.click("Call the inspector")
  var levels = List<Int>()
  while not tab.is_visible("Passed") {
    level = level_of_ada(tab)
    if levels.last() != level { levels.push(level) }
    wait(500ms)
  }

  expect levels == [0, 1, 2, 1, 0]
}

test "a failed inspection names the stranded, and then adds a floor on top" {
  tab = open_tab("/")
  tab.click("Move Teal down")
  inspect(tab)
  expect tab.is_visible("Failed") and tab.is_visible("4 tenants couldn't reach the street:")
  expect tab.texts(css(".names")) == ["Ada, Bo, Cleo, Dev"]
  expect tab.count(css(".outside")) == 1 and tab.count(css(".crowd .stranded")) == 4
  expect tab.has_text(css(".order"), "named Plum.")
  expect ground_up(tab) == "Lobby Teal Coral"

  tab.click("Back to work")
  expect ground_up(tab) == "Lobby Teal Coral Plum"
  expect figures(tab) == ["4 floors", "1 move"]
  expect stranded_names(tab).has("Finn") and tab.is_disabled("Undo")
}

test "the floors can't be moved while the tenants are walking" {
  tab = open_tab("/")
  tab.click("Mirror Teal")
  expect tab.is_visible("Mirror Teal") and tab.is_enabled("Undo")
  tab.click("Call the inspector")
  expect not tab.is_visible("Mirror Teal") and tab.is_disabled("Undo")
}

test "a double click calls the inspector once, and doesn't skip the walk" {
  tab = open_tab("/")
  tab.double_click("Call the inspector")
  expect not tab.is_visible("Failed")
  tab.click("Skip to the verdict")
  expect tab.is_visible("Failed")
  tab.press("escape")
  expect ground_up(tab) == "Lobby Coral Teal Plum"
}

test "holding Enter calls the inspector once" {
  tab = open_tab("/")
  tab.focus("Call the inspector")
  tab.key_down("enter")
  for _ in 0..6 { tab.key_repeat("enter") }
  tab.key_up("enter")
  tab.click("Skip to the verdict")
  tab.click("Back to work")
  expect ground_up(tab) == "Lobby Coral Teal Plum"
}

test "Bo ends up on the pavement, and Ada at the wall that's nearest the door" {
  tab = open_tab("/")
  inspect(tab)
  expect tab.attribute(css(".outside .figure"), "transform") == "translate(-114.1 89.1)"
  expect tab.attribute(css(".crowd .figure.paint-0"), "transform") == "translate(16.7 3.3)"
}
