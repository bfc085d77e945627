import test_tabs { css, open_tab, role, wait }
import ./player { ground_up, merits, tower_name }

with test_tabs

test "the Gatehouse passes as README.md shows" {
  set_time_limit(120s)
  tab = open_tab("/")
  tab.set_frame_rate(4)
  expect tower_name(tab) == "The Gatehouse" and ground_up(tab) == "Lobby Coral Teal"
  expect tab.texts(css(".tally")) == ["1 of 5 can reach the street"]
  for step in ["Move Teal down", "Mirror Coral", "Turn Coral counterclockwise"] { tab.click(step) }
  expect tab.texts(css(".tally")) == ["5 of 5 can reach the street"]
  tab.click("Call the inspector")
  wait(1m)
  expect tab.is_visible("Passed") and merits(tab) == ["Passed at the first call", "Took no hints"]
}

test "the page fits a phone, a tablet and a laptop, with the main button in view" {
  tab = open_tab("/")
  for (width, height) in [(340, 640), (390, 800), (768, 1024), (1024, 700), (1280, 800)] {
    tab.resize(width, height)
    expect not tab.overflows_horizontally(css("html"))
    for target in ["Call the inspector", "Mirror Teal", "Move Teal", "All towers"] {
      box = tab.bounding_box(target)
      expect box.x >= 0.0 and box.x + box.width <= F64(width) and box.y + box.height <= F64(height)
    }
  }
}

test "a tall tower opens at its lobby, and scrolls up to a floor that's added" {
  tab = open_tab("/")
  tab.set_reduced_motion(true)
  tab.resize(1280, 700)
  tab.click("All towers")
  tab.click("Escher's Folly")
  wait(500ms)
  lobby = tab.bounding_box(role(:img, "Lobby floor"))
  expect lobby.y + lobby.height <= 700.0
  tab.click("Call the inspector")
  tab.click("Back to work")
  wait(500ms)
  expect tab.bounding_box(role(:img, "Ochre floor")).y >= 0.0
}

test "clicking and typing at random breaks nothing" {
  set_time_limit(120s)
  tab = open_tab("/")
  tab.set_frame_rate(4)
  tab.run_random_steps(120)
}
