import test_tabs { css, open_tab, role, wait }
import ../player { ground_up, inspect, solve_gatehouse }
import ./floor_plan { marked }

with test_tabs

test "the plan starts at the first floor, and shows the openings of the one above" {
  tab = open_tab("/")
  expect tab.texts(css("figcaption")) == ["Coral from above"]
  expect marked(tab, ".mark-opening") == ["1,0", "1,3", "3,4"]
  expect marked(tab, ".joined") == ["1,0", "1,3"]
  expect marked(tab, ".mark-stair") == ["3,0", "4,1"]
  expect marked(tab, ".mark-overhead") == ["1,0", "1,3"]
  expect marked(tab, ".mark-dead_end").is_empty()
  expect tab.count(css(".cell.lit")) == 12
}

test "the plan follows the floor that was last touched" {
  tab = open_tab("/")
  tab.click(role(:img, "Lobby floor"))
  expect tab.texts(css("figcaption")) == ["Lobby from above"] and tab.count(css(".cell.lit")) == 10

  tab.click("Turn Teal clockwise")
  expect tab.texts(css("figcaption")) == ["Teal from above"]
  expect marked(tab, ".mark-opening") == ["1,1", "4,1"]
  expect marked(tab, ".mark-opening.joined") == ["4,1"]
  expect marked(tab, ".mark-dead_end") == ["3,0"]
}

test "a tower that has passed shows the plan of whichever floor is clicked, and can't be dragged" {
  tab = open_tab("/")
  solve_gatehouse(tab)
  inspect(tab)
  tab.click("Admire it")
  for name in ["Lobby", "Teal", "Coral"] {
    wait(1s)
    tab.point_at(role(:img, "{name} floor"), 0.5, 0.5)
    tab.pointer_down()
    tab.pointer_up()
    expect tab.texts(css("figcaption")) == ["{name} from above"]
  }

  tab.pointer_down()
  tab.point_at(role(:img, "Teal floor"), 0.5, 0.9)
  wait(300ms)
  expect tab.count(css(".lifted")) == 0
  tab.pointer_up()
  expect ground_up(tab) == "Lobby Teal Coral"
}
