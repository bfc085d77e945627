// These play with bolts in the stack.
import json
import test_tabs { BrowserTab, css, open_tab, role, wait }
import ./player {
  bolts, chosen, edit_save, figures, ground_up, inspect, open_folly, saved_game, solve_gatehouse,
}

with test_tabs

// Lets go at this share of the way down another floor's picture.
fn drag(tab: BrowserTab, floor: Str, onto: Str, share: F64) {
  wait(500ms)
  tab.point_at(role(:img, "{floor} floor"), 0.5, 0.5)
  tab.pointer_down()
  tab.point_at(role(:img, "{onto} floor"), 0.5, share)
  wait(300ms)
  tab.pointer_up()
}

test "a block passes a block whole, as does a loose floor, and Undo and Redo cover the bolts" {
  set_time_limit(120s)
  tab = open_folly()
  for step in ["Bolt Teal to Coral", "Bolt Moss to Plum", "Move Coral up"] { tab.click(step) }
  expect ground_up(tab) == "Lobby Plum Moss Coral Teal Sky Rose" and figures(tab)[1] == "3 moves"
  expect tab.count(css(".block")) == 2
  expect tab.texts(css(".block h2")) == ["Teal", "Coral", "Moss", "Plum"]
  tab.click("Move Sky down")
  expect ground_up(tab) == "Lobby Plum Moss Sky Coral Teal Rose"

  for _ in 0..4 { tab.click("Undo") }
  expect ground_up(tab) == "Lobby Coral Teal Plum Moss Sky Rose" and figures(tab)[1] == "8 moves"
  expect bolts(tab) == [] and tab.count(css(".block")) == 0
  for _ in 0..2 { tab.click("Redo") }
  expect bolts(tab) == ["Moss from Plum", "Teal from Coral"]
}

test "a drag carries the whole block, and nothing lands inside one" {
  set_time_limit(120s)
  tab = open_folly()
  tab.resize(1280, 1200)
  tab.click("Bolt Teal to Coral")
  drag(tab, "Coral", onto: "Rose", share: 0.1)
  expect ground_up(tab) == "Lobby Plum Moss Sky Rose Coral Teal" and figures(tab)[1] == "2 moves"
  drag(tab, "Plum", onto: "Coral", share: 0.0)
  expect ground_up(tab).contains("Coral Teal") and bolts(tab) == ["Teal from Coral"]
  expect not ground_up(tab).starts_with("Lobby Plum") and figures(tab)[1] == "3 moves"
}

test "the floor that a block is dragged by is the one that's then chosen" {
  set_time_limit(120s)
  floor = each("Coral", "Teal")
  tab = open_folly()
  tab.resize(1280, 1200)
  for step in ["Bolt Teal to Coral", "Mirror Rose"] { tab.click(step) }
  drag(tab, floor, onto: "Rose", share: 0.1)
  expect figures(tab)[1] == "3 moves" and chosen(tab) == floor
}

test "the lobby's block can't be dragged, or passed by a drag" {
  set_time_limit(120s)
  tab = open_folly()
  tab.resize(1280, 1200)
  tab.click("Bolt Coral to Lobby")
  drag(tab, "Coral", onto: "Rose", share: 0.1)
  drag(tab, "Teal", onto: "Lobby", share: 0.5)
  expect ground_up(tab) == "Lobby Coral Teal Plum Moss Sky Rose" and figures(tab)[1] == "1 move"
  drag(tab, "Moss", onto: "Lobby", share: 0.5)
  expect ground_up(tab) == "Lobby Coral Moss Teal Plum Sky Rose" and figures(tab)[1] == "2 moves"
}

test "a block's handle carries it past one block for each arrow" {
  set_time_limit(120s)
  tab = open_folly()
  for step in ["Bolt Teal to Coral", "Bolt Moss to Plum"] { tab.click(step) }
  tab.press_in("Move Teal and Coral", "space")
  for key in ["up", "up", "space"] { tab.press(key) }
  expect ground_up(tab) == "Lobby Plum Moss Sky Coral Teal Rose" and figures(tab)[1] == "3 moves"
}

test "a floor that's bolted to the lobby is fixed until it's unbolted" {
  tab = open_tab("/")
  tab.click(role(:img, "Coral floor"))
  tab.press("b")
  expect bolts(tab) == ["Coral from Lobby"]
  buttons = [
    "Turn Coral clockwise", "Turn Coral counterclockwise", "Mirror Coral", "Move Coral up",
    "Move Coral down", "Move Teal down",
  ]
  expect buttons.all(button => tab.is_disabled(button)) and not tab.is_visible("Move Teal")
  for key in ["left", "m", "shift+up", "up", "shift+down"] { tab.press(key) }
  expect figures(tab)[1] == "1 move" and ground_up(tab) == "Lobby Coral Teal"

  tab.click("Turn Teal clockwise")
  tab.click(role(:img, "Lobby floor"))
  tab.press("b")
  expect figures(tab)[1] == "2 moves" and bolts(tab) == ["Coral from Lobby"]
  tab.click("Unbolt Coral from Lobby")
  expect figures(tab)[1] == "3 moves" and tab.is_enabled("Mirror Coral")
  expect tab.is_visible("Move Teal")
}

test "a bolt's button keeps the focus" {
  tab = open_tab("/")
  tab.press_in("Bolt Teal to Coral", "enter")
  expect tab.is_focused(role(:button, "Unbolt Teal from Coral"))
  tab.press("enter")
  expect tab.is_focused(role(:button, "Bolt Teal to Coral"))
}

test "a hint takes out the bolts in its way and says how many, and Undo brings them back" {
  set_time_limit(120s)
  tab = open_folly()
  for _ in 0..6 {
    for key in ["b", "up"] { tab.press(key) }
  }

  all_six = bolts(tab)
  tab.click("Hint")
  expect ground_up(tab) == "Lobby Teal Coral Plum Moss Sky Rose"
  expect tab.is_visible("Teal goes above Lobby, this way round. It took out 3 bolts.")
  expect bolts(tab) == ["Rose from Sky", "Sky from Moss", "Moss from Plum"]
  tab.click("Undo")
  expect ground_up(tab) == "Lobby Coral Teal Plum Moss Sky Rose"
  expect bolts(tab) == all_six and all_six.size == 6

  for step in ["Redo", "Hint"] { tab.click(step) }
  expect ground_up(tab) == "Lobby Teal Sky Coral Plum Moss Rose"
  expect tab.is_visible("Sky goes above Teal, this way round. It took out 2 bolts.")
  expect bolts(tab) == ["Moss from Plum"]
}

test "a hint that only turns a floor takes out its bolt, and leaves the one below" {
  tab = open_tab("/")
  for step in ["Hint", "Bolt Teal to Lobby", "Bolt Coral to Teal", "Hint"] { tab.click(step) }
  expect tab.is_visible("Coral goes above Teal, this way round. It took out 1 bolt.")
  expect bolts(tab) == ["Teal from Lobby"]
}

test "bolts can't change after a pass, cost no star, and aren't in the next game" {
  tab = open_tab("/")
  tab.click("Solve by eye")
  solve_gatehouse(tab)
  for step in ["Bolt Teal to Lobby", "Bolt Coral to Teal"] { tab.click(step) }
  inspect(tab)
  expect tab.count(css(".report .earned")) == 3
  tab.click("Admire it")
  for key in ["b", "control+z"] { tab.press(key) }
  expect tab.count(css(".bolted")) == 2 and not tab.is_visible("Unbolt Coral from Teal")
  expect figures(tab)[1] == "5 moves"
  tab.click("Next tower")
  expect bolts(tab) == [] and tab.is_disabled("Undo")
}

test "bolts outlast a reload, unless they're damaged, which costs nothing else" {
  tab = open_tab("/")
  for step in ["Mirror Coral", "Bolt Teal to Coral"] { tab.click(step) }
  tab.reload()
  expect bolts(tab) == ["Teal from Coral"]
  edit_save(tab, json.encode(saved_game(tab).bolts), `"rust"`)
  expect figures(tab) == ["3 floors", "2 moves"] and bolts(tab) == []

  // Coral's stairs are at 3,0 and 4,1 before it's mirrored.
  expect tab.count(css(".mark-stair[transform='translate(-80.0 -40.0)']")) == 1
}

test "a bolt that's put in from another tab holds here too" {
  (here, there) = (open_tab("/"), open_tab("/"))
  there.click("Bolt Teal to Coral")
  wait(1s)
  expect bolts(here) == ["Teal from Coral"] and here.is_disabled("Move Teal down")
  here.click("Unbolt Teal from Coral")
  wait(1s)
  expect bolts(there) == [] and figures(there)[1] == "2 moves"
}

test "Undo leaves the chosen floor alone, and a bolt on it ends Redo and can be undone itself" {
  set_time_limit(120s)
  tab = open_tab("/")
  for step in ["Mirror Teal", "Turn Coral clockwise", "Undo", "Undo"] { tab.click(step) }
  expect chosen(tab) == "Coral" and figures(tab)[1] == "4 moves" and tab.is_enabled("Redo")
  tab.press("b")
  expect bolts(tab) == ["Coral from Lobby"] and figures(tab)[1] == "5 moves"
  expect tab.is_disabled("Redo")
  bolted = saved_game(tab)
  tab.press("m")
  expect saved_game(tab) == bolted
  tab.press("control+z")
  expect bolts(tab) == [] and figures(tab)[1] == "6 moves"
}
