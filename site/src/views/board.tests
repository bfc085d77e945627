import test_tabs { BrowserTab, css, open_blank_tab, open_tab, role, wait }
import ../player {
  bolts, chosen, figures, ground_up, inspect, open_folly, saved_text, solve_gatehouse,
  stranded_names,
}

with test_tabs

fn pressed(tab: BrowserTab) -> List<Text> { tab.texts(css(".viewpoints [aria-pressed='true']")) }

// Expects the cards to be in reading order, with this many to a row, and no wider than the window.
fn expect_rows_of(tab: BrowserTab, columns: Int) {
  boxes = tab.bounding_boxes(css(".floor-card"))
  for i in 1..boxes.size {
    (last, box) = (boxes[i - 1], boxes[i])
    if i % columns == 0 {
      expect box.x == boxes[0].x and box.y >= last.y + last.height
    } else {
      expect box.y == last.y and box.x > last.x + last.width - 1.0
    }
  }

  expect not tab.overflows_horizontally(css("html"))
}

fn expect_all_in_view(tab: BrowserTab, floors: Int) {
  wait(500ms)
  expect_rows_of(tab, 3)
  boxes = tab.bounding_boxes(css(".floor-card :is(.plan, h2, button)"))
  expect boxes.size == 2 * floors + 7 * (floors - 1)
  expect boxes.all(box => box.y >= 0.0 and box.y + box.height <= 800.0)
  expect tab.bounding_box(css("html")).height <= 800.0
  expect tab.bounding_boxes(css(".floor-card .plan")).all(box => box.width >= 175.0)
  expect tab.bounding_boxes(css(".floor-card text")).all(box => box.height >= 12.0)
}

test "a laptop has every plan in view, and the choice outlasts a reload and a change of tower" {
  set_time_limit(120s)
  tab = open_folly()
  tab.resize(1280, 800)
  expect pressed(tab) == ["Stack"] and ground_up(tab, :plans) == ""
  tab.click("Plans")
  expect ground_up(tab, :plans) == "Lobby Coral Teal Plum Moss Sky Rose"
    and figures(tab)[1] == "0 moves"
  expect_all_in_view(tab, 7)

  tab.click("Move Teal down")
  tab.reload()
  expect ground_up(tab, :plans) == "Lobby Teal Coral Plum Moss Sky Rose"
    and figures(tab)[1] == "1 move"
  expect pressed(tab) == ["Plans"] and ground_up(tab) == ""
  tab.click("Stack")
  expect ground_up(tab) == "Lobby Teal Coral Plum Moss Sky Rose"
  expect figures(tab)[1] == "1 move"

  for step in ["Plans", "All towers", "8 floors", "Give up"] { tab.click(step) }
  expect_all_in_view(tab, 8)
}

test "a phone has two plans to a row, and a block doesn't widen either view" {
  set_time_limit(120s)
  tab = open_tab("/")
  for step in ["All towers", "8 floors", "Bolt Teal to Coral"] { tab.click(step) }
  for width in [340, 390] {
    tab.resize(width, 800)
    tab.click("Plans")
    wait(1s)
    expect_rows_of(tab, 2)
    buttons = tab.bounding_boxes(css(".floor-card button"))
    expect buttons.size == 7 * 7 and buttons.all(box => box.width >= 24.0 and box.height >= 24.0)
    expect buttons.all(box => box.x >= 0.0 and box.x + box.width <= F64(width))
    expect buttons.all(box => buttons.count(other => other.overlaps(box)) == 1)
    tab.click("Stack")
    expect not tab.overflows_horizontally(css("html"))
  }
}

fn stairs_from_teal(tab: BrowserTab) -> Int { tab.count(css("#floor-2 .mark-stair.joined")) }

test "a block turns and mirrors as one on the board, where solving by eye lights no room" {
  set_time_limit(120s)
  is_by_eye = each(false, true)
  tab = open_tab("/")
  if is_by_eye { tab.click("Solve by eye") }
  for step in ["Plans", "Move Teal down", "Turn Teal clockwise"] { tab.click(step) }
  steps = [
    ("Mirror Coral", 5),
    ("Bolt Coral to Teal", 5),
    ("Turn Coral counterclockwise", 0),
    ("Mirror Teal", 5),
    ("Mirror Coral", 0),
  ]
  for i, (step, stranded) in steps {
    tab.click(step)
    expect stairs_from_teal(tab) == 3 and figures(tab)[1] == "{i + 3} moves"
    expect (tab.count(css(".lit")) == 0) == is_by_eye
    expect stranded_names(tab).size == (if is_by_eye { 0 } else { stranded })
  }

  inspect(tab)
  expect tab.count(css(".report .earned")) == (if is_by_eye { 3 } else { 2 })
  tab.click("Admire it")
  expect tab.count(css(".board .lit")) == 75 and not tab.is_visible("Mirror Teal")
}

test "the walk plays in the stack, and the board comes back with its bolts and a loose floor" {
  set_time_limit(120s)
  tab = open_tab("/")
  for step in ["Plans", "Bolt Teal to Coral", "Call the inspector"] { tab.click(step) }
  expect ground_up(tab, :plans) == "" and tab.count(css(".tower .crowd .figure")) == 5
  expect pressed(tab) == ["Stack"] and tab.is_disabled("Plans")
  tab.press("b")
  expect tab.count(css(".bolted")) == 1 and not tab.is_visible("Unbolt Teal from Coral")
  tab.click("Skip to the verdict")
  expect ground_up(tab, :plans) == ""
  tab.click("Back to work")
  for _ in 0..2 {
    expect ground_up(tab, :plans) == "Lobby Coral Teal Plum" and bolts(tab) == ["Teal from Coral"]
    expect tab.is_enabled("Bolt Plum to Teal") and tab.is_disabled("Undo")
    expect tab.texts(css(".holding h2")) == ["Coral"] and figures(tab)[1] == "1 move"
    tab.reload()
  }

  for _ in 0..3 { tab.click("Hint") }
  inspect(tab)
  expect tab.is_visible("Passed")
}

test "the keys work on the board, on the floor whose plan was clicked" {
  tab = open_tab("/")
  tab.click("Plans")
  tab.click(role(:img, "Teal floor"))
  for key in ["shift+down", "up", "m", "left", "b"] { tab.press(key) }
  expect ground_up(tab, :plans) == "Lobby Teal Coral" and chosen(tab) == "Coral"
  expect stranded_names(tab).is_empty() and bolts(tab) == ["Coral from Teal"]
}

test "switching changes nothing in the game, in this tab or another" {
  set_time_limit(120s)
  (here, there) = (open_tab("/"), open_tab("/"))
  for step in ["Mirror Teal", "Hint"] { here.click(step) }
  wait(1s)
  saved = saved_text(here)
  for (tab, view) in [(here, "Plans"), (there, "Stack"), (there, "Plans")] {
    tab.click(view)
    wait(1s)
    expect pressed(here) == [view] and saved_text(here) == saved
    expect here.is_enabled("Undo") and here.is_visible("Teal goes above Lobby, this way round.")
  }
}

test "a damaged choice of view is Stack, and costs nothing else" {
  set_time_limit(120s)
  tab = open_tab("/")
  for step in ["Bolt Teal to Coral", "Plans"] { tab.click(step) }
  expect tab.stored(:local, "view") == `"plans"`
  for wrong in ["rust", `"rust"`, "", "7", "null", `{"plans":1}`] {
    tab.store(:local, "view", wrong)
    tab.reload()
    expect pressed(tab) == ["Stack"] and bolts(tab) == ["Teal from Coral"]
    tab.click("Plans")
    expect ground_up(tab, :plans) == "Lobby Coral Teal"
  }
}

test "the view can be switched when nothing can be saved" {
  tab = open_blank_tab()
  tab.set_storage_full(true)
  tab.visit("/")
  tab.click("Plans")
  expect ground_up(tab, :plans) == "Lobby Coral Teal"
}

test "a tenant's route is drawn across the plans, with its flights in order, unless it's hidden" {
  tab = open_tab("/")
  for step in ["Plans", "Bo"] { tab.click(step) }

  // Bo goes from 1,2 to the opening at 1,3, and from there to the door at 2,4.
  expect tab.attribute(css("#floor-1 .dashes"), "d") == "M-40.0 0.0L-40.0 40.0"
  way_out = tab.attribute(css("#floor-0 .dashes"), "d") else ""
  expect way_out.starts_with("M-40.0 40.0L") and way_out.ends_with("L0.0 80.0")
  expect tab.count(css("#floor-1 .start[cx='-40'][cy='0']")) == 1
  expect tab.count(css(".flight[transform='translate(-40.0 40.0)']")) == 2
  expect tab.count(css(".trace")) == 2 and tab.count(css(".blocked")) == 0

  tab.click("Ada")
  expect tab.count(css(".trace")) == 1 and tab.count(css("#floor-0 .trace.blocked")) == 1
  solve_gatehouse(tab)
  flights = [0, 2, 1].map(id => tab.texts(css("#floor-{id} .flight")).join(" "))
  expect flights == ["1 4", "1 2 3 4", "2 3"] and tab.count(css(".start")) == 1
  tab.click("Solve by eye")
  expect tab.count(css(".trace, .lit")) == 0
}
