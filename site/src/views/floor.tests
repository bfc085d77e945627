import test_tabs { BrowserTab, css, open_tab, wait }

with test_tabs

// Cells are 60 wide, seen from 0.38 radians to the right and foreshortened by half. So each step in
// x moves a thing by (55.72, 11.13), and each step in y by (-22.26, 27.86), from the middle (2, 2).
const at_1_0 = "translate(-11.2 -66.8)"
const at_1_3 = "translate(-78.0 16.7)"
const at_2_1 = "translate(22.3 -27.9)"
const at_3_2 = "translate(55.7 11.1)"
const at_4_1 = "translate(133.7 -5.6)"

fn is_drawn(tab: BrowserTab, selector: Str, transform: Str) -> Bool {
  tab.count(css("{selector}[transform='{transform}']")) == 1
}

test "a connected stair is drawn straight below its opening" {
  tab = open_tab("/")
  for transform in [at_1_0, at_1_3] {
    expect is_drawn(tab, ".paint-0 .stair.connected", transform)
    expect is_drawn(tab, ".storey.paint-1 .opening", transform)
  }
}

test "the rows are exactly a storey apart, so a stair's landing lies on its opening" {
  tab = open_tab("/")
  for (width, height) in [(1280, 800), (1920, 1080), (1100, 600)] {
    tab.resize(width, height)
    landing = tab.bounding_box(css(".paint-0 .stair[transform='{at_1_3}'] .landing"))
    rim = tab.bounding_box(css(".storey.paint-1 .opening[transform='{at_1_3}'] .rim"))
    expect (landing.x + landing.width / 2.0 - rim.x - rim.width / 2.0).abs() < 1.0
    expect (landing.y + landing.height / 2.0 - rim.y - rim.height / 2.0).abs() < 1.0
  }
}

test "a turned floor swings round, and takes its opening and its tenant with it" {
  tab = open_tab("/")
  expect is_drawn(tab, ".storey.paint-2 .figure", at_2_1)
  tab.click("Turn Teal clockwise")
  wait(150ms)
  expect not is_drawn(tab, ".storey.paint-2 .opening", at_1_0)
  expect not is_drawn(tab, ".storey.paint-2 .opening", at_4_1)
  wait(300ms)
  expect is_drawn(tab, ".storey.paint-2 .opening", at_4_1)
  expect is_drawn(tab, ".storey.paint-2 .figure", at_3_2)
}

test "a floor that's turned and at once turned back comes to rest where it was" {
  tab = open_tab("/")
  tab.click("Turn Teal clockwise")
  wait(100ms)
  tab.click("Undo")
  wait(400ms)
  expect is_drawn(tab, ".storey.paint-2 .opening", at_1_0)
}

test "nothing swings for someone who has asked for less motion" {
  tab = open_tab("/")
  tab.set_reduced_motion(true)
  tab.click("Turn Teal clockwise")
  expect is_drawn(tab, ".storey.paint-2 .opening", at_4_1)
}

test "a red cross lies on the cell where an opening is wanted" {
  tab = open_tab("/")
  cross = tab.bounding_box(css(".storey.paint-1 .stair[transform='{at_4_1}'] .dead-end"))
  tab.click("Turn Teal clockwise")
  wait(400ms)
  rim = tab.bounding_box(css(".storey.paint-2 .opening[transform='{at_4_1}'] .rim"))
  expect (cross.x + cross.width / 2.0 - rim.x - rim.width / 2.0).abs() < 1.0
  expect (cross.y + cross.height / 2.0 - rim.y - rim.height / 2.0).abs() < 1.0
}

test "the lobby has a wall across it, and light in the windows of its hall" {
  tab = open_tab("/")
  expect tab.count(css(".paint-0 .face")) == 20 + 5
  expect tab.count(css(".paint-0 .window")) == 10 and tab.count(css(".paint-0 .window.lit")) == 7
}
