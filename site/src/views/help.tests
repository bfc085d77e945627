import test_tabs { css, open_tab }

with test_tabs

test "How to play says when a hint costs its star" {
  tab = open_tab("/")
  tab.click("How to play")
  expect tab.has_text(
    css(".help"),
    "That costs the same star while Solve by eye hides the stranded list, and is free while the list is shown.",
  )
}

test "How to play explains the board and the bolts, and lists the key for a bolt" {
  tab = open_tab("/")
  tab.click("How to play")
  expect tab.has_text(css(".help"), "Plans shows every floor from above")
  expect tab.has_text(css(".help"), "the two turn, mirror and move as one block.")
  expect tab.has_text(css(".shortcuts"), "Bolt or unbolt it")
}

test "How to play explains the swap" {
  tab = open_tab("/")
  tab.click("How to play")
  expect tab.has_text(css(".help"), "swaps its floor with the chosen one")
  expect tab.has_text(css(".help"), "A bolted floor can't be swapped.")
}

test "all of How to play fits a laptop's window" {
  tab = open_tab("/")
  tab.resize(1280, 800)
  tab.click("How to play")
  (help, button) = (tab.bounding_box(css(".help")), tab.bounding_box("Got it"))
  expect button.y + button.height <= help.y + help.height <= 800.0
}
