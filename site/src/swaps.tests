// These swap floors in Plans.
import test_tabs { BrowserTab, css, open_tab, role, wait }
import ./player {
  bolts, chosen, figures, free_names, ground_up, inspect, open_folly, saved_game, saved_text,
  store_save, stranded_names,
}

with test_tabs

// The floors whose swap buttons can be pressed.
fn swappable(tab: BrowserTab) -> List<Text> {
  tab.texts(css(".floor-card:has([aria-label^='Swap']:enabled) h2"))
}

test "each floor in turn is swapped in at one level, and the order is saved" {
  set_time_limit(120s)
  tab = open_folly(:plans)
  expect chosen(tab) == "Coral" and free_names(tab) == ["Dev"]
  tab.click("Swap Rose with Coral")
  expect ground_up(tab, :plans) == "Lobby Rose Teal Plum Moss Sky Coral"
    and figures(tab)[1] == "1 move"
  expect chosen(tab) == "Rose" and free_names(tab) == ["Finn", "Sami"]
  tab.click("Swap Sky with Rose")
  for _ in 0..2 {
    expect ground_up(tab, :plans) == "Lobby Sky Teal Plum Moss Rose Coral"
      and figures(tab)[1] == "2 moves"
    expect stranded_names(tab).size == 19 and free_names(tab) == []
    tab.reload()
  }

  expect tab.count(css("[aria-label^='Swap']")) == 6
  tab.click("Stack")
  expect ground_up(tab) == "Lobby Sky Teal Plum Moss Rose Coral"
  expect tab.count(css("[aria-label^='Swap']")) == 0
}

test "Undo and Redo each take one swap" {
  set_time_limit(120s)
  tab = open_folly(:plans)
  began = saved_game(tab).assembly()
  for step in ["Swap Rose with Coral", "Swap Sky with Rose", "Undo", "Undo"] { tab.click(step) }
  expect ground_up(tab, :plans) == "Lobby Coral Teal Plum Moss Sky Rose"
    and saved_game(tab).assembly() == began
  expect figures(tab)[1] == "4 moves" and free_names(tab) == ["Dev"] and tab.is_disabled("Undo")
  tab.click("Redo")
  expect ground_up(tab, :plans) == "Lobby Rose Teal Plum Moss Sky Coral"
    and figures(tab)[1] == "5 moves"
}

test "a swap keeps poses and bolts, and Undo gives back exactly the tower before it" {
  set_time_limit(120s)
  tab = open_folly(:plans)
  for step in ["Bolt Moss to Plum", "Mirror Rose", "Turn Coral clockwise"] { tab.click(step) }
  before = saved_game(tab).assembly()
  tab.click("Swap Rose with Coral")
  expect saved_game(tab).assembly().tower.stack
    == [0, 6, 2, 3, 4, 5, 1].map(level => before.tower.stack[level])
  expect bolts(tab) == ["Moss from Plum"]
  tab.click("Undo")
  expect saved_game(tab).assembly() == before
}

test "a swap by eye costs no star, and none can be made after the pass" {
  tab = open_tab("/")
  steps = [
    "Solve by eye",
    "Plans",
    "Mirror Coral",
    "Turn Coral counterclockwise",
    "Swap Teal with Coral",
  ]
  for step in steps { tab.click(step) }
  expect ground_up(tab, :plans) == "Lobby Teal Coral" and figures(tab)[1] == "3 moves"
  expect tab.count(css(".lit")) == 0 and swappable(tab) == ["Coral"]
  inspect(tab)
  expect tab.is_visible("Passed") and tab.count(css(".report .earned")) == 3
  tab.click("Admire it")
  expect ground_up(tab, :plans) == "Lobby Teal Coral" and swappable(tab) == []
}

test "no floor can be swapped with itself or the lobby" {
  tab = open_tab("/")
  tab.click("Plans")
  expect tab.count(css("#floor-0 button")) == 0
  expect tab.is_disabled("Swap Coral") and tab.is_enabled("Swap Teal with Coral")
  tab.click(role(:img, "Lobby floor"))
  expect tab.is_disabled("Swap Coral") and tab.is_disabled("Swap Teal")
  expect figures(tab)[1] == "0 moves"
}

test "a floor can't be swapped while it's bolted to the one above or below" {
  set_time_limit(120s)
  tab = open_folly(:plans)
  for step in ["Bolt Coral to Lobby", "Bolt Moss to Plum"] { tab.click(step) }
  for name in ["Coral", "Plum", "Moss"] {
    tab.click(role(:img, "{name} floor"))
    expect swappable(tab) == [] and tab.is_disabled("Swap Rose with {name}")
  }

  tab.click(role(:img, "Teal floor"))
  expect swappable(tab) == ["Sky", "Rose"] and tab.is_disabled("Swap Plum with Teal")
  tab.click("Unbolt Moss from Plum")
  expect swappable(tab) == ["Teal", "Plum", "Sky", "Rose"]
}

test "a new floor can be swapped at once, and hints then lead to a pass" {
  set_time_limit(120s)
  tab = open_tab("/")
  tab.click("Plans")
  inspect(tab)
  tab.click("Back to work")
  expect ground_up(tab, :plans) == "Lobby Coral Teal Plum" and chosen(tab) == "Plum"
  tab.click("Swap Coral with Plum")
  expect ground_up(tab, :plans) == "Lobby Plum Teal Coral" and figures(tab)[1] == "1 move"
  for _ in 0..3 { tab.click("Hint") }
  inspect(tab)
  expect tab.is_visible("Passed")
}

// Its button is disabled by the swap, and so loses the focus.
test "the keys turn the floor that was just swapped in" {
  set_time_limit(120s)
  tab = open_tab("/")
  tab.click("Plans")

  // Asking about the layout moves the test to Chromium, where the focus is a real browser's.
  _ = tab.bounding_box(css(".board"))
  tab.click(role(:img, "Teal floor"))
  if each(false, true) {
    tab.click("Swap Coral with Teal")
  } else {
    tab.press_in("Swap Coral with Teal", "enter")
  }

  for key in ["m", "left"] { tab.press(key) }
  expect stranded_names(tab) == [] and figures(tab)[1] == "3 moves"
}

test "a swap from another tab shows here, and can be swapped back" {
  (here, there) = (open_tab("/"), open_tab("/"))
  for step in ["Plans", "Swap Teal with Coral"] { there.click(step) }
  wait(1s)
  expect ground_up(here, :plans) == "Lobby Teal Coral"
  here.click("Swap Coral with Teal")
  wait(1s)
  expect ground_up(there, :plans) == "Lobby Coral Teal" and figures(there)[1] == "2 moves"
}

test "a swap in a tab that has missed a save only brings it up to date" {
  (here, there) = (open_tab("/"), open_tab("/", browser: "another"))
  here.click("Plans")
  there.click("Bolt Teal to Coral")
  missed = saved_text(there)
  store_save(here, missed, is_heard: false)
  here.click("Swap Teal with Coral")
  expect saved_text(here) == missed
  expect ground_up(here, :plans) == "Lobby Coral Teal" and bolts(here) == ["Teal from Coral"]
}
