import test_tabs { BrowserTab, css, open_tab, wait }
import ./player {
  bolts, figures, ground_up, inspect, open_save, saved_text, solve_gatehouse, solved_save, stars_of,
  store_save, stranded_names,
}

with test_tabs

// The first version of the page wrote this, after a pass, a failure and a hint.
const first_version_save: [u8] = embed "golden/pepper_mill.json"

test "the game is still there after a reload" {
  tab = open_tab("/")
  solve_gatehouse(tab)
  tab.reload()
  expect figures(tab) == ["3 floors", "3 moves"] and stranded_names(tab).is_empty()
}

test "reloading during the walk doesn't escape the new floor" {
  tab = open_tab("/")
  tab.click("Call the inspector")
  tab.reload()
  expect ground_up(tab) == "Lobby Coral Teal Plum"
}

test "a floor that's added in another tab shows here, and can't be undone away" {
  (here, there) = (open_tab("/"), open_tab("/"))
  here.click("Mirror Teal")
  wait(1s)
  inspect(there)
  wait(1s)
  expect figures(here) == ["4 floors", "1 move"] and here.is_disabled("Undo")

  here.click("Move Plum down")
  wait(1s)
  expect ground_up(there) == "Lobby Coral Plum Teal" and not there.is_visible("Failed")
}

// Gives the tab a save without telling it, as happens to a tab that's frozen.
fn save_unheard(tab: BrowserTab, from: BrowserTab) {
  store_save(tab, saved_text(from), is_heard: false)
}

test "a tab that missed a failed inspection catches up, and doesn't take the new floor away" {
  set_time_limit(120s)
  (here, there) = (open_tab("/"), open_tab("/", browser: "another"))
  there.click("Call the inspector")
  buttons = [
    "Move Teal down", "Mirror Teal", "Undo", "Redo", "Hint", "Call the inspector", "Solve by eye",
    "Bolt Teal to Coral",
  ]
  for button in buttons {
    store_save(here, none)
    for step in ["Mirror Teal", "Mirror Teal", "Undo"] { here.click(step) }
    expect figures(here) == ["3 floors", "3 moves"]

    save_unheard(here, from: there)
    here.click(button)
    expect figures(here) == ["4 floors", "0 moves"] and here.is_disabled("Undo")
    expect here.is_visible("Call the inspector")
  }

  here.click("Mirror Teal")
  expect figures(here) == ["4 floors", "1 move"]
}

// The steps that lead from a solved tower to each screen.
const screens: List<List<Text>> = [
  ["Mirror Teal", "Mirror Teal", "Undo"],
  ["Solve by eye"],
  ["Plans", "Bolt Coral to Teal"],
  ["Call the inspector"],
  ["Call the inspector", "Skip to the verdict"],
  ["Call the inspector", "Skip to the verdict", "Admire it"],
  ["Call the inspector", "Skip to the verdict", "Admire it", "All towers"],
  ["All towers", "Pepper Mill"],
]

fn show_screen(tab: BrowserTab, steps: [Text]) {
  store_save(tab, solved_save(1), is_heard: false)
  tab.store(:local, "view", none, is_heard: false)
  tab.reload()
  for step in steps { tab.click(step) }
}

// The screen gives a control as [Hint], [Solve by eye, on], [Undo, disabled] or [Label: its text].
fn usable_controls(tab: BrowserTab) -> List<Text> {
  screen = tab.screen()
  controls = screen.split('[').list()[1..].map(rest => rest.cut(']').0)
  labels = controls.filter(it => not it.ends_with(", disabled")).map(it => it.cut(':').0)
  labels.map(it => it.strip_suffix(", on") else it.strip_suffix(", off") else it)
}

test "no control on any screen changes a save that its tab has missed" {
  set_time_limit(180s)
  steps = screens[each(0..screens.size)]
  tab = open_tab("/")
  show_screen(tab, steps)
  controls = usable_controls(tab)
  expect controls.size >= 2
  missed = solved_save(9)
  var culprits = List<Text>()
  for control in controls {
    show_screen(tab, steps)
    store_save(tab, missed, is_heard: false)
    tab.click(control)
    if saved_text(tab) != missed { culprits.push(control) }
  }

  expect culprits == []
}

test "a tab that missed a pass doesn't take its stars away" {
  (here, there) = (open_tab("/"), open_tab("/", browser: "another"))
  solve_gatehouse(there)
  inspect(there)
  save_unheard(here, from: there)
  here.click("All towers")
  here.click("The Bobbin")
  here.click("All towers")
  expect stars_of(here, "The Gatehouse") == 2
}

test "a tab that missed another's moves asks before it gives them up" {
  (here, there) = (open_tab("/"), open_tab("/", browser: "another"))
  there.click("Mirror Teal")
  there.click("Call the inspector")
  save_unheard(here, from: there)
  here.click("All towers")
  here.click("The Bobbin")
  expect here.is_visible("Give up on The Gatehouse?")
  here.click("Keep working")
  expect figures(here) == ["4 floors", "1 move"]
}

test "an old certificate's Next tower doesn't replace the game that's been begun since" {
  (here, there) = (open_tab("/"), open_tab("/", browser: "another"))
  solve_gatehouse(here)
  inspect(here)
  for step in ["All towers", "The Bobbin", "Mirror Teal"] { there.click(step) }
  save_unheard(here, from: there)
  here.click("Next tower")
  expect here.is_visible("The Bobbin") and figures(here) == ["4 floors", "1 move"]
}

test "agreeing to give up one game doesn't give up the one that has taken its place" {
  (here, there) = (open_tab("/"), open_tab("/"))
  for step in ["Mirror Teal", "All towers", "Barley Twist"] { here.click(step) }
  wait(1s)
  for step in ["All towers", "The Bobbin", "Give up", "Mirror Teal"] { there.click(step) }
  wait(1s)
  expect here.is_visible("Give up on The Gatehouse?")
  here.click("Give up")
  wait(1s)
  expect figures(there) == ["4 floors", "1 move"] and here.is_visible("Give up on The Bobbin?")
  here.click("Give up")
  expect figures(here) == ["5 floors", "0 moves"]
}

test "a tab that missed a game by eye doesn't cost it the star by showing the list" {
  (here, there) = (open_tab("/"), open_tab("/", browser: "another"))
  for tab in [here, there] { tab.click("Solve by eye") }
  solve_gatehouse(there)
  save_unheard(here, from: there)
  here.click("Solve by eye")
  expect here.is_checked("Solve by eye")
  inspect(here)
  expect here.count(css(".report .earned")) == 3
}

test "a tab that missed the list being shown doesn't spend the star on its first move" {
  (here, there) = (open_tab("/"), open_tab("/", browser: "another"))
  here.click("Solve by eye")
  for _ in 0..2 { there.click("Solve by eye") }
  save_unheard(here, from: there)
  here.click("Move Teal down")
  expect figures(here) == ["3 floors", "0 moves"] and not here.is_checked("Solve by eye")
}

test "a save from the first version of the page is still read" {
  tab = open_save(first_version_save.utf8_lossy())
  expect figures(tab) == ["4 floors", "2 moves"] and ground_up(tab) == "Lobby Teal Coral Plum"
  expect stranded_names(tab) == ["Ada", "Dev", "Finn", "Hana", "Ivo"] and bolts(tab) == []
  tab.click("All towers")
  expect stars_of(tab, "The Gatehouse") == 2
}

test "the game can still be played when nothing can be saved" {
  tab = open_tab("/")
  tab.set_storage_full(true)
  solve_gatehouse(tab)
  inspect(tab)
  expect tab.is_visible("Passed")
}
