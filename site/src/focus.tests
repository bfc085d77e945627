// These check where a stray Enter or Space lands, once a report has closed or a tower has started.
import test_tabs { BrowserTab, css, open_tab, role, wait }
import ./game { Game }
import ./player {
  chosen, figures, inspect, is_mirrored, open_save, save_of, saved_text, solve_gatehouse, solved,
  solved_save, store_save, tower_name,
}

with test_tabs

fn press_twice(tab: BrowserTab, key: Str) {
  tab.press(key)
  wait(150ms)
  tab.press(key)
}

fn tab_to(tab: BrowserTab, target: Str) {
  for _ in 0..60 {
    tab.press("tab")
    if tab.is_focused(target) { return }
  }

  panic("Tab never gets there")
}

test "Enter twice at a failed report only closes it, and the other keys work at once" {
  set_time_limit(120s)
  tab = open_tab("/")
  tab.set_frame_rate(4)
  tab.click("Call the inspector")
  wait(1m)
  expect tab.is_visible("Failed")
  press_twice(tab, "enter")
  for _ in 0..2 {
    expect not tab.is_visible("Failed") and tab.is_visible("Call the inspector")
    expect figures(tab) == ["4 floors", "0 moves"]
    tab.press("space")
  }

  tab.press("m")
  expect chosen(tab) == "Plum" and figures(tab) == ["4 floors", "1 move"]
  tab_to(tab, "Call the inspector")
  tab.press("enter")
  expect tab.is_visible("Skip to the verdict")
}

test "Enter twice on Next tower only opens it" {
  set_time_limit(120s)
  admires = each(false, true)
  tab = open_tab("/")
  solve_gatehouse(tab)
  inspect(tab)
  if admires { tab.click("Admire it") }
  press_twice(tab, "enter")
  expect tower_name(tab) == "Pepper Mill" and tab.is_visible("Call the inspector")
  tab.reload()
  expect figures(tab) == ["3 floors", "0 moves"]
}

type Step =
  | click(Text)
  | focus(Text)
  | press(Text)
  | click_outside
  | let_them_walk
  | start_elsewhere(is_heard: Bool)
  | move_elsewhere(is_heard: Bool)

fn take_step(tab: BrowserTab, step: Step) {
  match step {
    :click(target) => tab.click(target)
    :focus(target) => tab.focus(target)
    :press(key) => tab.press(key)
    :click_outside => {
      tab.point_at(css(".report"), -20.0, -20.0)
      tab.pointer_down()
      tab.pointer_up()
    }
    :let_them_walk => wait(1m)
    :start_elsewhere(is_heard) => store_save(tab, save_of(Game(3)), is_heard)
    :move_elsewhere(is_heard) => store_save(tab, solved_save(9), is_heard)
  }
}

const call = Step.click("Call the inspector")
const skip = Step.click("Skip to the verdict")
const failed: List<Step> = [:click("Mirror Teal"), call, skip]
const passed: List<Step> = [call, skip, :click("Admire it")]

// Each starts from a solved tower, and ends as a failed report closes or a tower starts.
const ways: List<List<Step>> = [
  failed + [:click("Back to work")],
  failed + [:press("enter")],
  failed + [:press("space")],
  failed + [:press("escape")],
  failed + [:click_outside],
  failed + [:start_elsewhere(true)],
  failed + [:move_elsewhere(true)],
  [Step.click("Plans")] + failed + [:press("enter")],
  [:click("Mirror Teal"), call, :click("Solve by eye"), :let_them_walk, :press("space")],
  [:click("Mirror Teal"), call, :press("?"), :let_them_walk, :press("escape"), :press("enter")],
  [call, skip, :click("Next tower")],
  [call, skip, :press("space")],
  passed + [:click("Next tower")],
  passed + [:press("space")],
  passed + [:start_elsewhere(true)],
  passed + [:start_elsewhere(false), :press("enter")],
  passed + [:move_elsewhere(false), :press("enter")],
  passed + [:press("?"), :start_elsewhere(true), :press("escape")],
  passed + [:click("All towers"), :click("4 floors")],
  [:click("All towers"), :click("The Bobbin"), :click("Give up")],
  [:click("All towers"), :click("The Bobbin"), :focus("Give up"), :press("enter")],
  [:focus("Hint"), :start_elsewhere(true)],
]

fn after_steps(save: Str, steps: [Step]) -> BrowserTab {
  tab = open_save(save)
  tab.set_frame_rate(4)
  for step in steps { take_step(tab, step) }
  tab
}

fn expect_no_stray_key_to_count(tab: BrowserTab) {
  before = saved_text(tab)
  for key in ["enter", "space", "enter"] {
    tab.press(key)
    expect saved_text(tab) == before and tab.count(css("dialog")) == 0
    expect tab.is_visible("Call the inspector")
    wait(150ms)
  }
}

test "however a failed report closes or a tower starts, Enter and Space then do nothing" {
  set_time_limit(180s)
  tab = after_steps(solved_save(1), ways[each(0..ways.size)])
  expect_no_stray_key_to_count(tab)
  tab.press("m")
  expect tab.is_enabled("Undo")
  expect_no_stray_key_to_count(tab)
  tab_to(tab, "Call the inspector")
  tab.press("space")
  expect tab.is_visible("Skip to the verdict")
}

test "the same holds in the street that opens after a tower with no next one" {
  set_time_limit(120s)
  game = solved(Game.surprise(4, 1))
  steps = passed + [:press("enter"), :focus("The Bobbin"), :press("enter")]
  expect_no_stray_key_to_count(after_steps(save_of(game), steps))
}

test "it holds every time, and a click calls the inspector at once" {
  set_time_limit(120s)
  tab = after_steps(save_of(Game(0)), [])
  for floors in 4..=6 {
    for step in [call, skip, :press("enter")] { take_step(tab, step) }
    expect_no_stray_key_to_count(tab)
    expect figures(tab)[0] == "{floors} floors"
  }
}

test "a key that closes How to play twice doesn't call the inspector" {
  key = each("enter", "space")
  steps: List<Step> = [:focus("Call the inspector"), :press("?"), :focus("Got it"), :press(key)]
  expect_no_stray_key_to_count(after_steps(solved_save(1), steps))
}

test "otherwise a dialog gives the focus back to where it was" {
  (steps, control) = each((List<Step>(), "Mirror Teal"), (passed, "Next tower"))
  tab = after_steps(solved_save(1), steps + [:focus(control), :press("?"), :press("escape")])
  expect tab.is_focused(role(:button, control))
}

test "a move in another tab leaves the focus where it is" {
  tab = after_steps(solved_save(1), [:focus("Mirror Teal"), :move_elsewhere(true)])
  expect figures(tab)[1] == "9 moves" and tab.is_focused(role(:button, "Mirror Teal"))
}

test "so does another tab's new tower, if it's first heard of after a move" {
  tab = after_steps(solved_save(1), [:focus("Call the inspector")])
  store_save(tab, save_of(solved(Game(3))))
  expect tower_name(tab) == "The Bobbin" and tab.is_focused(role(:button, "Call the inspector"))
}

test "after a failed report, a button that's clicked keeps the focus, even across How to play" {
  set_time_limit(120s)
  tab = open_tab("/")
  inspect(tab)
  for step in ["Back to work", "Mirror Teal"] { tab.click(step) }
  tab.press("enter")
  expect figures(tab) == ["4 floors", "2 moves"] and not is_mirrored(tab, "Teal")
  for key in ["?", "escape", "enter"] { tab.press(key) }
  expect figures(tab) == ["4 floors", "3 moves"] and is_mirrored(tab, "Teal")
}

test "with reduced motion, Enter four times on Call the inspector fails just one inspection" {
  set_time_limit(120s)
  tab = open_tab("/")
  tab.set_reduced_motion(true)
  tab.focus("Call the inspector")
  tab.press("enter")
  expect tab.is_visible("Failed")
  for _ in 0..3 {
    wait(150ms)
    tab.press("enter")
    expect tab.count(css("dialog")) == 0 and figures(tab) == ["4 floors", "0 moves"]
  }
}
