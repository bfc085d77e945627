// These check where a stray Enter or Space lands, once a report has closed or a tower has started.
import test_tabs { BrowserTab, css, open_tab, wait }
import ./player { figures, inspect, solve_gatehouse }

with test_tabs

fn press_twice(tab: BrowserTab, key: Str) {
  tab.press(key)
  wait(150ms)
  tab.press(key)
}

fn tab_to(tab: BrowserTab, target: Str) {
  for _ in 0..60 {
    tab.press("tab")
    if tab.is_focused(target) { return }
  }

  panic("Tab never gets there")
}

test "Enter twice at a failed report only closes it, and the other keys work at once" {
  tab = open_tab("/")
  tab.set_frame_rate(4)
  tab.click("Call the inspector")
  wait(1m)
  expect tab.is_visible("Failed")
  press_twice(tab, "enter")
  for _ in 0..2 {
    expect not tab.is_visible("Failed") and tab.is_visible("Call the inspector")
    expect figures(tab) == ["4 floors", "0 moves"]
    tab.press("space")
  }

  tab.press("m")
  expect tab.texts(css(".chosen h2")) == ["Plum"] and figures(tab) == ["4 floors", "1 move"]
  tab_to(tab, "Call the inspector")
  tab.press("enter")
  expect tab.is_visible("Skip to the verdict")
}

test "Enter twice on Next tower only opens it" {
  admires = each(false, true)
  tab = open_tab("/")
  solve_gatehouse(tab)
  inspect(tab)
  if admires { tab.click("Admire it") }
  press_twice(tab, "enter")
  expect tab.texts(css(".desk h2")) == ["Pepper Mill"] and tab.is_visible("Call the inspector")
  tab.reload()
  expect figures(tab) == ["3 floors", "0 moves"]
}
