import test_tabs { BrowserTab, css, open_tab, wait }
import ../player { figures, solve_gatehouse, stars_of }

with test_tabs

// Each open sheet, by its heading.
fn sheets(tab: BrowserTab) -> List<Text> { tab.texts(css("dialog h2")) }

fn open_page() -> BrowserTab {
  tab = open_tab("/")
  tab.set_frame_rate(4)
  tab
}

test "the report waits until the sheet that was opened during the walk is closed" {
  (button, heading, close) =
    each(("All towers", "Spiral Street", "Close"), ("How to play", "How to play", "Got it"))
  tab = open_page()
  tab.click("Call the inspector")
  tab.click(button)
  wait(1m)
  expect sheets(tab) == [heading]
  tab.click(close)
  expect sheets(tab) == ["Failed"] and tab.texts(css(".names")) == ["Ada, Cleo, Dev, Esme"]
  tab.click("Back to work")
  expect sheets(tab) == [] and figures(tab) == ["4 floors", "0 moves"]
}

test "a tower that's started while the report waits has no report, and the pass stands" {
  tab = open_page()
  solve_gatehouse(tab)
  tab.click("Call the inspector")
  tab.click("All towers")
  wait(1m)
  tab.click("The Bobbin")
  wait(1m)
  expect sheets(tab) == [] and tab.texts(css(".desk h2")) == ["The Bobbin"]
  tab.click("All towers")
  expect stars_of(tab, "The Gatehouse") == 2
}
