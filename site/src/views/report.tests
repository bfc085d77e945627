import sim { always }
import test_tabs { BrowserTab, css, open_tab, wait }
import ../game { Game }
import ../player {
  figures, inspect, open_save, save_of, saved_text, solve_gatehouse, solved, solved_save, stars_of,
  store_save, tower_name,
}

with test_tabs

fn dialog_headings(tab: BrowserTab) -> List<Text> { tab.texts(css("dialog h2")) }

fn button_and_note(tab: BrowserTab) -> List<Text> { tab.texts(css(".call > *")) }

fn open_page() -> BrowserTab {
  tab = open_tab("/")
  tab.set_frame_rate(4)
  tab
}

test "the report waits until the dialog that was opened during the walk is closed" {
  (button, heading, close) =
    each(("All towers", "Spiral Street", "Close"), ("How to play", "How to play", "Got it"))
  tab = open_page()
  tab.click("Call the inspector")
  tab.click(button)
  wait(1m)
  expect dialog_headings(tab) == [heading]
  tab.click(close)
  expect dialog_headings(tab) == ["Failed"] and tab.texts(css(".names")) == ["Ada, Cleo, Dev, Esme"]
  expect button_and_note(tab)[0] == "Call the inspector"
  tab.click("Back to work")
  expect dialog_headings(tab) == [] and figures(tab) == ["4 floors", "0 moves"]
}

test "a tower that's started while the report waits has no report, and the pass stands" {
  tab = open_page()
  solve_gatehouse(tab)
  tab.click("Call the inspector")
  tab.click("All towers")
  wait(1m)
  tab.click("The Bobbin")
  wait(1m)
  expect dialog_headings(tab) == [] and tower_name(tab) == "The Bobbin"
  tab.click("All towers")
  expect stars_of(tab, "The Gatehouse") == 2
}

test "behind a certificate, the main button offers the next tower" {
  tab = open_page()
  solve_gatehouse(tab)
  for step in ["Call the inspector", "All towers"] { tab.click(step) }
  wait(1m)
  tab.click("Close")
  expect dialog_headings(tab) == ["Passed"]
  expect button_and_note(tab) == ["Next tower", "This one has its certificate."]
}

fn call_inspector(passes: Bool) -> BrowserTab {
  tab = if passes { open_save(solved_save(1)) } else { open_tab("/") }
  tab.set_frame_rate(4)
  tab.click("Call the inspector")
  tab
}

fn is_report_alone(tab: BrowserTab) -> Bool {
  tab.count(css(".report")) == 0 or tab.count(css("dialog")) == 1
}

test "whenever a dialog is opened, and for however long, the report comes once, and by itself" {
  set_time_limit(120s)
  (passes, way) = (each(true, false), each("All towers", "How to play", "?"))
  (opens_after, stays_for) = each((0s, 500ms), (0s, 24h), (1s, 1m))
  tab = call_inspector(passes)
  verdict = saved_text(tab)
  always(
    () => is_report_alone(tab),
    () => {
      wait(opens_after)
      if way == "?" { tab.press(way) } else { tab.click(way) }
      wait(stays_for)
      expect dialog_headings(tab)
        == [if way == "All towers" { "Spiral Street" } else { "How to play" }]
      tab.press("escape")
      wait(1m)

      // The key for help is the one way to a dialog that the report doesn't cover.
      tab.press("?")
      expect dialog_headings(tab) == [if passes { "Passed" } else { "Failed" }]
      tab.press("escape")
      wait(1m)
    },
  )
  expect dialog_headings(tab) == [] and saved_text(tab) == verdict
  expect figures(tab)[0] == (if passes { "3 floors" } else { "4 floors" })
}

test "the report goes on waiting while the street asks about giving up" {
  gives_up = each(true, false)
  tab = open_page()
  for step in ["Call the inspector", "All towers", "The Bobbin"] { tab.click(step) }
  always(
    () => is_report_alone(tab),
    () => {
      wait(1m)
      tab.click(if gives_up { "Give up" } else { "Keep working" })
      if not gives_up { tab.click("Close") }
      wait(1m)
    },
  )
  expect tab.is_visible("Failed") == not gives_up
}

test "however the walk ends, the main button and its note then read as they will after the report" {
  set_time_limit(120s)
  passes = each(true, false)
  step = each("", "Skip to the verdict", "All towers", "How to play")
  tab = call_inspector(passes)
  expect button_and_note(tab) == ["Skip to the verdict", "Everyone is heading for the door."]
  if not step.is_empty() { tab.click(step) }
  wait(1m)
  after_walk = button_and_note(tab)
  while not dialog_headings(tab).is_empty() {
    tab.press("escape")
    expect button_and_note(tab) == after_walk
  }

  expect after_walk[0] == (if passes { "Next tower" } else { "Call the inspector" })
}

// What a screen reader is told of each line of the certificate. It skips what's aria-hidden, which
// `name_of` leaves in.
fn merits_told(tab: BrowserTab) -> List<Text> {
  [1, 2, 3].map(nth => {
    line = ".report li:nth-child({nth})"
    hidden = tab.texts(css("{line} > [aria-hidden='true']")).join("")
    name = tab.name_of(css(line))
    Text(name.strip_prefix(hidden) else name)
  })
}

test "after a pass by hints, a screen reader is told which stars were missed" {
  tab = open_page()
  for _ in 0..2 { tab.click("Hint") }
  inspect(tab)
  expect merits_told(tab)
    == ["Passed at the first call, earned", "Took no hints, missed", "Solved by eye, missed"]
}

test "whichever stars a pass earns, a screen reader is told what the certificate shows" {
  (first_time, unaided, by_eye) = (each(true, false), each(true, false), each(true, false))
  var game = Game(0)
  if not first_time { game.inspect(1) }
  if not unaided { _ = game.take_hint(false) }
  tab = open_page()
  store_save(tab, save_of(solved(game), shows_stranded: not by_eye))
  inspect(tab)
  for at, is_earned in [first_time, unaided, by_eye] {
    (line, label) = (".report li:nth-child({at + 1})", Merit.all[at].label)
    expect merits_told(tab)[at] == label + (if is_earned { ", earned" } else { ", missed" })
    expect tab.is_visible(css("{line} .earned")) == is_earned
    expect tab.is_visible(css("{line} s", text: label)) != is_earned
  }
}
