import json
import test_tabs { BrowserTab, css, open_tab }
import ../design/commissions { commissions }
import ../player { figures, inspect, open_folly, open_save, solve_gatehouse, tower_name }

with test_tabs

test "a pass leads to the next tower, and lights the first in the street for good" {
  tab = open_tab("/")
  solve_gatehouse(tab)
  inspect(tab)
  tab.click("Next tower")
  expect tower_name(tab) == "Pepper Mill" and figures(tab) == ["3 floors", "0 moves"]
  expect tab.is_visible("No. 2 Spiral Street")
  tab.reload()
  tab.click("All towers")
  expect tab.texts(css(".lot:has(.lit) .name")) == ["1. The Gatehouse"]
}

test "leaving a tower that's been worked on asks first" {
  tab = open_tab("/")
  tab.click("Mirror Teal")
  tab.click("All towers")
  tab.click("Barley Twist")
  expect tab.is_visible("Give up on The Gatehouse?")
  tab.click("Keep working")
  expect figures(tab) == ["3 floors", "1 move"]
  tab.click("Barley Twist")
  tab.click("Give up")
  expect tower_name(tab) == "Barley Twist" and figures(tab) == ["5 floors", "0 moves"]
  expect tab.is_disabled("Undo")
}

test "a failed inspection counts as work, even with no move made" {
  tab = open_tab("/")
  inspect(tab)
  tab.click("Back to work")
  tab.click("All towers")
  tab.click("The Gatehouse")
  expect tab.is_visible("Give up on The Gatehouse?")
}

test "another tower can be chosen in the middle of an inspection" {
  tab = open_tab("/")
  solve_gatehouse(tab)
  tab.click("Call the inspector")
  tab.click("All towers")
  tab.click("The Bobbin")
  expect figures(tab) == ["4 floors", "0 moves"] and tab.is_visible("Call the inspector")
}

test "after the last tower, the street opens" {
  tab = open_folly()
  for _ in 0..6 { tab.click("Hint") }
  inspect(tab)
  tab.click("Next tower")
  expect tab.texts(css(".lot:has(.lit) .name")) == ["12. Escher's Folly"]
}

test "a surprise tower has the height that was asked for" {
  tab = open_tab("/")
  tab.click("All towers")
  tab.click("8 floors")
  expect tower_name(tab) == "The Surprise" and figures(tab) == ["8 floors", "0 moves"]
}

test "each tower in the street is drawn as tall as it is" {
  tab = open_tab("/")
  tab.click("All towers")
  heights = ["The Gatehouse", "The Spindle", "The Tornado"].map(
    name => tab.count(css("[aria-label='{name}'] g"))
  )
  expect heights == [3, 5, 7]
}

const scores: List<(Int?, Text)> = [
  (none, ""), (0, ", 0 stars"), (1, ", 1 star"), (2, ", 2 stars"), (3, ", 3 stars"),
]

test "whatever stars a tower has, a screen reader is told what its picture shows" {
  shift = each(0..scores.size)
  street = List.filled_by(12, number => scores[(number + shift) % scores.size])
  var entries = List<Text>()
  for number, (best, _) in street {
    if best is some(stars) {
      entries.push(json.fill(`{"number":?,"stars":?}`, number, stars))
    }
  }

  tab = open_save(`{"records":` + json.raw_list(entries) + "}")
  tab.click("All towers")
  for number, (best, ending) in street {
    lot = ".picker li:nth-child({number + 1}) .lot"
    expect tab.name_of(css(lot)) == commissions[number].name + ending
    expect tab.is_visible(css("{lot} .lit")) == (best is not none)
    expect tab.count(css("{lot} .earned")) == (best else 0)
  }
}

test "after a surprise tower has passed, Next tower opens the street, as often as it's pressed" {
  set_time_limit(120s)
  tab = open_tab("/")
  for step in ["All towers", "4 floors", "Hint", "Hint", "Hint"] { tab.click(step) }
  inspect(tab)
  tab.click("Next tower")
  expect tab.texts(css("dialog h2")) == ["Spiral Street"] and tab.count(css(".lot .lit")) == 0
  tab.click("Close")
  expect tower_name(tab) == "The Surprise" and tab.count(css("dialog")) == 0
  expect tab.texts(css(".call button")) == ["Next tower"]
  for step in ["Next tower", "The Bobbin"] { tab.click(step) }
  expect tower_name(tab) == "The Bobbin" and tab.count(css("dialog")) == 0
  expect figures(tab) == ["4 floors", "0 moves"]
}
