// These mix hints with the player's other steps, and keep their own account of who's been helped.
import test_tabs { BrowserTab, css, open_blank_tab }
import ./game { Game }
import ./player { solved_save }
import ./progress { Progress }

with test_tabs

type Step = hint | switch | mirror | undo | redo | reload

fn saved_game(tab: BrowserTab) -> Game {
  Progress.read(tab.stored(:local, "progress") else "")?.game else panic("nothing is saved")
}

fn undo_and_redo(tab: BrowserTab) -> (Bool, Bool) {
  (tab.is_enabled("Undo"), tab.is_enabled("Redo"))
}

// Returns whether the hint moved a floor, or told the player something that was hidden.
fn hint_helps(tab: BrowserTab) -> Bool {
  (before, history) = (saved_game(tab), undo_and_redo(tab))
  is_hidden = tab.count(css(".roll li")) == 0
  tab.click("Hint")
  after = saved_game(tab)
  expect after.has(:by_eye) == before.has(:by_eye) and after.has(:first_time)
  if after.puzzle != before.puzzle { return true }

  expect tab.is_visible("Everyone can get out already. Call the inspector!")
  expect after.moves == before.moves and undo_and_redo(tab) == history
  is_hidden
}

test "Took no hints is kept just until a hint helps, whatever comes before and after" {
  set_time_limit(120s)
  (first, second) = (Step.all[each(0..Step.all.size)], Step.all[each(0..Step.all.size)])
  tab = open_blank_tab()
  tab.store(:local, "progress", solved_save(1))
  tab.visit("/")
  var was_helped = false
  for step in [first, second, :hint, :undo, :reload] {
    match step {
      :hint => if hint_helps(tab) { was_helped = true }
      :switch => tab.click("Solve by eye")
      :mirror => tab.click("Mirror Teal")
      :undo => tab.press("control+z")
      :redo => tab.press("control+shift+z")
      :reload => tab.reload()
    }

    expect saved_game(tab).has(:unaided) == not was_helped
  }
}
