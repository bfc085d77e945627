// The player's progress as the browser keeps it, which every tab shares.
import storage
import ./focus
import ./play
import ./progress { Progress }

live saved = storage.slot(
  "progress",
  Progress(),
  from_text: Progress.read,
  on.outside_change: follow_other_tab(),
)

pub live progress = @saved.value

fn follow_other_tab() {
  focus.note(:other_tab_saved)
  play.forget_session()
}

pub type CatchUp = missed_nothing | missed_a_save

// Reads the save again, since a tab that's frozen isn't told of another's. If there's one that it
// missed, the page now shows that, and the focus is parked.
pub fn catch_up() -> CatchUp {
  shown = copy @progress
  @saved.read_again()
  if @progress == shown { return :missed_nothing }
  focus.note(:missed_save_found)
  :missed_a_save
}

// The player hasn't seen a save that was missed, so the tab shows it in place of changing it.
pub fn save(change: pure fn(edit Progress)) {
  if catch_up() == :missed_nothing { @saved.change(change) }
}
