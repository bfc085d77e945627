// When the page moves the focus. A key that's pressed twice by mistake must never call the
// inspector, so wherever that could happen, the focus is parked on the tower's name. Enter and
// Space do nothing there.
//
// Otherwise the focus stays where the player put it. A dialog takes it and hands it back, and a
// bolt's button holds on to it when it's drawn anew.
import ./dialogs
import ./inspection
import ./state

pub type Occasion =
  | tower_started
  | report_closed
  | missed_save_found
  | other_tab_saved
  | main_button_left(calls_inspector: Bool)

fn should_park(occasion: Occasion) -> Bool {
  match occasion {
    :tower_started => true

    // After a certificate, the focus goes back to a button that only leads to the next tower.
    :report_closed => not state.game.is_passed

    // A second press of the same key would act on a game that the player hasn't seen.
    :missed_save_found => true

    // That save ends any visit here. If its game hasn't begun, it's the start of a tower.
    :other_tab_saved => inspection.visit is not none or not state.game.has_begun()

    // How to play would hand the focus back, to the second press of the key that closes it.
    :main_button_left(calls_inspector) => calls_inspector and dialogs.showing == :help
  }
}

var is_parked = false

// Nothing behind a dialog can take the focus, so this waits for the dialog to close.
pub live belongs_on_name = @is_parked and dialogs.showing is none

pub fn note(occasion: Occasion) {
  if should_park(occasion) { @is_parked = true }
}

// For when the focus leaves the tower's name.
pub fn unpark() { @is_parked = false }
