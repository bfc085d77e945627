// Which dialog covers the page. There's one at a time, though All towers may ask a question on top
// of its own.
import ./inspection

pub type Dialog = report | all_towers | help

// The one that the player has opened. The report comes by itself.
var opened: Dialog? = none

// The report waits for any dialog that was opened during the walk.
pub live showing: Dialog? = if @opened is none and inspection.has_report {
  :report
} else {
  @opened
}

pub fn open_all_towers() { @opened = :all_towers }

pub fn open_help() { @opened = :help }

// The report isn't closed by this, but by the end of the inspector's visit.
pub fn close() { @opened = none }
