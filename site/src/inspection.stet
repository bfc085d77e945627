// The inspector's visit, as it plays out on the screen. The game has its verdict from the moment of
// the call, and the page goes on showing the tower as it was until the report is closed.
import ./picture/procession { Procession }
import ./rules/assembly { Assembly }

// How long everyone stands still before the report.
const pause_seconds = 1.0

pub data Visit { assembly: Assembly, procession: Procession }

pub var visit: Visit? = none
pub var seconds = 0.0

live end_seconds = (@visit?.procession.seconds() else 0.0) + pause_seconds
pub live is_walking = @visit is not none and @seconds < @end_seconds
pub live has_report = @visit is not none and not @is_walking

pub fn begin(assembly: Assembly) {
  @visit = Visit { assembly, procession: Procession(assembly.tower.floors()) }
  @seconds = 0.0
  if Window.matches_media("(prefers-reduced-motion: reduce)") { skip() }
}

pub fn skip() { @seconds = @end_seconds }

pub fn close() { @visit = none }

task keep_time {
  run while @is_walking

  var last_frame = await Window.next_frame()
  loop {
    now = await Window.next_frame()

    // A hidden tab gets no frames, so a long gap counts as a short one.
    @seconds += min(now - last_frame, 250.0) / 1000.0
    last_frame = now
  }
}
