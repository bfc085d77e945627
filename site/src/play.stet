// All that the player can do to the game. Before each change, the tab catches up with any save that
// it has missed, and if there was one, the change isn't made.
import extra/undo
import ./advice
import ./attention
import ./focus
import ./game { Game }
import ./inspection
import ./rules/assembly { Assembly, Way }
import ./rules/grid { Pose }
import ./rules/tower { lobby }
import ./saving
import ./state

var history = undo.History<Assembly>.new()

pub live can_undo = state.can_move and @history.can_undo()
pub live can_redo = state.can_move and @history.can_redo()

// Returns whether the player may then move.
fn catch_up_to_move() -> Bool { saving.catch_up() == :missed_nothing and state.can_move }

// Every change to the game goes through here.
fn change_game<R>(change: fn(edit Game) -> R) -> R {
  var next = copy state.game
  result = change(edit next)
  saving.save((edit it) => it.take_note(next))
  advice.clear()
  result
}

pub fn show_stranded(shows_stranded: Bool) {
  saving.save((edit it) => it.show_stranded(shows_stranded))
}

// Drops what belonged to the game before, when another takes its place.
pub fn forget_session() {
  @history.clear()
  advice.clear()
  attention.clear()
  inspection.close()
}

// Does nothing, and returns false, if the saved game isn't the one that the player meant to leave.
pub fn start(new_game: Game, in_place_of: Game) -> Bool {
  if saving.catch_up() == :missed_a_save or state.game != in_place_of { return false }
  forget_session()
  change_game((edit it) => it = new_game)
  attention.scroll_to(lobby.id)
  focus.note(:tower_started)
  true
}

pub fn twist(id: Size, change: Pose) {
  level = movable_level(id) else return
  var next = copy state.assembly
  next.twist(level, change)
  record_move(next, id)
}

// Carries a floor's block past the block at this level.
pub fn carry_past(id: Size, past: Int) {
  level = movable_level(id) else return
  if not state.assembly.can_carry_past(level, past) { return }
  var next = copy state.assembly
  next.carry_past(level, past)
  record_move(next, id)
}

// Carries a floor's block past the next one.
pub fn shift(id: Size, way: Way) {
  if movable_level(id) is some(level) { carry_past(id, state.assembly.level_beyond(level, way)) }
}

// A floor trades levels with the one at this level.
pub fn swap(id: Size, other: Int) {
  level = movable_level(id) else return
  if not state.assembly.can_swap(level, other) { return }
  var next = copy state.assembly
  next.swap(level, other)
  record_move(next, id)
}

// Bolts a floor to the one below, or unbolts it.
pub fn toggle_bolt(id: Size) {
  level = state.tower.level_of(id) else return
  if not catch_up_to_move() or not state.tower.is_above_lobby(level) { return }
  var next = copy state.assembly
  next.toggle_bolt(level)
  record_move(next, id)
}

fn movable_level(id: Size) -> Size? {
  level = try state.tower.level_of(id)
  if catch_up_to_move() and state.assembly.is_movable(level) { level } else { none }
}

fn record_move(next: Assembly, moved_id: Size) {
  attention.choose(moved_id)
  @history.record(state.assembly)
  change_game((edit it) => it.rearrange(next))
}

pub fn undo_move() {
  var earlier = copy state.assembly
  if catch_up_to_move() and @history.undo(edit earlier) {
    change_game((edit it) => it.rearrange(earlier))
  }
}

pub fn redo_move() {
  var later = copy state.assembly
  if catch_up_to_move() and @history.redo(edit later) {
    change_game((edit it) => it.rearrange(later))
  }
}

pub fn take_hint() {
  if not catch_up_to_move() { return }
  before = copy state.assembly
  level = change_game((edit it) => it.take_hint(saving.progress.shows_stranded)) else {
    advice.say_solved()
    return
  }

  @history.record(before)
  (placed, below) = (state.tower.stack[level], state.tower.stack[level - 1])
  attention.turn_to(placed.id)
  advice.say_placed(placed.id, below.id, bolts_taken: before.bolts.size - state.game.bolts.size)
}

pub fn call_inspector() {
  if not catch_up_to_move() { return }
  inspection.begin(state.assembly)
  seed = Random.below(1_000_000_000)
  change_game((edit it) => it.inspect(seed))
  attention.end_trace()
  attention.scroll_to(lobby.id)

  // The earlier towers lack the new floor.
  @history.clear()
}

// Puts the inspector's report away, and turns to any floor that came with it.
pub fn close_report() {
  if state.new_floor is some(id) { attention.turn_to(id) }
  focus.note(:report_closed)
  inspection.close()
}
