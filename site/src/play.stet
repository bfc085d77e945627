// All that the player can do to the game. Before each change, the tab catches up with any save that
// it has missed, and if there was one, the change isn't made.
import extra/undo
import ./advice
import ./attention
import ./focus
import ./game { Game }
import ./inspection
import ./rules/assembly { Assembly, Way }
import ./rules/grid { Pose }
import ./rules/tower { lobby }
import ./saving
import ./state

var history = undo.History<Assembly>.new()

pub live can_undo = state.can_move and @history.can_undo()
pub live can_redo = state.can_move and @history.can_redo()

// Returns whether the player may then move.
fn catch_up_to_move() -> Bool { saving.catch_up() == :missed_nothing and state.can_move }

// Every change to the game goes through here.
fn change_game<R>(change: fn(edit Game) -> R) -> R {
  var next = copy state.game
  result = change(edit next)
  saving.save((edit it) => it.take_note(next))
  advice.clear()
  result
}

pub fn show_stranded(shows_stranded: Bool) {
  saving.save((edit it) => it.show_stranded(shows_stranded))
}

// Drops what belonged to the game before, when another takes its place.
pub fn forget_session() {
  @history.clear()
  advice.clear()
  attention.clear()
  inspection.close()
}

// Does nothing, and returns false, if the saved game isn't the one that the player meant to leave.
pub fn start(new_game: Game, in_place_of: Game) -> Bool {
  if saving.catch_up() == :missed_a_save or state.game != in_place_of { return false }
  forget_session()
  change_game((edit it) => it = new_game)
  attention.scroll_to(lobby.id)
  focus.note(:tower_started)
  true
}

// What can be done with one floor. The first three take the rest of its block along.
pub type Move =
  | twist(Pose)
  | shift(Way)
  | carry_past(level: Int)
  | swap_with(level: Int)
  | toggle_bolt

// A move that isn't allowed changes nothing, and isn't counted.
pub fn move_floor(id: Size, move: Move) {
  level = state.tower.level_of(id) else return
  if not catch_up_to_move() { return }
  next = after_move(state.assembly, level, move) else return
  attention.choose(id)
  @history.record(state.assembly)
  change_game((edit it) => it.rearrange(next))
}

// Returns none if the floor at this level can't make that move.
fn after_move(take assembly: Assembly, level: Size, move: Move) -> Assembly? {
  match move {
    :twist(change) if assembly.is_movable(level) => assembly.twist(level, change)
    :shift(way) => {
      past = assembly.level_beyond(level, way)
      return after_move(assembly, level, :carry_past(past))
    }
    :carry_past(past) if assembly.can_carry_past(level, past) => assembly.carry_past(level, past)
    :swap_with(other) if assembly.can_swap(level, other) => assembly.swap(level, other)

    // A floor that's bolted to the lobby isn't movable, but its bolt has to be able to come out.
    :toggle_bolt if assembly.tower.is_above_lobby(level) => assembly.toggle_bolt(level)
    else => return none
  }

  assembly
}

pub fn undo_move() {
  var earlier = copy state.assembly
  if catch_up_to_move() and @history.undo(edit earlier) {
    change_game((edit it) => it.rearrange(earlier))
  }
}

pub fn redo_move() {
  var later = copy state.assembly
  if catch_up_to_move() and @history.redo(edit later) {
    change_game((edit it) => it.rearrange(later))
  }
}

pub fn take_hint() {
  if not catch_up_to_move() { return }
  before = copy state.assembly
  level = change_game((edit it) => it.take_hint(saving.progress.shows_stranded)) else {
    advice.say_solved()
    return
  }

  @history.record(before)
  (placed, below) = (state.tower.stack[level], state.tower.stack[level - 1])
  attention.turn_to(placed.id)
  advice.say_placed(placed.id, below.id, bolts_taken: before.bolts.size - state.game.bolts.size)
}

pub fn call_inspector() {
  if not catch_up_to_move() { return }
  inspection.begin(state.assembly)
  seed = Random.below(1_000_000_000)
  change_game((edit it) => it.inspect(seed))
  attention.end_trace()
  attention.scroll_to(lobby.id)

  // The earlier towers lack the new floor.
  @history.clear()
}

// Puts the inspector's report away, and turns to any floor that came with it.
pub fn close_report() {
  if state.new_floor is some(id) { attention.turn_to(id) }
  focus.note(:report_closed)
  inspection.close()
}
