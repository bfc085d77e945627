// The game that's being played, what follows from it, and all that the player can do to it.
import storage
import extra/undo
import ./attention
import ./focus
import ./game { Game }
import ./inspection
import ./names { floor_name }
import ./progress { Progress }
import ./rules/assembly { Assembly, Way }
import ./rules/grid { Cell, Pose }
import ./rules/residents { Resident }
import ./rules/routes { Spot, door, routes_to }
import ./rules/tower { lobby }

live saved = storage.slot(
  "progress",
  Progress(),
  from_text: Progress.read,
  on.outside_change: follow_other_tab(),
)

var history = undo.History<Assembly>.new()

// What the last hint said. It lasts until the game next changes.
pub var advice: Text? = none

pub live progress = @saved.value
pub live game = @progress.game

// During a visit, the tower on the screen is still the one that was inspected.
pub live assembly = inspection.visit?.assembly else @game.assembly()
pub live tower = @assembly.tower
pub live new_floor = @game.puzzle.tower.stack.get(@tower.height())?.id

pub live floors = @tower.floors()
live exits = routes_to(@floors, door)
pub live everyone = residents.residents(@floors)
pub live stranded = residents.stranded(@floors)

// The list and the lights are worked out apart, and have to agree.
tested claim @stranded == @everyone.filter(person => not @exits.has(person.home))

pub live can_move = inspection.visit is none and not @game.is_passed
pub live can_undo = @can_move and @history.can_undo()
pub live can_redo = @can_move and @history.can_redo()

// Even someone who works by eye sees who's stranded once the inspector comes.
pub live reveals_stranded = @progress.shows_stranded or not @can_move

// The lights are on wherever there's a way out.
pub fn is_lit(level: Int, cell: Cell) -> Bool {
  @reveals_stranded and @exits.has(Spot { level, cell })
}

pub fn floor_id_of(person: Resident) -> Size { @tower.stack[person.home.level].id }

// Takes in any save that this tab has missed, as a frozen one does. Returns true if there was none.
fn is_up_to_date() -> Bool {
  shown = copy @progress
  @saved.read_again()
  if @progress != shown { focus.note(:missed_save_found) }
  @progress == shown
}

// The player hasn't seen a save that was missed, so the tab shows it in place of changing it.
fn save(change: pure fn(edit Progress)) {
  if is_up_to_date() { @saved.change(change) }
}

// Returns whether the player may move.
fn prepare_move() -> Bool { is_up_to_date() and @can_move }

// Every change to the game goes through here.
fn change_game<R>(change: fn(edit Game) -> R) -> R {
  var next = copy @game
  result = change(edit next)
  save((edit it) => it.take_note(next))
  @advice = none
  result
}

pub fn show_stranded(shows_stranded: Bool) { save((edit it) => it.show_stranded(shows_stranded)) }

// Drops what belonged to the game before, when another takes its place.
fn forget_session() {
  @history.clear()
  @advice = none
  attention.clear()
  inspection.close()
}

fn follow_other_tab() {
  focus.note(:other_tab_saved)
  forget_session()
}

// Does nothing, and returns false, if the saved game isn't the one that the player meant to leave.
pub fn start(new_game: Game, in_place_of: Game) -> Bool {
  if not is_up_to_date() or @game != in_place_of { return false }
  forget_session()
  change_game((edit it) => it = new_game)
  attention.scroll_to(lobby.id)
  focus.note(:tower_started)
  true
}

pub fn twist(id: Size, change: Pose) {
  level = movable_level(id) else return
  var next = copy @assembly
  next.twist(level, change)
  play(next, id)
}

// Carries a floor's block past the block at this level.
pub fn carry_past(id: Size, past: Int) {
  level = movable_level(id) else return
  if not @assembly.can_carry_past(level, past) { return }
  var next = copy @assembly
  next.carry_past(level, past)
  play(next, id)
}

// Carries a floor's block past the next one.
pub fn shift(id: Size, way: Way) {
  if movable_level(id) is some(level) { carry_past(id, @assembly.level_beyond(level, way)) }
}

// A floor trades levels with the one at this level.
pub fn swap(id: Size, other: Int) {
  level = movable_level(id) else return
  if not @assembly.can_swap(level, other) { return }
  var next = copy @assembly
  next.swap(level, other)
  play(next, id)
}

// Bolts a floor to the one below, or unbolts it.
pub fn toggle_bolt(id: Size) {
  level = @tower.level_of(id) else return
  if not prepare_move() or not @tower.is_above_lobby(level) { return }
  var next = copy @assembly
  next.toggle_bolt(level)
  play(next, id)
}

fn movable_level(id: Size) -> Size? {
  level = try @tower.level_of(id)
  if prepare_move() and @assembly.is_movable(level) { level } else { none }
}

fn play(next: Assembly, moved_id: Size) {
  attention.choose(moved_id)
  @history.record(@assembly)
  change_game((edit it) => it.rearrange(next))
}

pub fn undo_move() {
  var earlier = copy @assembly
  if prepare_move() and @history.undo(edit earlier) {
    change_game((edit it) => it.rearrange(earlier))
  }
}

pub fn redo_move() {
  var later = copy @assembly
  if prepare_move() and @history.redo(edit later) { change_game((edit it) => it.rearrange(later)) }
}

pub fn take_hint() {
  if not prepare_move() { return }
  before = copy @assembly
  level = change_game((edit it) => it.take_hint(@progress.shows_stranded)) else {
    @advice = "Everyone can get out already. Call the inspector!"
    return
  }

  @history.record(before)
  (placed, below) = (@tower.stack[level], @tower.stack[level - 1])
  attention.turn_to(placed.id)
  taken = before.bolts.size - @game.bolts.size
  about_bolts = if taken > 0 { " It took out {taken.with_noun("bolt", "bolts")}." } else { "" }
  @advice =
    "{floor_name(placed.id)} goes above {floor_name(below.id)}, this way round.{about_bolts}"
}

pub fn call_inspector() {
  if not prepare_move() { return }
  inspection.begin(@assembly)
  seed = Random.below(1_000_000_000)
  change_game((edit it) => it.inspect(seed))
  attention.end_trace()
  attention.scroll_to(lobby.id)

  // The earlier towers lack the new floor.
  @history.clear()
}

// Puts the inspector's report away, and turns to any floor that came with it.
pub fn close_report() {
  if @new_floor is some(id) { attention.turn_to(id) }
  focus.note(:report_closed)
  inspection.close()
}
