// The game that's being played, and what follows from it.
import storage
import extra/undo
import ./game { Game }
import ./inspection
import ./names { floor_name }
import ./progress { Progress }
import ./rules/grid { Cell, Pose }
import ./rules/residents { Resident }
import ./rules/routes { Spot, door, routes_to }
import ./rules/tower { Tower }

live saved =
  storage.slot("progress", Progress { game: Game(0) }, on.outside_change: forget_session())

pub var history = undo.History<Tower>.new()

// The id of the floor that the player last touched.
var chosen: Size? = none

// The id of the tenant whose route is shown.
pub var traced: Size? = none

// What the last hint said. It lasts until the game next changes.
pub var advice: Text? = none

pub live progress = @saved.value
pub live game = @progress.game
pub live tower = inspection.visit?.tower else @game.puzzle.tower
pub live can_move = inspection.visit is none and not @game.is_passed
pub live can_undo = @can_move and @history.can_undo()
pub live can_redo = @can_move and @history.can_redo()
pub live reveals_stranded = @progress.shows_stranded or not @can_move

// During a visit, the tower on the screen is still the one that was inspected.
pub live new_floor = @game.puzzle.tower.stack.get(@tower.height())?.id
pub live floors = @tower.floors()
pub live chosen_level = @tower.stack.find_where(placed => placed.id == @chosen) else 1
pub live chosen_id = @tower.stack[@chosen_level].id
live exits = routes_to(@floors, door)
pub live everyone = residents.residents(@floors)
pub live stranded = residents.stranded(@floors)

pub live traced_route = @everyone
  .first_where(person => person.id == @traced and @reveals_stranded)
  .map(person => residents.walk(@floors, person.home))

fn save(take next: Progress) {
  next.take_note()
  @saved.set(next)
}

// Every change to the game goes through here.
fn change_game<R>(change: fn(edit Game) -> R) -> R {
  var next = copy @progress
  result = change(edit next.game)
  save(next)
  @advice = none
  result
}

pub fn show_stranded(shows_stranded: Bool) { save(Progress { ..@progress, shows_stranded }) }

// Drops what belonged to the game before, when another takes its place.
fn forget_session() {
  @history.clear()
  @chosen = none
  @traced = none
  @advice = none
  inspection.close()
}

pub fn start(new_game: Game) {
  forget_session()
  change_game((edit it) => it = new_game)
  scroll_to_floor(0)
}

pub fn choose(id: Size) { @chosen = id }

// A tall tower doesn't fit in the window.
pub action scroll_to_floor(id: Size) {
  restart if running

  await next_draw()
  Window.scroll_into_view("floor-{id}")
}

pub fn toggle_trace(id: Size) {
  @traced = if @traced == id { none } else { id }
}

// The lights are on wherever there's a way out.
pub fn is_lit(level: Int, cell: Cell) -> Bool {
  @reveals_stranded and @exits.has(Spot { level, cell })
}

pub fn floor_id_of(person: Resident) -> Size { @tower.stack[person.home.level].id }

pub fn twist(id: Size, change: Pose) {
  level = movable_level(id) else return
  var next = copy @tower
  next.twist(level, change)
  play(next, id)
}

pub fn restack(id: Size, to: Int) {
  level = movable_level(id) else return
  if to == level or not @tower.is_movable(to) { return }
  var next = copy @tower
  next.restack(level, to)
  play(next, id)
}

// Moves a floor up by some levels, or down if the number is negative.
pub fn raise(id: Size, levels: Int) {
  if movable_level(id) is some(level) { restack(id, level + levels) }
}

fn movable_level(id: Size) -> Size? {
  level = try @tower.level_of(id)
  if @can_move and @tower.is_movable(level) { level } else { none }
}

fn play(next: Tower, moved_id: Size) {
  choose(moved_id)
  @history.record(@tower)
  change_game((edit it) => it.rearrange(next))
}

pub fn undo_move() {
  var earlier = copy @tower
  if @can_move and @history.undo(edit earlier) { change_game((edit it) => it.rearrange(earlier)) }
}

pub fn redo_move() {
  var later = copy @tower
  if @can_move and @history.redo(edit later) { change_game((edit it) => it.rearrange(later)) }
}

pub fn take_hint() {
  if not @can_move { return }
  before = copy @tower
  level = change_game((edit it) => it.take_hint()) else {
    @advice = "Everyone can get out already. Call the inspector!"
    return
  }

  @history.record(before)
  (placed, below) = (@tower.stack[level], @tower.stack[level - 1])
  choose(placed.id)
  scroll_to_floor(placed.id)
  @advice = "{floor_name(placed.id)} goes above {floor_name(below.id)}, this way round."
}

pub fn call_inspector() {
  if not @can_move { return }
  inspection.begin(@tower)
  seed = Random.below(1_000_000_000)
  change_game((edit it) => it.inspect(seed))
  @traced = none
  scroll_to_floor(0)

  // The earlier towers lack the new floor.
  @history.clear()
}

// Puts the inspector's report away, and turns to any floor that came with it.
pub fn close_report() {
  if @new_floor is some(id) {
    choose(id)
    scroll_to_floor(id)
  }

  inspection.close()
}
