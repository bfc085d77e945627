// Which floor and which tenant the player is looking at. None of this is saved.
import ./rules/residents { walk }
import ./state

// The id of the floor that the player last touched.
var chosen: Size? = none

pub live level = state.tower.stack.find_where(placed => placed.id == @chosen) else 1
pub live floor_id = state.tower.stack[@level].id

// The id of the tenant whose route is shown.
pub var traced: Size? = none

pub live traced_route = state.everyone
  .first_where(person => person.id == @traced and state.reveals_stranded)
  .map(person => walk(state.floors, person.home))

pub fn choose(id: Size) { @chosen = id }

// A tall tower doesn't fit in the window.
pub action scroll_to(id: Size) {
  restart if running

  await next_draw()
  Window.scroll_into_view("floor-{id}")
}

pub fn turn_to(id: Size) {
  choose(id)
  scroll_to(id)
}

pub fn toggle_trace(id: Size) {
  @traced = if @traced == id { none } else { id }
}

pub fn end_trace() { @traced = none }

pub fn clear() {
  @chosen = none
  @traced = none
}
