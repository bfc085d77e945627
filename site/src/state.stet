// All that the page works out from the game that's being played. Nothing here changes it.
import ./inspection
import ./rules/grid { Cell }
import ./rules/residents { Resident }
import ./rules/routes { Spot, door, routes_to }
import ./saving

pub live game = saving.progress.game

// During a visit, the tower on the screen is still the one that was inspected.
pub live assembly = inspection.visit?.assembly else @game.assembly()
pub live tower = @assembly.tower
pub live new_floor = @game.puzzle.tower.stack.get(@tower.height())?.id

pub live floors = @tower.floors()
live exits = routes_to(@floors, door)
pub live everyone = residents.residents(@floors)
pub live stranded = residents.stranded(@floors)

// The list and the lights are worked out apart, and have to agree.
tested claim @stranded == @everyone.filter(person => not @exits.has(person.home))

pub live can_move = inspection.visit is none and not @game.is_passed

// Even someone who works by eye sees who's stranded once the inspector comes.
pub live reveals_stranded = saving.progress.shows_stranded or not @can_move

// The lights are on wherever there's a way out.
pub fn is_lit(level: Int, cell: Cell) -> Bool {
  @reveals_stranded and @exits.has(Spot { level, cell })
}

pub fn floor_id_of(person: Resident) -> Size { @tower.stack[person.home.level].id }
