// The game that's being played, and what follows from it.
import ./design/architect { design }
import ./design/commissions { commissions }
import ./rules/residents
import ./rules/routes { door, routes_to }

pub var puzzle = design(commissions[0].brief, commissions[0].seed)

pub live tower = @puzzle.tower
pub live floors = @tower.floors()
pub live exits = routes_to(@floors, door)
