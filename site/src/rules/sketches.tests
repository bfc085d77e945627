// Floors that are drawn by hand, for the tests to share.
import ./grid { Cell }
import ./plan { Plan, Tenant }
import ./tower { Tower }

// Each word is a cell. It has its room's letter, and then ^ for a stair, o for an opening, a digit
// for a tenant, or a dot.
pub fn sketch(picture: Str) -> Plan {
  words = picture.words().list()
  var plan = Plan { rooms: words.map(word => word[0] - 'a') }
  for index, word in words {
    cell = grid.cell_at(index)
    if word[1] == '^' { plan.stairs.push(cell) }
    if word[1] == 'o' { plan.openings.push(cell) }
    if word[1..].to_int() is some(id) { plan.tenants.push(Tenant { id, home: cell }) }
  }

  plan
}

// This tower is solved. Tenant 0 lives behind the lobby's wall, and has to climb two flights on the
// left and come down on the right. No other arrangement lets everyone out.
pub fn horseshoe() -> Tower {
  var tower = Tower(sketch("""
    a^ a. b. b. b.
    a. a. b. b. b.
    a0 a. b. b. b.
    a. a. b. b. b^
    a. a. b. b. b.
    """))
  tower.add(sketch("""
    ao a. a. b^ b.
    a. a. a. b. b.
    a. a1 a. b2 b.
    a. a^ a. b. bo
    a. a. a. b. b.
    """))
  tower.add(sketch("""
    a. a. a. ao a.
    a. a. a. a. a.
    a. a. a3 a. a.
    a. ao a. a. a.
    a. a. a. a. a^
    """))
  tower
}
