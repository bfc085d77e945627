import json
import ./grid { Cell }
import ./sketches { horseshoe, sketch }

test "a turned floor takes its walls, stairs, openings and tenants with it" {
  var tower = horseshoe()
  tower.twist(1, grid.clockwise)
  expect tower.floors()[1].rooms
    == sketch("""
      a. a. a. a. a.
      a. a. a. a. a.
      a. a. a. a. a.
      b. b. b. b. b.
      b. b. b. b. b.
      """).rooms
  floor = tower.floors()[1]
  expect floor.stairs == [Cell { x: 4, y: 3 }, Cell { x: 1, y: 1 }]
  expect floor.openings == [Cell { x: 4, y: 0 }, Cell { x: 1, y: 4 }]
  expect floor.tenants.map(tenant => tenant.home) == [Cell { x: 2, y: 1 }, Cell { x: 2, y: 3 }]
}

test "a mirror swaps left and right, however the floor was turned" {
  var tower = horseshoe()
  tower.twist(1, grid.clockwise)
  tower.twist(1, grid.mirrored)
  expect tower.floors()[1].stairs == [Cell { x: 0, y: 3 }, Cell { x: 3, y: 1 }]
}

test "a floor slides past the others, which keep their order" {
  var tower = horseshoe()
  tower.add(Plan { ..tower.plans[1], tenants: [] })
  tower.restack(3, 1)
  expect tower.stack.map(placed => placed.id) == [0, 3, 1, 2]
  expect tower.level_of(2) == 3 and tower.level_of(4) is none
}

test "a saved tower that has one floor twice isn't read" {
  saved = json.encode(horseshoe())
  expect json.try_decode<Tower>(saved) == horseshoe()
  expect json.try_decode<Tower>(saved.replace(`"id":2,"pose"`, `"id":1,"pose"`)) is none
}

test "a saved tower in which two tenants have one id isn't read" {
  saved = json.encode(horseshoe())

  // Tenant 1 lives on the same floor as tenant 2, and the others don't.
  for id in [0, 1, 3] {
    expect json.try_decode<Tower>(saved.replace(`"id":2,"home"`, "\"id\":{id},\"home\"")) is none
  }

  renumbered = json.decode<Tower>(saved.replace(`"id":2,"home"`, `"id":9,"home"`))
  expect renumbered.next_tenant_id() == 10 and horseshoe().next_tenant_id() == 4
}
