import ./grid { Cell }
import ./sketches { horseshoe }

test "the horseshoe makes its tenant climb" { expect has_climber(horseshoe().plans) }

test "a floor that joins both of the lobby's stairs is a short cut, whichever way round it lies" {
  for pose in all_poses {
    var tower = horseshoe()
    openings: List<Cell> = [Cell { x: 0, y: 0 }, Cell { x: 4, y: 3 }]
    tower.add(Plan { rooms: List.filled(25, u8(0)), openings }.posed(pose))
    expect not has_climber(tower.plans)
  }
}
