// The towers of the street, from the easiest to the hardest. Their seeds were picked so that each
// has exactly one solution.
import ./architect { Brief }

pub data Commission { name: Text, brief: Brief, seed: Int }

pub const commissions: List<Commission> = [
  commission("The Gatehouse", 3, three_room_floors: 0, decoys: 0, seed: 2),
  commission("Pepper Mill", 3, three_room_floors: 2, decoys: 2, seed: 103),
  commission("Corkscrew Court", 4, three_room_floors: 0, decoys: 0, seed: 201),
  commission("The Bobbin", 4, three_room_floors: 1, decoys: 2, seed: 314),
  commission("Weathervane House", 4, three_room_floors: 3, decoys: 4, seed: 401),
  commission("Barley Twist", 5, three_room_floors: 1, decoys: 2, seed: 507),
  commission("The Spindle", 5, three_room_floors: 2, decoys: 4, seed: 606),
  commission("Whirligig Mansions", 5, three_room_floors: 4, decoys: 6, seed: 708),
  commission("Helter Skelter", 6, three_room_floors: 2, decoys: 4, seed: 823),
  commission("Nautilus Heights", 6, three_room_floors: 4, decoys: 6, seed: 919),
  commission("The Tornado", 7, three_room_floors: 3, decoys: 6, seed: 1010),
  commission("Escher's Folly", 7, three_room_floors: 6, decoys: 8, seed: 1115),
]

// A position in `commissions`.
pub type Number = Int where 0 <= it < commissions.size

fn commission(
  name: Text,
  height: Int,
  three_room_floors: Size,
  decoys: Size,
  seed: Int,
) -> Commission {
  Commission { name, brief: Brief { height, three_room_floors, decoys }, seed }
}
