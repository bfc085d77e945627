// What the page calls floors and tenants.

// Each of these has its color in style.css.
const paints: List<Text> = [
  "Coral", "Teal", "Plum", "Moss", "Sky", "Rose", "Ochre", "Iris", "Mint", "Brick",
]

const first_names: List<Text> = [
  "Ada", "Bo", "Cleo", "Dev", "Esme", "Finn", "Gus", "Hana", "Ivo", "June", "Kofi", "Lola", "Milo",
  "Nia", "Otto", "Pia", "Quin", "Rosa", "Sami", "Tess", "Uma", "Vik", "Wren", "Xiu", "Yara", "Zed",
]

pub fn floor_name(id: Size) -> Text {
  if id == 0 { "Lobby" } else { nth_name(paints, id - 1) }
}

// The number of a floor's color, which is 0 for the lobby.
pub fn floor_paint(id: Size) -> Int {
  if id == 0 { 0 } else { (id - 1) % paints.size + 1 }
}

pub fn tenant_name(id: Size) -> Text { nth_name(first_names, id) }

// When the names run out, they're used again with a number.
fn nth_name(names: [Text], index: Size) -> Text {
  name = names[index % names.size]
  if index < names.size { name } else { "{name} {index / names.size + 1}" }
}

expect floor_name(0) == "Lobby" and floor_name(10) == "Brick" and floor_name(11) == "Coral 2"
expect tenant_name(25) == "Zed" and tenant_name(27) == "Bo 2"
