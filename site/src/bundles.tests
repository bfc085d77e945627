// A model of the bolts that shares no code with the rules. It keeps the paper tower as bundles of
// sheets, from the ground up, and a loose floor is a bundle of one.
import ./paper { Layer, Sheet, on_paper }
import ./rules/tower { Tower }

pub data Bundles { all: List<List<Layer>> }

pub fn Bundles.new(tower: Tower) -> Bundles { Bundles { all: on_paper(tower).map(it => [it]) } }

pub fn Bundles.layers(self) -> List<Layer> { @all.flat_map(bundle => bundle) }

// The ids of each upper floor and the one that it's bolted to, from the ground up.
pub fn Bundles.bolts(self) -> List<(Size, Size)> {
  @all.flat_map(it => List.filled_by(it.size - 1, at => (it[at + 1].id, it[at].id)))
}

pub fn Bundles.index_of(self, id: Size) -> Int {
  @all.find_where(bundle => bundle.any(layer => layer.id == id)) else panic("no such floor")
}

// Takes out any bolt that's under this floor.
fn Bundles.cut_under(edit self, id: Size) {
  index = @index_of(id)
  bundle = copy @all[index]
  at = bundle.find_where(layer => layer.id == id) else panic("no such floor")
  if at == 0 { return }
  @all[index] = bundle[..at]
  @all.insert(index + 1, bundle[at..])
}

// These four return whether they made a move.
pub fn Bundles.toggle(edit self, id: Size) -> Bool {
  if id == 0 { return false }
  index = @index_of(id)
  if @all[index][0].id == id {
    upper = @all.remove(index)
    @all[index - 1].append(upper)
  } else {
    @cut_under(id)
  }

  true
}

pub fn Bundles.twist(edit self, id: Size, change: fn(Sheet) -> Sheet) -> Bool {
  index = @index_of(id)
  if index == 0 { return false }
  for edit layer in @all[index] { layer.sheet = change(layer.sheet) }
  true
}

pub fn Bundles.carry(edit self, id: Size, to: Int) -> Bool {
  index = @index_of(id)
  if index == 0 or to == index or not (0 < to < @all.size) { return false }
  @all.insert(to, @all.remove(index))
  true
}

pub fn Bundles.swap(edit self, id: Size, other_id: Size) -> Bool {
  (index, other) = (@index_of(id), @index_of(other_id))
  if index == other or [index, other].any(at => at == 0 or @all[at].size > 1) { return false }
  @all.swap(index, other)
  true
}

// Puts the lowest wrong floor right, and returns its level.
pub fn Bundles.hint(edit self, solution: Tower) -> Int {
  (layers, right) = (@layers(), on_paper(solution))
  var level = 1
  while layers[level] == right[level] { level += 1 }
  id = right[level].id
  from = layers.find_where(layer => layer.id == id) else panic("no such floor")
  for at in [level, from, from + 1] {
    if at < layers.size { @cut_under(layers[at].id) }
  }

  _ = @all.remove(@index_of(id))
  @all.insert(@index_of(layers[level - 1].id) + 1, [right[level]])
  level
}
