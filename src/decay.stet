// Old centers crumble, and the colonies that they held together break apart.
import ./boulder { Cell, Climate, neighbors }
import ./colony { Colony, open_edges }

// Sunny lichen earns more, but damp lichen lasts longer.
pub table old_age(climate: Climate) -> Size {
  :sunny => 3
  :damp  => 5
}

pub fn is_old(cell: Cell, age: Size) -> Bool { age >= old_age(cell.face.climate) }

// Returns the pieces that are left of a colony once its old center has crumbled.
pub fn crumble(whole: Colony, covered: Set<Cell>) -> List<Colony> {
  require not whole.crust.is_empty()

  // No saved growth is gained or lost, and none goes to another player.
  claim result.sum(piece => piece.saved) == whole.saved
  claim every piece in result { piece.owner == whole.owner }

  pieces = connected_pieces(survivors(whole, covered))
  shares = divide(whole.saved, pieces.map(piece => piece.size))
  var colonies = List<Colony>()
  for index, piece in pieces {
    crust = Map.of(
      piece,
      cell => (cell, whole.crust.get(cell) else panic("a piece is part of the whole")),
    )
    colonies.push(Colony { owner: whole.owner, crust, saved: shares[index] })
  }

  colonies
}

fn survivors(whole: Colony, covered: Set<Cell>) -> List<Cell> {
  require not whole.crust.is_empty()

  // A young cell never crumbles, nor does one on the rim, and a colony never dies out.
  claim every cell, age in whole.crust {
    if not is_old(cell, age) or neighbors(cell).any(next => not covered.has(next)) {
      result.has(cell)
    }
  }

  claim not result.is_empty()

  var living = List<Cell>()
  for cell, age in whole.crust {
    if not is_old(cell, age) or open_edges(cell, covered) > 0 { living.push(cell) }
  }

  if not living.is_empty() { return living }
  youngest = whole.crust.entry_list().min_by(entry => (entry.value, entry.key.index()))
    else panic("a colony has cells")
  [youngest.key]
}

// Groups cells that are joined by shared edges. The pieces are in the order of their first cells.
fn connected_pieces(cells: [Cell]) -> List<List<Cell>> {
  var unvisited = Set.of(cells), pieces = List<List<Cell>>()
  for start in cells.sorted_by(cell => cell.index()) {
    var piece = List<Cell>(), pending: List<Cell> = [start]
    while pending.pop() is some(cell) {
      if not unvisited.swap_remove(cell) { continue }
      piece.push(cell)
      pending.extend(neighbors(cell))
    }

    if not piece.is_empty() { pieces.push(piece) }
  }

  pieces
}

// Divides growth in proportion to areas. What rounding leaves goes to the first of the largest.
fn divide(growth: Size, areas: [Size]) -> List<Size> {
  require areas.sum() > 0
  claim result.size == areas.size and result.sum() == growth
  claim every index, area in areas { result[index] >= growth * area / areas.sum() }

  total = areas.sum()
  var shares = List<Size>()
  for done, area in areas {
    invariant shares.size == done and shares.sum() * total <= growth * areas[..done].sum()
    invariant every index in 0..done { shares[index] == growth * areas[index] / total }

    shares.push(growth * area / total)
  }

  largest = areas.find_min_by(area => -area) else panic("there is an area")
  shares[largest] += growth - shares.sum()
  shares
}
