// Old centers crumble, and the colonies that they held together break apart.
import ./boulder { Cell, Climate, adjoin, neighbors }
import ./colony { Colony, Lichen, are_fused, are_patches, open_edges }
import ./region { is_connected, touch }

// Sunny lichen earns more, but damp lichen lasts longer.
pub table old_age(climate: Climate) -> Size {
  :sunny => 3
  :damp  => 5
}

pub fn is_old(cell: Cell, age: Size) -> Bool { age >= old_age(cell.face.climate) }

// Whether a cell is old, and touches no bare rock.
pub spec fn is_old_center(cell: Cell, age: Int, covered: Set<Cell>) -> Bool {
  age >= (if cell.face.climate is :sunny { 3 } else { 5 }) and every next: Cell {
    if adjoin(cell, next) { covered.has(next) }
  }
}

// All of a colony's cells survive but its old centers. If it has nothing else, its youngest does.
pub spec fn survives(cell: Cell, whole: Colony, covered: Set<Cell>) -> Bool {
  age = whole.crust.get(cell) else return false
  not is_old_center(cell, age, covered) or every other, other_age in whole.crust {
    is_old_center(other, other_age, covered) and (age, cell.index()) <= (other_age, other.index())
  }
}

// Returns the pieces that are left of a colony once its old center has crumbled.
pub fn crumble(whole: Colony, covered: Set<Cell>) -> List<Colony> {
  require not whole.crust.is_empty()

  // The pieces have just the cells that survive, and are broken only where those don't touch.
  claim every lichen: Lichen {
    lichen.is_in(result) == (whole.has(lichen) and survives(lichen.cell, whole, covered))
  }

  claim are_patches(result) and are_fused(result)

  // No saved growth is gained or lost, and none goes to another player.
  claim result.sum(piece => piece.saved) == whole.saved
  claim every piece in result { piece.owner == whole.owner }

  // The pieces share it by area.
  claim are_fair_shares(
    result.map(piece => piece.saved),
    whole.saved,
    result.map(piece => piece.crust.size),
  )

  pieces = connected_pieces(survivors(whole, covered))
  shares = divide(whole.saved, pieces.map(piece => piece.size))
  var colonies = List<Colony>()
  for index, piece in pieces {
    // Each piece so far has become a colony, with its own share.
    invariant colonies.size == index and every i, each in colonies {
      each.saved == shares[i] and is_piece_of(whole, pieces[i], each)
    }

    colonies.push(break_off(whole, piece, shares[index]))
  }

  colonies
}

spec fn is_piece_of(whole: Colony, cells: [Cell], piece: Colony) -> Bool {
  piece.owner == whole.owner and piece.crust.keys() == cells and every cell: Cell {
    piece.crust.get(cell) == if cells.has(cell) { whole.crust.get(cell) } else { none }
  }
}

fn break_off(whole: Colony, cells: [Cell], saved: Size) -> Colony {
  proved require cells.all_distinct(cell => cell)
  claim result.saved == saved and is_piece_of(whole, cells, result)

  crust =
    Map.of(cells, cell => (cell, whole.crust.get(cell) else panic("a piece is part of the whole")))
  Colony { owner: whole.owner, crust, saved }
}

fn survivors(whole: Colony, covered: Set<Cell>) -> List<Cell> {
  require not whole.crust.is_empty()

  // A colony never dies out, and loses only its old centers.
  claim not result.is_empty()
  claim every cell: Cell { result.has(cell) == survives(cell, whole, covered) }

  var living = List<Cell>()
  for cell, age in whole.crust {
    invariant every each: Cell {
      living.has(each)
        == (not _rest.has(each)
          and whole.crust.get(each) is some(its_age)
          and not is_old_center(each, its_age, covered))
    }

    if not is_old(cell, age) or open_edges(cell, covered) > 0 { living.push(cell) }
  }

  if not living.is_empty() { return living }
  youngest = whole.crust.entry_list().min_by(entry => (entry.value, entry.key.index()))
    else panic("a colony has cells")
  [youngest.key]
}

// Groups cells that are joined by shared edges. The pieces are in the order of their first cells.
fn connected_pieces(cells: [Cell]) -> List<List<Cell>> {
  claim every cell: Cell { result.any(piece => piece.has(cell)) == cells.has(cell) }
  claim every piece in result {
    not piece.is_empty() and piece.all_distinct(cell => cell) and is_connected(piece)
  }

  claim are_apart(result)

  var unvisited = Set.of(cells), pieces = List<List<Cell>>()
  starts = cells.sorted_by(cell => cell.index())
  for done, start in starts {
    invariant every cell: Cell {
      (unvisited.has(cell) or pieces.any(piece => piece.has(cell))) == cells.has(cell)
    }

    invariant every cell in starts[..done] { not unvisited.has(cell) }

    invariant every piece in pieces { is_clear_of(piece, unvisited) }

    piece = take_piece(edit unvisited, start)
    if not piece.is_empty() { pieces.push(piece) }
  }

  pieces
}

spec fn are_apart(pieces: [List<Cell>]) -> Bool {
  every j in 0..pieces.size {
    every i in 0..j {
      not touch(pieces[i], pieces[j])
        and every cell: Cell { not (pieces[i].has(cell) and pieces[j].has(cell)) }
    }
  }
}

spec fn is_clear_of(piece: [Cell], others: Set<Cell>) -> Bool {
  every cell: Cell {
    every other: Cell {
      if piece.has(cell) and others.has(other) { cell != other and not adjoin(cell, other) }
    }
  }
}

// Removes all the cells that can be reached from `start`.
fn take_piece(edit unvisited: Set<Cell>, start: Cell) -> List<Cell> {
  claim every cell: Cell {
    (result.has(cell) or unvisited.has(cell)) == (old unvisited).has(cell)
  }

  claim not unvisited.has(start) and is_clear_of(result, unvisited)
  claim result.all_distinct(cell => cell) and is_connected(result)

  var piece = List<Cell>(), pending: List<Cell> = [start]
  proof region.one_cell_is_connected(piece)
  while pending.pop() is some(cell) {
    invariant every each: Cell {
      (piece.has(each) or unvisited.has(each)) == (old unvisited).has(each)
    }

    invariant every each: Cell { not (piece.has(each) and unvisited.has(each)) }
    invariant piece.all_distinct(each => each) and is_connected(piece)
    invariant if unvisited.has(start) { piece.is_empty() and pending == [start] }
    invariant every next in pending {
      next == start or any each: Cell { piece.has(each) and adjoin(each, next) }
    }

    invariant every each: Cell {
      every next: Cell {
        if piece.has(each) and adjoin(each, next) and unvisited.has(next) { pending.has(next) }
      }
    }

    if not unvisited.swap_remove(cell) { continue }
    proof region.one_cell_is_connected([cell])
    proof if not piece.is_empty() {
      region.touching_patches_connect(piece, [cell], piece + [cell])
    }

    piece.push(cell)
    pending.extend(neighbors(cell))
  }

  piece
}

// Each share is in proportion to its area, rounded down. Only the first of the largest gets more.
spec fn are_fair_shares(shares: [Int], growth: Int, areas: [Int]) -> Bool {
  shares.size == areas.size and areas.sum() > 0 and every index, area in areas {
    due = growth * area / areas.sum()
    is_first_largest = every at, other in areas { other < area or (other == area and index <= at) }
    if is_first_largest { shares[index] >= due } else { shares[index] == due }
  }
}

// Divides growth in proportion to areas. What rounding leaves goes to the first of the largest.
fn divide(growth: Size, areas: [Size]) -> List<Size> {
  require areas.sum() > 0
  claim result.size == areas.size and result.sum() == growth
  claim are_fair_shares(result, growth, areas)

  total = areas.sum()
  var shares = List<Size>()
  for done, area in areas {
    invariant shares.size == done and shares.sum() * total <= growth * areas[..done].sum()
    invariant every index in 0..done { shares[index] == growth * areas[index] / total }

    shares.push(growth * area / total)
  }

  largest = areas.find_min_by(area => -area) else panic("there is an area")
  shares[largest] += growth - shares.sum()
  shares
}
