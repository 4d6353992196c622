// Cuts the bare rock around a colony into the stretches that a player spends growth on.
import ./boulder { Cell, adjoin, distance, meet, neighbors }
import ./colony { Colony }

const max_stretch_size = 4

// Each stretch is an unbroken run of the bare cells next to the colony. It takes about a quarter of
// them at most, so that even a spore has a choice of directions.
pub fn stretches(colony: Colony, covered: Set<Cell>) -> List<List<Cell>> {
  // They offer all of the bare rock that the colony touches, and nothing else.
  claim every cell: Cell {
    result.any(run => run.has(cell)) == (colony.adjoins(cell) and not covered.has(cell))
  }

  var remaining = bare_neighbors(colony, covered), runs = List<List<Cell>>()
  size = min(remaining.size.ceil_div(4), max_stretch_size)
  while loose_end(remaining) is some(start) {
    invariant every cell: Cell {
      (remaining.has(cell) or runs.any(run => run.has(cell)))
        == (colony.adjoins(cell) and not covered.has(cell))
    }

    runs.push(take_run(edit remaining, start, size))
  }

  runs
}

fn bare_neighbors(colony: Colony, covered: Set<Cell>) -> List<Cell> {
  claim every cell: Cell {
    result.has(cell) == (colony.adjoins(cell) and not covered.has(cell))
  }

  var around = Set<Cell>()
  for cell, _ in colony.crust {
    invariant every next: Cell {
      around.has(next) == any own: Cell {
        colony.crust.has(own) and not _rest.has(own) and adjoin(own, next)
      }
    }

    around.extend(neighbors(cell))
  }

  around.keys().filter(cell => not covered.has(cell)).sorted_by(cell => cell.index())
}

// A run that starts at an end of the rim leaves fewer scraps than one that starts in the middle.
fn loose_end(cells: [Cell]) -> Size? {
  cells.find_min_by(cell => cells.count(other => meet(cell, other)))
}

fn take_run(edit remaining: List<Cell>, start: Size, size: Int) -> List<Cell> {
  claim every cell: Cell {
    (result.has(cell) or remaining.has(cell)) == (old remaining).has(cell)
  }

  var run: List<Cell> = [remaining.remove(start)]
  while run.size < size {
    tip = run[run.size - 1]
    next = remaining.filter(cell => meet(tip, cell)).min_by(cell => distance(tip, cell)) else break
    remaining.retain(cell => cell != next)
    run.push(next)
  }

  run
}
