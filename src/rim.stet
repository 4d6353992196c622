// Cuts the bare rock around a colony into the stretches that a player spends growth on.
import ./boulder { Cell, distance, meet, neighbors }
import ./colony { Colony }

const max_stretch_size = 4

// Each stretch is an unbroken run of the bare cells next to the colony. It takes about a quarter of
// them at most, so that even a spore has a choice of directions.
pub fn stretches(colony: Colony, covered: Set<Cell>) -> List<List<Cell>> {
  var remaining = bare_neighbors(colony, covered), runs = List<List<Cell>>()
  size = min(remaining.size.ceil_div(4), max_stretch_size)
  while loose_end(remaining) is some(start) { runs.push(take_run(edit remaining, start, size)) }
  runs
}

fn bare_neighbors(colony: Colony, covered: Set<Cell>) -> List<Cell> {
  var around = Set<Cell>()
  for cell, _ in colony.crust { around.extend(neighbors(cell)) }
  around.keys().filter(cell => not covered.has(cell)).sorted_by(cell => cell.index())
}

// A run that starts at an end of the rim leaves fewer scraps than one that starts in the middle.
fn loose_end(cells: [Cell]) -> Size? {
  cells.find_min_by(cell => cells.count(other => meet(cell, other)))
}

fn take_run(edit remaining: List<Cell>, start: Size, size: Int) -> List<Cell> {
  var run: List<Cell> = [remaining.remove(start)]
  while run.size < size {
    tip = run[run.size - 1]
    next = remaining.filter(cell => meet(tip, cell)).min_by(cell => distance(tip, cell)) else break
    remaining.retain(cell => cell != next)
    run.push(next)
  }

  run
}
