// The boulder: a cube with a square grid of cells on each of its six faces.

pub const side = 6

pub type Climate = sunny | damp

pub table Face | climate: Climate {
  top          | :sunny
  west         | :sunny
  south        | :sunny
  east         | :damp
  north        | :damp
  under        | :damp
}

pub type Offset = Int where 0 <= it < side

// Rows and columns count from the top left of the face, as it lies on the unfolded map.
pub data Cell { face: Face, row: Offset, column: Offset }

// The cell's place in `cells`, which is the order that settles ties between cells.
pub fn Cell.index(self) -> Int { (Int(@face) * side + @row) * side + @column }

pub const cells: List<Cell> = list_cells()

fn list_cells() -> List<Cell> {
  var all = List<Cell>()
  for face in Face.all {
    for row in 0..side {
      for column in 0..side { all.push(Cell { face, row, column }) }
    }
  }

  all
}

pub proof fn every_cell_is_listed() {
  claim every cell: Cell { cells.has(cell) }

  prove every cell: Cell { cells[cell.index()] == cell }
}

// ## The boulder in space

// Measured in half cells from the boulder's heart.
data Point { east: Int, north: Int, up: Int }

fn middle(cell: Cell) -> Point {
  across = 2 * cell.column + 1 - side
  down = 2 * cell.row + 1 - side
  match cell.face {
    :top => Point { east: across, north: -down, up: side }
    :west => Point { east: -side, north: -across, up: -down }
    :south => Point { east: across, north: -side, up: -down }
    :east => Point { east: side, north: across, up: -down }
    :north => Point { east: -across, north: side, up: -down }
    :under => Point { east: across, north: down, up: -side }
  }
}

// How many cells apart two cells are, adding up the three axes. It's 1 if they share an edge.
pub fn distance(a: Cell, b: Cell) -> Int {
  claim (result > 0) == (a != b)

  (p, q) = (middle(a), middle(b))
  ((p.east - q.east).abs() + (p.north - q.north).abs() + (p.up - q.up).abs()) / 2
}

// Whether two cells have at least a corner in common.
pub fn meet(a: Cell, b: Cell) -> Bool {
  (p, q) = (middle(a), middle(b))
  [p.east - q.east, p.north - q.north, p.up - q.up].all(gap => gap.abs() <= 2)
}

// ## Neighbors

const last = side - 1

type Direction = up | down | left | right

// Whether two cells share an edge on the solid boulder.
pub spec fn adjoin(a: Cell, b: Cell) -> Bool {
  opaque
  distance(a, b) == 1
}

pub proof fn adjoining_is_mutual(a: Cell, b: Cell) {
  about adjoin(a, b)
  claim adjoin(a, b) == adjoin(b, a)
}

// The four cells that share an edge with this one.
pub fn neighbors(cell: Cell) -> [Cell; 4] {
  // Neighbors are just the cells that touch on the solid boulder, whichever faces they're on.
  claim every other: Cell { result.has(other) == adjoin(cell, other) }

  // None is counted twice, even at a corner.
  claim every i in 0..4 {
    every j in 0..i { result[i] != result[j] }
  }

  [step(cell, :up), step(cell, :down), step(cell, :left), step(cell, :right)]
}

// Lichen that can reach a cell can be reached from it.
claim every a: Cell {
  every b: Cell { neighbors(a).has(b) == neighbors(b).has(a) }
}

fn at(face: Face, row: Offset, column: Offset) -> Cell { Cell { face, row, column } }

fn step(cell: Cell, direction: Direction) -> Cell {
  Cell { face, row, column } = cell
  match direction {
    :up if row > 0 => at(face, row - 1, column)
    :down if row < last => at(face, row + 1, column)
    :left if column > 0 => at(face, row, column - 1)
    :right if column < last => at(face, row, column + 1)
    :up | :down => cross(face, direction, column)
    :left | :right => cross(face, direction, row)
  }
}

// Where a step off a face lands, if it leaves from this far along the face's edge.
table cross(face: Face, direction: Direction, along: Offset) -> Cell {
  :top   | :up    | _ => at(:north, 0, last - along)
  :top   | :down  | _ => at(:south, 0, along)
  :top   | :left  | _ => at(:west, 0, along)
  :top   | :right | _ => at(:east, 0, last - along)
  :west  | :up    | _ => at(:top, along, 0)
  :west  | :down  | _ => at(:under, last - along, 0)
  :west  | :left  | _ => at(:north, along, last)
  :west  | :right | _ => at(:south, along, 0)
  :south | :up    | _ => at(:top, last, along)
  :south | :down  | _ => at(:under, 0, along)
  :south | :left  | _ => at(:west, along, last)
  :south | :right | _ => at(:east, along, 0)
  :east  | :up    | _ => at(:top, last - along, last)
  :east  | :down  | _ => at(:under, along, last)
  :east  | :left  | _ => at(:south, along, last)
  :east  | :right | _ => at(:north, along, 0)
  :north | :up    | _ => at(:top, 0, last - along)
  :north | :down  | _ => at(:under, last, last - along)
  :north | :left  | _ => at(:east, along, last)
  :north | :right | _ => at(:west, along, 0)
  :under | :up    | _ => at(:south, last, along)
  :under | :down  | _ => at(:north, last, last - along)
  :under | :left  | _ => at(:west, last, last - along)
  :under | :right | _ => at(:east, last, along)
}
