// The boulder: a cube with a square grid of cells on each of its six faces.

pub const side = 6

pub type Climate = sunny | damp

pub table Face | climate: Climate {
  top          | :sunny
  west         | :sunny
  south        | :sunny
  east         | :damp
  north        | :damp
  under        | :damp
}

pub type Offset = Int where 0 <= it < side

// Rows and columns count from the top left of the face, as it lies on the unfolded map.
pub data Cell { face: Face, row: Offset, column: Offset }

pub const cells: List<Cell> = list_cells()

fn list_cells() -> List<Cell> {
  var all = List<Cell>()
  for face in Face.all {
    for row in 0..side {
      for column in 0..side { all.push(Cell { face, row, column }) }
    }
  }

  all
}
