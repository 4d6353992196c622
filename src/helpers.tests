// Lets tests write cells by their names on the map.
import ./boulder { Cell }
import ./unfolded

pub fn cell_named(name: Str) -> Cell {
  boulder.cells.first_where(cell => unfolded.name(cell) == name) else panic("no such cell")
}

pub fn cells_named(names: Str) -> List<Cell> { names.words().map(cell_named) }

pub fn names_of(cells: [Cell]) -> Text { cells.map(unfolded.name).join(" ") }
