// Lets tests write cells by their names on the map.
import ./boulder { Cell }
import ./colony { Colony, Player }
import ./unfolded

pub fn cell_named(name: Str) -> Cell {
  boulder.cells.first_where(cell => unfolded.name(cell) == name) else panic("no such cell")
}

pub fn cells_named(names: Str) -> List<Cell> { names.words().map(cell_named) }

pub fn names_of(cells: [Cell]) -> Text { cells.map(unfolded.name).join(" ") }

pub fn patch(names: Str, owner: Player = 0, age: Size = 1, saved: Size = 0) -> Colony {
  Colony { owner, crust: Map.of(cells_named(names), cell => (cell, age)), saved }
}
