// Lets tests write cells by their names on the map.
import ./boulder { Cell }
import ./colony { Colony, Player }
import ./unfolded

pub fn cell_named(name: Str) -> Cell {
  boulder.cells.first_where(cell => unfolded.name(cell) == name) else panic("no such cell")
}

pub fn cells_named(names: Str) -> List<Cell> { names.words().map(cell_named) }

pub fn names_of(cells: [Cell]) -> Text { cells.map(unfolded.name).join(" ") }

pub fn patch(names: Str, owner: Player = 0, age: Size = 1, saved: Size = 0) -> Colony {
  Colony { owner, crust: Map.of(cells_named(names), cell => (cell, age)), saved }
}

// Reads a printed map whose marks are one character each.
pub fn marks_on(printed: Str) -> Map<Cell, u8> {
  lines = printed.lines()
  Map.of(boulder.cells, cell => {
    name = unfolded.name(cell)
    (column, row) = (Int(name[0] - 'a'), (name[1..].to_int() else panic("a row is a number")) - 1)
    (cell, lines[2 + row + row / 6][4 + 3 * column + column / 6])
  })
}
