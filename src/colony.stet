// A colony is one connected patch of a player's lichen.
import ./boulder { Cell, Climate, neighbors }

pub const max_players = 4

pub type Player = Int where 0 <= it < max_players

// `crust` has the colony's cells, each with its age in decades.
pub data Colony { owner: Player, crust: Map<Cell, Size>, saved: Size = 0 }

pub fn Colony.cells(self) -> List<Cell> { @crust.keys() }

// The cells that have anyone's lichen on them. All the others are bare rock.
pub fn covered_by(colonies: [Colony]) -> Set<Cell> {
  claim every cell: Cell {
    result.has(cell) == colonies.any(colony => colony.crust.has(cell))
  }

  var covered = Set<Cell>()
  for colony in colonies { covered.extend(colony.cells()) }
  covered
}

// The growth that one open edge earns in a decade.
pub table pay(climate: Climate) -> Size {
  :sunny => 3
  :damp  => 2
}

// The growth that the colony earns in a decade.
pub fn Colony.allowance(self, covered: Set<Cell>) -> Size {
  // Each edge between a cell of its own and bare rock is paid once, at that cell's rate.
  claim result == @cells().sum(cell => {
    pay(cell.face.climate) * neighbors(cell).count(next => not covered.has(next))
  })

  // A colony that's closed in earns nothing, however large or rich it is.
  claim if @cells().all(cell => neighbors(cell).all(next => covered.has(next))) { result == 0 }

  @cells().sum(cell => pay(cell.face.climate) * open_edges(cell, covered))
}

pub fn open_edges(cell: Cell, covered: Set<Cell>) -> Size {
  neighbors(cell).count(next => not covered.has(next))
}
