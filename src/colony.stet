// A colony is one connected patch of a player's lichen.
import ./boulder { Cell, Climate, adjoin, neighbors }
import ./region { is_connected, touch }

pub const max_players = 4

pub type Player = Int where 0 <= it < max_players

// `crust` has the colony's cells, each with its age in decades.
pub data Colony { owner: Player, crust: Map<Cell, Size>, saved: Size = 0 }

pub fn Colony.of_one_cell(owner: Player, cell: Cell, age: Size) -> Colony {
  claim result.owner == owner and result.saved == 0 and result.is_one_patch()
  claim every other: Cell {
    result.crust.get(other) == if other == cell { age } else { none }
  }

  crust = Map.of_pairs([(cell, age)])
  Colony { owner, crust }
}

pub fn Colony.cells(self) -> List<Cell> { @crust.keys() }

pub spec fn Colony.adjoins(self, cell: Cell) -> Bool {
  any own: Cell { @crust.has(own) and adjoin(own, cell) }
}

// The cells that have anyone's lichen on them. All the others are bare rock.
pub fn covered_by(colonies: [Colony]) -> Set<Cell> {
  claim every cell: Cell {
    result.has(cell) == colonies.any(colony => colony.crust.has(cell))
  }

  var covered = Set<Cell>()
  for colony in colonies { covered.extend(colony.cells()) }
  covered
}

pub fn area(colonies: [Colony], player: Player) -> Size {
  colonies.sum(colony => if colony.owner == player { colony.crust.size } else { 0 })
}

pub fn rival_cover(colonies: [Colony], player: Player) -> Set<Cell> {
  covered_by(colonies.filter(colony => colony.owner != player))
}

// Whether the lichen could grow into any of these bare cells in one decade.
pub fn is_within_reach(bare: [Cell], lichen: Set<Cell>) -> Bool {
  bare.any(cell => neighbors(cell).any(next => lichen.has(next)))
}

// ## Words for claims

// One cell's lichen.
pub spec data Lichen { cell: Cell, owner: Player, age: Int }

pub spec fn Colony.has(self, lichen: Lichen) -> Bool {
  @owner == lichen.owner and @crust.get(lichen.cell) is some(age) and age == lichen.age
}

pub spec fn Lichen.is_in(self, colonies: [Colony]) -> Bool {
  colonies.any(colony => colony.has(self))
}

pub spec fn is_bare(cell: Cell, everyone: [Colony]) -> Bool {
  not everyone.any(colony => colony.crust.has(cell))
}

pub spec fn Colony.is_one_patch(self) -> Bool {
  not @crust.is_empty() and is_connected(@crust.keys())
}

pub spec fn Colony.overlaps(self, other: Colony) -> Bool {
  any cell: Cell { @crust.has(cell) and other.crust.has(cell) }
}

// Each colony is one connected patch, and no cell is in two of them.
pub spec fn are_patches(colonies: [Colony]) -> Bool {
  every j, colony in colonies {
    colony.is_one_patch() and every i in 0..j { not colonies[i].overlaps(colony) }
  }
}

pub spec fn Colony.should_fuse_with(self, other: Colony) -> Bool {
  @owner == other.owner and touch(@crust.keys(), other.crust.keys())
}

// No two colonies of one player touch.
pub spec fn are_fused(colonies: [Colony]) -> Bool {
  every j, colony in colonies {
    every i in 0..j { not colonies[i].should_fuse_with(colony) }
  }
}

pub proof fn covers_no_more(colonies: [Colony], others: [Colony]) {
  require every lichen: Lichen {
    if lichen.is_in(colonies) { lichen.is_in(others) }
  }

  claim every colony in colonies {
    every cell: Cell {
      if colony.crust.has(cell) {
        others.any(other => other.owner == colony.owner and other.crust.has(cell))
      }
    }
  }

  prove every colony in colonies {
    every cell, age in colony.crust { Lichen { cell, owner: colony.owner, age }.is_in(others) }
  }
}

// ## Earning

// The growth that one open edge earns in a decade.
pub table pay(climate: Climate) -> Size {
  :sunny => 3
  :damp  => 2
}

// The growth that the colony earns in a decade.
pub fn Colony.allowance(self, covered: Set<Cell>) -> Size {
  // Each edge between a cell of its own and bare rock is paid once, at that cell's rate.
  claim result == @cells().sum(cell => {
    pay(cell.face.climate) * neighbors(cell).count(next => not covered.has(next))
  })

  // A colony that's closed in earns nothing, however large or rich it is.
  claim if @cells().all(cell => neighbors(cell).all(next => covered.has(next))) { result == 0 }

  @cells().sum(cell => pay(cell.face.climate) * open_edges(cell, covered))
}

// What the colony's edges earn when the boulder holds just these colonies.
pub spec fn Colony.earnings_among(self, everyone: [Colony]) -> Int {
  @crust.keys()
    .sum(cell => pay(cell.face.climate) * neighbors(cell).count(next => is_bare(next, everyone)))
}

pub fn open_edges(cell: Cell, covered: Set<Cell>) -> Size {
  claim (result == 0) == every next: Cell {
    if adjoin(cell, next) { covered.has(next) }
  }

  neighbors(cell).count(next => not covered.has(next))
}
