// How one colony's growth is divided among its stretches of rim in one decade.
import ./boulder { Cell }
import ./colony { Colony }
import ./rim

// The least growth that can colonize a cell.
pub const cell_cost = 6

pub data Stretch { cells: List<Cell>, growth: Size = 0 }

// The growth that reaches every cell of the stretch.
pub fn Stretch.full_cost(self) -> Size { @cells.size * cell_cost }

pub data Push { cell: Cell, force: Size }

// Growth reaches as many of the stretch's cells as it can pay for, from the first on, and is spread
// evenly over those. The first ones get what doesn't divide.
pub fn Stretch.pushes(self) -> List<Push> {
  claim every push in result { push.force >= cell_cost and @cells.has(push.cell) }

  // Each cell that's paid for is pushed, with its share of the growth.
  claim result.size == @reach()
  claim every index, push in result { push.cell == @cells[index] and push.force == @share(index) }

  // The pushes add up to just what was paid.
  claim if @growth >= cell_cost and not @cells.is_empty() {
    result.sum(push => push.force) == @growth
  }

  claim every cell: Cell { force_on(result, cell) == @force_on(cell) }

  reached = min(@cells.size, @growth / cell_cost)
  var pushes = List<Push>(), left = @growth
  for index in 0..reached {
    // There's always enough left for the cells that remain.
    invariant left >= (reached - index) * cell_cost
    invariant if reached > 0 {
      left == (reached - index) * (@growth / reached) + max(@growth % reached - index, 0)
    }

    force = left.ceil_div(reached - index)
    prove force == @share(index)
    pushes.push(Push { cell: @cells[index], force })
    left -= force
  }

  pushes
}

spec fn Stretch.reach(self) -> Int { min(@cells.size, @growth / cell_cost) }

spec fn Stretch.share(self, index: Int) -> Int {
  if not 0 <= index < @reach() { return 0 }
  @growth / @reach() + if index < @growth % @reach() { 1 } else { 0 }
}

// How much of the stretch's growth lands on the cell.
pub spec fn Stretch.force_on(self, cell: Cell) -> Int {
  range_list(0, @reach()).sum(index => if @cells.get(index) == cell { @share(index) } else { 0 })
}

pub spec fn force_on(pushes: [Push], cell: Cell) -> Int {
  pushes.sum(push => if push.cell == cell { push.force } else { 0 })
}

pub type Plan {
  pub readonly colony: Colony,
  pub readonly allowance: Size,
  pub readonly stretches: List<Stretch>,
}
  // No colony spends more than it has.
  claim @stretches.sum(stretch => stretch.growth) <= @colony.saved + @allowance

pub fn Plan.new(colony: Colony, covered: Set<Cell>) -> Plan {
  claim identical(result.colony, colony) and result.allowance == colony.allowance(covered)
  claim result.is_empty()
  claim every cell: Cell {
    result.offers(cell) == (colony.adjoins(cell) and not covered.has(cell))
  }

  Plan {
    colony,
    allowance: colony.allowance(covered),
    stretches: rim.stretches(colony, covered).map(cells => Stretch { cells }),
  }
}

pub spec fn Plan.offers(self, cell: Cell) -> Bool {
  @stretches.any(stretch => stretch.cells.has(cell))
}

pub spec fn Plan.is_empty(self) -> Bool { @stretches.all(stretch => stretch.growth == 0) }

// Whether two plans differ only in the growth on their stretches.
pub spec fn Plan.is_revision_of(self, other: Plan) -> Bool {
  identical(@colony, other.colony)
    and @allowance == other.allowance
    and @stretches.size == other.stretches.size
    and every index, stretch in @stretches { stretch.cells == other.stretches[index].cells }
}

pub fn Plan.spent(self) -> Size { @stretches.sum(stretch => stretch.growth) }

pub fn Plan.unspent(self) -> Size { @colony.saved + @allowance - @spent() }

pub fn Plan.can_grow(self) -> Bool { not @stretches.is_empty() and @unspent() >= cell_cost }

pub fn Plan.pushes(self) -> List<Push> {
  claim every cell: Cell {
    force_on(result, cell) == @stretches.sum(stretch => stretch.force_on(cell))
  }

  @stretches.flat_map(stretch => stretch.pushes())
}

pub fn Plan.clear(edit self) {
  claim @is_revision_of(old self) and @is_empty()

  @stretches = @stretches.map(stretch => Stretch { cells: stretch.cells })
}

pub type BadAmount = too_little | too_much(available: Size)

// Sets the growth for one stretch, in place of what it had.
pub fn Plan.assign(edit self, index: Size, growth: Size) {
  require index < @stretches.size

  // It takes any amount that the colony can afford, unless that's too little for one cell.
  claim succeeds
    == ((growth == 0 or growth >= cell_cost)
      and growth <= old @unspent() + old @stretches[index].growth)
  claim if succeeds { @stretches[index].growth == growth } else { identical(self, old self) }
  claim @is_revision_of(old self)
  claim every other, stretch in @stretches {
    other == index or stretch.growth == (old @stretches)[other].growth
  }

  available = @unspent() + @stretches[index].growth
  if 0 < growth < cell_cost { fail BadAmount.too_little }
  if growth > available { fail BadAmount.too_much(available) }
  @stretches[index].growth = growth
}
