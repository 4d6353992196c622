// The terms in which `resolve` states its claims.
part of decade

pub spec fn planners(plans: [Plan]) -> [Colony] { plans.map(plan => plan.colony) }

// The colonies are sound, and none plans to grow where there's lichen.
pub spec fn can_be_resolved(plans: [Plan]) -> Bool {
  are_patches(planners(plans)) and every plan in plans {
    every cell: Cell {
      if plan.offers(cell) { plans.all(other => not other.colony.crust.has(cell)) }
    }
  }
}

// All the growth that the player's plans put on the cell.
pub spec fn force(plans: [Plan], player: Player, cell: Cell) -> Int {
  plans.sum(plan => {
    if plan.colony.owner != player { return 0 }
    plan.stretches.sum(stretch => stretch.force_on(cell))
  })
}

spec fn recorded(pushed: Map<Cell, Forces>, player: Player, cell: Cell) -> Int {
  if pushed.get(cell) is some(forces) { forces[player] } else { 0 }
}

pub spec fn records(pushed: Map<Cell, Forces>, plans: [Plan]) -> Bool {
  every player: Player {
    every cell: Cell { recorded(pushed, player, cell) == force(plans, player, cell) }
  }
}

// New lichen, on a cell where its owner put more growth than anyone else did.
pub spec fn is_won(lichen: Lichen, plans: [Plan]) -> Bool {
  lichen.age == 0 and every rival: Player {
    rival == lichen.owner
      or force(plans, rival, lichen.cell) < force(plans, lichen.owner, lichen.cell)
  }
}

pub spec fn outlasts(lichen: Lichen, colonies: [Colony], covered: Set<Cell>) -> Bool {
  colonies.any(whole => whole.has(lichen) and survives(lichen.cell, whole, covered))
}

// Lichen that's young, or beside bare rock that nobody plans to grow into.
pub spec fn is_safe(lichen: Lichen, plans: [Plan]) -> Bool {
  lichen.age < decay.old_age(lichen.cell.face.climate)
    or any next: Cell { adjoin(lichen.cell, next) and stays_bare(next, plans) }
}

spec fn stays_bare(cell: Cell, plans: [Plan]) -> Bool {
  is_bare(cell, planners(plans)) and every player: Player { force(plans, player, cell) == 0 }
}

pub spec fn unspent(plans: [Plan], player: Player) -> Int {
  plans.sum(plan => {
    if plan.colony.owner != player { return 0 }
    plan.colony.saved + plan.allowance - plan.stretches.sum(stretch => stretch.growth)
  })
}

spec fn unspent_in(region: Region, plans: [Plan], player: Player) -> Int {
  plans.sum(plan => {
    if plan.colony.owner != player or not enters(plan.colony.crust.keys(), region) { return 0 }
    plan.colony.saved + plan.allowance - plan.stretches.sum(stretch => stretch.growth)
  })
}

spec fn has_piece(colonies: [Colony], piece: Colony) -> Bool {
  colonies.any(colony => colony.crust.keys() == piece.crust.keys() and colony.saved == piece.saved)
}
