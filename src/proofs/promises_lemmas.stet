// Lemmas for promises.stet.
part of preview

import ../colony { Colony, Lichen, are_fused, are_patches, covers_no_more, is_bare }
import ../decade { can_be_resolved, force, is_safe, is_won, outlasts, planners, records, resolve }
import ../decay { is_old_center }
import ../plan { Plan }
import ../region { Region, is_cut, is_on_one_side }

// ## Why a cell is called sure

spec fn is_grown(cell: Cell, player: Player, pushed: Map<Cell, Forces>) -> Bool {
  pushed.get(cell) is some(forces)
    and every rival: Player { rival == player or forces[rival] < forces[player] }
}

spec fn is_left_bare(cell: Cell, today: View, pushed: Map<Cell, Forces>) -> Bool {
  is_bare(cell, today.colonies) and not is_grown(cell, today.player, pushed)
}

// Either the cell is closed in already, or it has bare rock beside it that no rival can reach.
spec fn is_past_closing_in(cell: Cell, today: View, pushed: Map<Cell, Forces>) -> Bool {
  (every next: Cell {
    if adjoin(cell, next) { not is_left_bare(next, today, pushed) }
  })
    or any next: Cell {
      adjoin(cell, next)
        and is_left_bare(next, today, pushed)
        and not is_beside_a_rival(next, today.player, today.colonies)
    }
}

spec fn is_beyond_rivals(cell: Cell, today: View, pushed: Map<Cell, Forces>, next: View) -> Bool {
  (is_grown(cell, today.player, pushed)
      and not is_beside_a_rival(cell, today.player, today.colonies))
    or (not is_bare(cell, next.colonies) and today.plans.any(plan => {
      plan.colony.crust.get(cell) is some(age)
        and (not is_old(cell, age) or is_past_closing_in(cell, today, pushed))
    }))
}

spec fn has_grounds(
  fates: Map<Cell, Fate>,
  today: View,
  pushed: Map<Cell, Forces>,
  next: View,
) -> Bool {
  every cell: Cell {
    if fates.get(cell) is some(fate) and fate.is_sure() {
      is_beyond_rivals(cell, today, pushed, next)
    }
  }
}

// ## Why that's enough

spec fn is_beside_a_rival(cell: Cell, player: Player, everyone: [Colony]) -> Bool {
  everyone.any(colony => colony.owner != player and colony.adjoins(cell))
}

// The player pushes alike in both. Their rivals don't push at all in `resting`, and in `real` only
// beside their own lichen.
spec fn differ_in_rivals_pushes(resting: [Plan], real: [Plan], player: Player) -> Bool {
  can_be_resolved(resting)
    and can_be_resolved(real)
    and identical(planners(resting), planners(real))
    and every cell: Cell {
      force(resting, player, cell) == force(real, player, cell) and every rival: Player {
        rival == player
          or (force(resting, rival, cell) == 0
            and (force(real, rival, cell) == 0 or is_beside_a_rival(cell, player, planners(real))))
      }
    }
}

proof fn compare_pushes(resting: Game, real: Game, player: Player) {
  require resting.looks_the_same_to(player, real), resting.has_resting_rivals(player)
  claim differ_in_rivals_pushes(resting.plans, real.plans, player)

  game.own_plans_line_up(player, resting.plans, real.plans)

  prove every cell: Cell {
    every rival: Player { rival == player or force(resting.plans, rival, cell) == 0 }
  }

  prove every cell: Cell {
    every rival: Player {
      force(real.plans, rival, cell) == 0
        or real.plans.any(plan => plan.colony.owner == rival and plan.offers(cell))
    }
  }
}

// A decade's plans, and what came of them. `covered` has the cells of `grown`.
spec data Run {
  plans: [Plan],
  pushed: Map<Cell, Forces>,
  grown: [Colony],
  covered: Set<Cell>,
  left: [Colony],
}

// What `resolve` claims about where there's lichen.
spec fn Run.obeys_the_rules(self) -> Bool {
  records(@pushed, @plans)
    and are_patches(@grown)
    and are_fused(@grown)
    and (every cell: Cell { @covered.has(cell) != is_bare(cell, @grown) })
    and (every lichen: Lichen {
      lichen.is_in(@grown) == (lichen.is_in(planners(@plans)) or is_won(lichen, @plans))
    })
    and (every lichen: Lichen {
      lichen.is_in(@left) == outlasts(Lichen { ..lichen, age: lichen.age - 1 }, @grown, @covered)
    })
    and every lichen: Lichen {
      if lichen.is_in(planners(@plans)) and is_safe(lichen, @plans) {
        Lichen { ..lichen, age: lichen.age + 1 }.is_in(@left)
      }
    }
}

proof fn stays_beyond_rivals(cell: Cell, today: View, next: View, rested: Run, real: Run) {
  require differ_in_rivals_pushes(rested.plans, real.plans, today.player)
  require rested.obeys_the_rules(), real.obeys_the_rules()
  require identical(today.colonies, planners(rested.plans))
  require every plan in today.plans {
    plan.colony.owner == today.player
      and today.colonies.any(colony => identical(colony, plan.colony))
  }

  require every each: Cell { is_bare(each, next.colonies) == is_bare(each, rested.left) }
  require is_beyond_rivals(cell, today, rested.pushed, next)
  claim is_held_by(today.player, cell, real.left)

  owner = today.player
  prove every each: Cell {
    is_grown(each, owner, rested.pushed) == (force(rested.plans, owner, each) > 0)
  }

  if is_grown(cell, owner, rested.pushed) and not is_beside_a_rival(cell, owner, today.colonies) {
    sprout = Lichen { cell, owner, age: 0 }
    prove outlasts(sprout, real.grown, real.covered)
    return
  }

  plan = today.plans.first_where(each => {
    each.colony.crust.get(cell) is some(age)
      and (not is_old(cell, age) or is_past_closing_in(cell, today, rested.pushed))
  }) else return

  age = plan.colony.crust.get(cell) else return
  lichen = Lichen { cell, owner, age }
  prove lichen.is_in(today.colonies)

  // If it's neither young nor beside rock that stays bare, it was closed in even in the preview.
  if not is_safe(lichen, real.plans) {
    prove every each: Cell {
      if is_left_bare(each, today, rested.pushed)
          and not is_beside_a_rival(each, owner, today.colonies) {
        every player: Player { force(real.plans, player, each) == 0 }
      }
    }

    prove every each: Cell {
      if adjoin(cell, each) { not is_left_bare(each, today, rested.pushed) }
    }

    covers_no_more(today.colonies, rested.grown)
    prove every each: Cell {
      if is_grown(each, owner, rested.pushed) {
        Lichen { cell: each, owner, age: 0 }.is_in(rested.grown)
      }
    }

    prove is_old_center(cell, age, rested.covered)
    left = rested.left.first_where(colony => colony.crust.has(cell)) else return
    left_age = left.crust.get(cell) else return
    prove Lichen { cell, owner: left.owner, age: left_age }.is_in(rested.left)
    prove lichen.is_in(rested.grown)
    prove outlasts(lichen, rested.grown, rested.covered)
    lone_survivor_stays(lichen, today.colonies, rested, real)
  }
}

// A center that outlasts a decade is the youngest cell of a colony that was closed in before it.
// Such a colony is the same whatever anyone grows.
proof fn lone_survivor_stays(lichen: Lichen, today: [Colony], rested: Run, real: Run) {
  require are_patches(rested.grown), are_fused(rested.grown), are_patches(real.grown)
  require every cell: Cell {
    rested.covered.has(cell) != is_bare(cell, rested.grown)
      and real.covered.has(cell) != is_bare(cell, real.grown)
  }

  require every each: Lichen {
    if each.is_in(today) { each.is_in(rested.grown) and each.is_in(real.grown) }
  }

  require every each: Lichen {
    if each.is_in(rested.grown) {
      each.is_in(today) or (each.owner == lichen.owner and each.age == 0)
    }
  }

  require outlasts(lichen, rested.grown, rested.covered)
  require is_old_center(lichen.cell, lichen.age, rested.covered)
  claim outlasts(lichen, real.grown, real.covered)

  whole = rested.grown.first_where(
    colony => colony.has(lichen) and decay.survives(lichen.cell, colony, rested.covered)
  ) else return
  prove every cell, age in whole.crust { is_old_center(cell, age, rested.covered) }
  prove every cell, age in whole.crust {
    Lichen { cell, owner: whole.owner, age }.is_in(rested.grown)
  }

  prove every cell, age in whole.crust {
    Lichen { cell, owner: whole.owner, age }.is_in(real.grown)
  }

  prove every each: Lichen {
    every cell: Cell {
      if each.is_in(rested.grown)
          and each.owner == whole.owner
          and whole.crust.has(cell)
          and adjoin(cell, each.cell) {
        whole.has(each)
      }
    }
  }

  prove every colony in rested.grown {
    every cell, age in colony.crust {
      Lichen { cell, owner: colony.owner, age }.is_in(rested.grown)
    }
  }

  prove every cell: Cell {
    every next: Cell {
      if whole.crust.has(cell) and adjoin(cell, next) {
        any each: Lichen {
          each.cell == next and each.is_in(rested.grown) and each.is_in(real.grown)
        }
      }
    }
  }

  prove every cell, age in whole.crust { is_old_center(cell, age, real.covered) }

  // The real colony is connected, and can't reach outside the previewed one.
  prove lichen.is_in(real.grown)
  later = real.grown.first_where(colony => colony.has(lichen)) else return
  region = region_of(whole)
  prove every cell: Cell {
    every next: Cell {
      if whole.crust.has(cell) and adjoin(cell, next) and later.crust.has(next) {
        whole.crust.has(next)
      }
    }
  }

  prove not is_cut(later.crust.keys(), region)
  prove is_on_one_side(later.crust.keys(), region)
  prove every cell, age in later.crust { whole.crust.get(cell) == age }
  prove decay.survives(lichen.cell, later, real.covered)
}

// Unlike `Set.of`, this is known to return.
fn region_of(patch: Colony) -> Region {
  claim never panics
  claim every cell: Cell { result.has(cell) == patch.crust.has(cell) }

  proof boulder.every_cell_is_listed()
  var cells = Set<Cell>()
  for done, cell in boulder.cells {
    invariant every each: Cell {
      cells.has(each) == (boulder.cells[..done].has(each) and patch.crust.has(each))
    }

    if patch.crust.has(cell) { cells.add(cell) }
  }

  cells
}
