// Resolves a decade: everyone grows at once, then colonies fuse, and then old centers crumble.
part decade_terms, proofs/decade_lemmas

import ./boulder { Cell, adjoin }
import ./colony {
  Colony, Lichen, Player, are_fused, are_patches, covered_by, covers_no_more, is_bare, max_players,
}
import ./decay { survives }
import ./fusion { fuse, is_isolated, keeps_savings, savings, savings_in }
import ./plan { Plan, Push, force_on }
import ./region { Region, enters }

// How hard each player pushed into one cell.
pub type Forces = [Size; max_players]

// `grown` has the colonies as they were halfway: after growing and fusing, but before crumbling.
pub data Outcome {
  colonies: List<Colony>,
  pushed: Map<Cell, Forces>,
  grown: ProofOnly<List<Colony>>,
}

// Who gets the cell. After a tie for the lead, it stays bare.
pub fn winner(forces: Forces) -> Player? {
  // A player wins exactly when they pushed harder than each of the others, whatever their seat.
  claim every player: Player {
    (result == player) == every rival: Player { rival == player or forces[rival] < forces[player] }
  }

  var leader: Player = 0, is_tied = false
  for player in 1..max_players {
    if forces[player] < forces[leader] { continue }
    is_tied = forces[player] == forces[leader]
    leader = player
  }

  if is_tied { none } else { leader }
}

pub fn resolve(plans: [Plan]) -> Outcome {
  proved require can_be_resolved(plans)

  // Whoever pushed hardest into a cell gets lichen there, and there's no other new lichen.
  claim records(result.pushed, plans)
  claim every lichen: Lichen {
    lichen.is_in(result.grown) == (lichen.is_in(planners(plans)) or is_won(lichen, plans))
  }

  claim are_patches(result.grown) and are_fused(result.grown)
  claim covered_by(result.grown) returns _  // This lets other proofs name that set.

  // Just the lichen that survives the crumbling is left, a decade older.
  claim every lichen: Lichen {
    lichen.is_in(result.colonies)
      == outlasts(Lichen { ..lichen, age: lichen.age - 1 }, result.grown, covered_by(result.grown))
  }

  claim are_patches(result.colonies) and are_fused(result.colonies)

  // So lichen that's safe is never lost, and nobody gains a cell outside their stretches.
  claim every lichen: Lichen {
    if lichen.is_in(planners(plans)) and is_safe(lichen, plans) {
      Lichen { ..lichen, age: lichen.age + 1 }.is_in(result.colonies)
    }
  }

  claim every lichen: Lichen {
    if lichen.is_in(result.colonies) {
      plans.any(
        plan => plan.colony.owner == lichen.owner
          and (plan.colony.crust.has(lichen.cell) or plan.offers(lichen.cell))
      )
    }
  }

  // However colonies grow, fuse and break, each player keeps exactly what they didn't spend.
  claim every player: Player { savings(result.colonies, player) == unspent(plans, player) }

  // None of it moves between colonies that haven't grown together.
  claim every player: Player {
    every region: Region {
      if is_isolated(region, result.grown, player) {
        savings_in(region, result.colonies, player) == unspent_in(region, plans, player)
      }
    }
  }

  // Each piece of a broken colony keeps the share that it was given for its area.
  claim every whole in result.grown {
    every piece in decay.crumble(whole, covered_by(result.grown)) {
      has_piece(result.colonies, piece)
    }
  }

  pushed = add_up_pushes(plans)
  grown = fuse(grow(plans, pushed))
  prove every whole in grown {
    every cell, age in whole.crust { Lichen { cell, owner: whole.owner, age }.is_in(grown) }
  }

  prove every lichen: Lichen {
    if is_won(lichen, plans) {
      force(plans, lichen.owner, lichen.cell) > 0
        and plans.any(plan => plan.colony.owner == lichen.owner and plan.offers(lichen.cell))
    }
  } by {
    is_won_from_a_stretch(lichen, plans)
  }

  prove every cell: Cell {
    if stays_bare(cell, plans) { is_bare(cell, grown) }
  }

  var colonies = crumble_all(grown)
  age_all(edit colonies)
  Outcome { colonies, pushed, grown: proof_only(grown) }
}

fn add_up_pushes(plans: [Plan]) -> Map<Cell, Forces> {
  claim records(result, plans)

  var pushed = Map<Cell, Forces>()
  for done, plan in plans {
    invariant records(pushed, plans[..done])  // The pushes of the plans so far are added up.

    add_pushes(edit pushed, plan.colony.owner, plan.pushes())
  }

  pushed
}

fn add_pushes(edit pushed: Map<Cell, Forces>, pusher: Player, pushes: [Push]) {
  claim every player: Player {
    every cell: Cell {
      recorded(pushed, player, cell)
        == recorded(old pushed, player, cell)
          + if player == pusher { force_on(pushes, cell) } else { 0 }
    }
  }

  for done, push in pushes {
    invariant every player: Player {
      every cell: Cell {
        recorded(pushed, player, cell)
          == recorded(old pushed, player, cell)
            + if player == pusher { force_on(pushes[..done], cell) } else { 0 }
      }
    }

    pushed.get_or_insert(push.cell, [0; max_players])[pusher] += push.force
  }
}

// Each cell that's won starts as a colony of its own, and fuses with whichever grew into it.
fn grow(plans: [Plan], pushed: Map<Cell, Forces>) -> List<Colony> {
  proved require can_be_resolved(plans) and records(pushed, plans)

  claim every lichen: Lichen {
    lichen.is_in(result) == (lichen.is_in(planners(plans)) or is_won(lichen, plans))
  }

  claim are_patches(result)
  claim every player: Player { savings(result, player) == unspent(plans, player) }
  claim every player: Player {
    every region: Region {
      savings_in(region, result, player) == unspent_in(region, plans, player)
    }
  }

  paid = plans.map(plan => Colony { ..plan.colony, saved: plan.unspent() })
  prove every player: Player {
    every region: Region {
      savings_in(region, paid, player) == unspent_in(region, plans, player)
    }
  }

  new = sprouts(pushed)
  prove every player: Player {
    every region: Region { savings_in(region, new, player) == 0 }
  }

  prove every lichen: Lichen { lichen.is_in(paid) == lichen.is_in(planners(plans)) }
  prove every lichen: Lichen { lichen.is_in(new) == is_won(lichen, plans) }
  prove are_patches(paid)
  prove every sprout in new {
    every cell, age in sprout.crust { is_won(Lichen { cell, owner: sprout.owner, age }, plans) }
  }

  prove every lichen: Lichen {
    if is_won(lichen, plans) { plans.any(plan => plan.offers(lichen.cell)) }
  } by {
    is_won_from_a_stretch(lichen, plans)
  }

  prove every colony in paid {
    every sprout in new { not colony.overlaps(sprout) }
  }

  paid + new
}

fn sprouts(pushed: Map<Cell, Forces>) -> List<Colony> {
  claim every lichen: Lichen { lichen.is_in(result) == is_sprout(lichen, pushed) }
  claim are_patches(result) and result.all(sprout => sprout.saved == 0)

  var colonies = List<Colony>()
  for cell, forces in pushed {
    invariant every lichen: Lichen {
      lichen.is_in(colonies) == (is_sprout(lichen, pushed) and not _rest.has(lichen.cell))
    }

    invariant every sprout in colonies {
      every each: Cell {
        if sprout.crust.has(each) { not _rest.has(each) }
      }
    }

    owner = winner(forces) else continue
    colonies.push(Colony.of_one_cell(owner, cell, 0))
  }

  colonies
}

spec fn is_sprout(lichen: Lichen, pushed: Map<Cell, Forces>) -> Bool {
  lichen.age == 0 and every rival: Player {
    rival == lichen.owner
      or recorded(pushed, rival, lichen.cell) < recorded(pushed, lichen.owner, lichen.cell)
  }
}

fn crumble_all(colonies: [Colony]) -> List<Colony> {
  proved require are_patches(colonies) and are_fused(colonies)

  claim every lichen: Lichen {
    lichen.is_in(result) == outlasts(lichen, colonies, covered_by(colonies))
  }

  claim are_patches(result) and are_fused(result)
  claim keeps_savings(colonies, result, colonies)
  claim covered_by(colonies) returns _
  claim every whole in colonies {
    every piece in decay.crumble(whole, covered_by(colonies)) { has_piece(result, piece) }
  }

  // Everything crumbles at once, so the rock that one cell leaves bare can't save its neighbor.
  covered = covered_by(colonies)
  var pieces = List<Colony>()
  for done, colony in colonies {
    invariant every lichen: Lichen {
      lichen.is_in(pieces) == outlasts(lichen, colonies[..done], covered)
    }

    invariant are_patches(pieces) and are_fused(pieces)
    invariant every piece in pieces {
      every later in done..colonies.size { are_apart(piece, colonies[later]) }
    }

    invariant keeps_savings(colonies[..done], pieces, colonies)
    invariant every whole in colonies[..done] {
      every piece in decay.crumble(whole, covered) { has_piece(pieces, piece) }
    }

    broken = decay.crumble(colony, covered)
    proof pieces_stay_in_place(broken, colony, colonies)
    pieces.append(broken)
  }

  pieces
}

fn age_all(edit colonies: List<Colony>) {
  claim colonies.size == old colonies.size
  claim every index, colony in colonies { is_aged(colony, (old colonies)[index]) }
  claim every player: Player {
    every region: Region {
      savings_in(region, colonies, player) == savings_in(region, old colonies, player)
    }
  }

  for edit colony in colonies { age(edit colony) }
}

spec fn is_aged(colony: Colony, was: Colony) -> Bool {
  colony.owner == was.owner
    and colony.saved == was.saved
    and colony.crust.keys() == was.crust.keys()
    and every cell: Cell { colony.crust.has(cell) == was.crust.has(cell) }
    and every lichen: Lichen {
      colony.has(lichen) == was.has(Lichen { ..lichen, age: lichen.age - 1 })
    }
}

fn age(edit colony: Colony) {
  claim is_aged(colony, old colony)

  for _, edit decades in colony.crust { decades += 1 }
}
