// Resolves a decade: everyone grows at once, then colonies fuse, and then old centers crumble.
import ./boulder { Cell }
import ./colony { Colony, Player, covered_by, max_players }
import ./decay
import ./fusion { fuse, savings }
import ./plan { Plan, Push, force_on }

// How hard each player pushed into one cell.
pub type Forces = [Size; max_players]

pub data Outcome { colonies: List<Colony>, pushed: Map<Cell, Forces> }

// Who gets the cell. After a tie for the lead, it stays bare.
pub fn winner(forces: Forces) -> Player? {
  // A player wins exactly when they pushed harder than each of the others, whatever their seat.
  claim every player: Player {
    (result == player) == every rival: Player { rival == player or forces[rival] < forces[player] }
  }

  var leader: Player = 0, is_tied = false
  for player in 1..max_players {
    if forces[player] < forces[leader] { continue }
    is_tied = forces[player] == forces[leader]
    leader = player
  }

  if is_tied { none } else { leader }
}

pub spec fn unspent(plans: [Plan], player: Player) -> Int {
  plans.sum(plan => {
    if plan.colony.owner != player { return 0 }
    plan.colony.saved + plan.allowance - plan.stretches.sum(stretch => stretch.growth)
  })
}

// All the growth that the player's plans put on the cell.
pub spec fn force(plans: [Plan], player: Player, cell: Cell) -> Int {
  plans.sum(plan => {
    if plan.colony.owner != player { return 0 }
    plan.stretches.sum(stretch => stretch.force_on(cell))
  })
}

spec fn recorded(pushed: Map<Cell, Forces>, player: Player, cell: Cell) -> Int {
  if pushed.get(cell) is some(forces) { forces[player] } else { 0 }
}

pub fn resolve(plans: [Plan]) -> Outcome {
  // However colonies grow, fuse and break, each player keeps exactly what they didn't spend.
  claim every player: Player { savings(result.colonies, player) == unspent(plans, player) }

  pushed = add_up_pushes(plans)
  var colonies = crumble_all(fuse(grow(plans, pushed)))
  for edit colony in colonies {
    for _, edit age in colony.crust { age += 1 }
  }

  Outcome { colonies, pushed }
}

fn add_up_pushes(plans: [Plan]) -> Map<Cell, Forces> {
  claim every player: Player {
    every cell: Cell { recorded(result, player, cell) == force(plans, player, cell) }
  }

  var pushed = Map<Cell, Forces>()
  for done, plan in plans {
    invariant every player: Player {
      every cell: Cell {
        recorded(pushed, player, cell) == force(plans[..done], player, cell)
      }
    }

    add_pushes(edit pushed, plan.colony.owner, plan.pushes())
  }

  pushed
}

fn add_pushes(edit pushed: Map<Cell, Forces>, pusher: Player, pushes: [Push]) {
  claim every player: Player {
    every cell: Cell {
      recorded(pushed, player, cell)
        == recorded(old pushed, player, cell)
          + if player == pusher { force_on(pushes, cell) } else { 0 }
    }
  }

  for done, push in pushes {
    invariant every player: Player {
      every cell: Cell {
        recorded(pushed, player, cell)
          == recorded(old pushed, player, cell)
            + if player == pusher { force_on(pushes[..done], cell) } else { 0 }
      }
    }

    pushed.get_or_insert(push.cell, [0; max_players])[pusher] += push.force
  }
}

// Each cell that's won starts as a colony of its own, and fuses with whichever grew into it.
fn grow(plans: [Plan], pushed: Map<Cell, Forces>) -> List<Colony> {
  claim every player: Player { savings(result, player) == unspent(plans, player) }

  var colonies = plans.map(plan => Colony { ..plan.colony, saved: plan.unspent() })
  for cell, forces in pushed {
    owner = winner(forces) else continue
    colonies.push(Colony { owner, crust: Map.of_pairs([(cell, 0)]) })
  }

  colonies
}

fn crumble_all(colonies: [Colony]) -> List<Colony> {
  claim every player: Player { savings(result, player) == savings(colonies, player) }

  // Everything crumbles at once, so the rock that one cell leaves bare can't save its neighbor.
  covered = covered_by(colonies)
  var pieces = List<Colony>()
  for colony in colonies { pieces.append(decay.crumble(colony, covered)) }
  pieces
}
