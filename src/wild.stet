// How lichen grows when nobody tends it. This plays the bots, and the `auto` command.
import random { Rng }
import ./boulder { Cell }
import ./colony { Colony, Player, covered_by, is_within_reach, open_edges, pay, rival_cover }
import ./game { Game }
import ./orders { Order }
import ./plan { Plan, Stretch, cell_cost }

// Spends what a player's plans leave over, on the stretches that have nothing yet.
pub fn tend(edit game: Game, player: Player, edit rng: Rng) {
  claim game.differs_only_in_plans_of(player, old game)

  game.assign(player, choose(game.plans_of(player), game.colonies(), edit rng)) catch _ {
    panic("wild lichen orders only what it can afford")
  }
}

// This is given only one player's plans, so it knows no more than they do.
fn choose(own: [Plan], colonies: [Colony], edit rng: Rng) -> List<Order> {
  covered = covered_by(colonies)
  var chosen = List<Order>(), first = 1
  for plan in own {
    rivals = rival_cover(colonies, plan.colony.owner)
    for (index, growth) in spend(plan, covered, rivals, edit rng) {
      chosen.push(Order { stretch: first + index, growth })
    }

    first += plan.stretches.size
  }

  chosen
}

fn spend(plan: Plan, covered: Set<Cell>, rivals: Set<Cell>, edit rng: Rng) -> List<(Size, Size)> {
  var ranked = List.filled_by(plan.stretches.size, index => index)
  rng.shuffle(edit ranked)
  ranked.sort_by(index => -promise(plan.stretches[index], covered))

  var amounts = List<(Size, Size)>(), left = plan.unspent()
  for index in ranked {
    stretch = plan.stretches[index]
    if stretch.growth > 0 or left < cell_cost { continue }

    // A margin that varies keeps two wild colonies from tying forever.
    force = cell_cost + if is_within_reach(stretch.cells, rivals) { rng.below(4) } else { 0 }
    reached = min(stretch.cells.size, left / cell_cost)
    growth = min(reached * force, left)
    amounts.push((index, growth))
    left -= growth
  }

  amounts
}

// Roughly what each of the stretch's cells would earn.
fn promise(stretch: Stretch, covered: Set<Cell>) -> F64 {
  earnings = stretch.cells.sum(cell => pay(cell.face.climate) * open_edges(cell, covered))
  F64(earnings) / F64(stretch.cells.size)
}
