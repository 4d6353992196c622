// How lichen grows when nobody tends it. This plays the bots, and the `auto` command.
import random { Rng }
import ./boulder { Cell }
import ./colony { Player, covered_by, is_within_reach, open_edges, pay, rival_cover }
import ./game { Game, View }
import ./numbering { Numbering }
import ./orders { Order, revised }
import ./plan { Plan, Stretch, cell_cost }

// Spends what a player's plans leave over, on the stretches that have nothing yet.
pub fn tend(edit game: Game, player: Player, edit rng: Rng) {
  claim game.differs_only_in_plans_of(player, old game)

  // What it does depends only on what the player may know.
  spec choice = choose((old game).view(player), old rng)
  claim identical(game.plans_of(player), revised((old game).plans_of(player), choice.0))
  claim identical(rng, choice.1)

  (orders, advanced) = choose(game.view(player), rng)
  rng = advanced
  game.assign(player, orders) catch _ { panic("wild lichen orders only what it can afford") }
}

// Returns the orders, and the generator as they left it.
fn choose(view: View, take rng: Rng) -> (List<Order>, Rng) {
  covered = covered_by(view.colonies)
  numbering = Numbering(view.plans)
  var chosen = List<Order>()
  for plan_index, plan in view.plans {
    rivals = rival_cover(view.colonies, plan.colony.owner)
    for (index, growth) in spend(plan, covered, rivals, edit rng) {
      chosen.push(Order { stretch: numbering.number(plan_index, index), growth })
    }
  }

  (chosen, rng)
}

fn spend(plan: Plan, covered: Set<Cell>, rivals: Set<Cell>, edit rng: Rng) -> List<(Size, Size)> {
  var ranked = List.filled_by(plan.stretches.size, index => index)
  rng.shuffle(edit ranked)
  ranked.sort_by(index => -promise(plan.stretches[index], covered))

  var amounts = List<(Size, Size)>(), left = plan.unspent()
  for index in ranked {
    stretch = plan.stretches[index]
    if stretch.growth > 0 or left < cell_cost { continue }

    // A margin that varies keeps two wild colonies from tying forever.
    force = cell_cost + if is_within_reach(stretch.cells, rivals) { rng.below(4) } else { 0 }
    reached = min(stretch.cells.size, left / cell_cost)
    growth = min(reached * force, left)
    amounts.push((index, growth))
    left -= growth
  }

  amounts
}

// Roughly what each of the stretch's cells would earn.
fn promise(stretch: Stretch, covered: Set<Cell>) -> F64 {
  earnings = stretch.cells.sum(cell => pay(cell.face.climate) * open_edges(cell, covered))
  F64(earnings) / F64(stretch.cells.size)
}
