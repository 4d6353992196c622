// Proves what a preview promises. In each proof, `later` is the game when its decade ends. The
// player has kept their plan, and the rivals may have changed theirs. Nothing calls this code.
part of preview

// If the rivals rest, the player is left with just the boulder and the colonies that they
// previewed.
pub fn ends_as_previewed(game: Game, player: Player, take later: Game) -> ProofOnly<Bool> {
  proved require later.looks_the_same_to(player, game) and later.has_resting_rivals(player)
  claim result

  preview = Preview(game, player)
  proof rest_leaves_no_secrets(later, game.with_rivals_resting(player), player)
  _ = later.advance()
  proof_only(
    identical(preview.next, later.view(player)) and preview.ends_the_century == later.is_over()
  )
}

// Whatever the rivals plan, the player ends up with each cell that they were sure of.
pub fn keeps_sure_cells(game: Game, player: Player, take later: Game) -> ProofOnly<Bool> {
  proved require later.looks_the_same_to(player, game)
  claim result

  preview = Preview(game, player)

  // The proof compares the decade that the preview imagined with the real one.
  var imagined = game.with_rivals_resting(player)
  proof compare_pushes(imagined, later, player)
  today = imagined.view(player)
  (hoped, outcome) = (resolve(imagined.plans), resolve(later.plans))
  spec rested = Run {
    plans: imagined.plans,
    pushed: hoped.pushed,
    grown: hoped.grown,
    covered: covered_by(hoped.grown),
    left: hoped.colonies,
  }

  spec real = Run {
    plans: later.plans,
    pushed: outcome.pushed,
    grown: outcome.grown,
    covered: covered_by(outcome.grown),
    left: outcome.colonies,
  }

  prove rested.obeys_the_rules()
  prove real.obeys_the_rules()
  _ = imagined.advance()
  _ = later.advance()
  next = imagined.view(player)
  prove differ_in_rivals_pushes(rested.plans, real.plans, today.player)
  prove identical(today.colonies, planners(rested.plans))
  prove every plan in today.plans { rested.plans.any(each => identical(each, plan)) }
  prove every plan in today.plans {
    plan.colony.owner == today.player
      and today.colonies.any(colony => identical(colony, plan.colony))
  }

  prove has_grounds(preview.fates, today, rested.pushed, next)
  prove every cell: Cell { is_bare(cell, next.colonies) == is_bare(cell, rested.left) }
  prove every cell: Cell {
    if is_beyond_rivals(cell, today, rested.pushed, next) { is_held_by(player, cell, real.left) }
  } by {
    stays_beyond_rivals(cell, today, next, rested, real)
  }

  proof_only(holds_sure_cells(player, preview, planners(later.plans)))
}

spec fn holds_sure_cells(player: Player, preview: Preview, colonies: [Colony]) -> Bool {
  every cell, fate in preview.fates {
    if fate.is_sure() { is_held_by(player, cell, colonies) }
  }
}

spec fn is_held_by(player: Player, cell: Cell, colonies: [Colony]) -> Bool {
  colonies.any(colony => colony.owner == player and colony.crust.has(cell))
}

// No part of a preview depends on a rival's plan.
pub proof fn hides_rivals_plans(one: Game, other: Game, player: Player) {
  require one.looks_the_same_to(player, other)
  claim if Preview(one, player) returns shown and Preview(other, player) returns other_shown {
    identical(shown, other_shown)
  }

  rest_leaves_no_secrets(one.with_rivals_resting(player), other.with_rivals_resting(player), player)
}
