// One century on one boulder: its colonies, and their plans for the decade in play.
import ./boulder { Cell }
import ./colony { Colony, Lichen, Player, are_patches, covered_by, is_bare, max_players }
import ./decade { Forces, is_safe, planners }
import ./orders { Order, are_revisions, cleared, revised }
import ./plan { Plan }
import ./rim

pub const decades = 10

pub type Game { pub readonly decade: Int = 1, pub readonly plans: List<Plan> }
  // Each colony is one connected patch, and no cell is in two.
  claim are_patches(planners(@plans))

  // Each plan is made for the boulder as it now stands, with every player's lichen on it.
  claim every plan in @plans { is_made_for(plan, planners(@plans)) }

  // Where the stretches lie follows from the boulder alone.
  claim every plan in @plans { is_laid_out_for(plan, planners(@plans)) }

spec fn is_laid_out_for(plan: Plan, everyone: [Colony]) -> Bool {
  opaque
  plan.stretches.map(stretch => stretch.cells) == rim.stretches(plan.colony, covered_by(everyone))
}

spec fn is_made_for(plan: Plan, everyone: [Colony]) -> Bool {
  plan.allowance == plan.colony.earnings_among(everyone) and every cell: Cell {
    plan.offers(cell) == (plan.colony.adjoins(cell) and is_bare(cell, everyone))
  }
}

pub fn Game.new(colonies: [Colony]) -> Game {
  proved require are_patches(colonies)

  Game { plans: empty_plans(colonies) }
}

// The largest colonies come first, so their stretches get the lowest numbers.
fn empty_plans(colonies: [Colony]) -> List<Plan> {
  proved require are_patches(colonies)

  claim is_permutation(planners(result), colonies) and are_patches(planners(result))
  claim every plan in result { is_made_for(plan, planners(result)) }
  claim every plan in result { is_laid_out_for(plan, planners(result)) }
  claim every plan in result { plan.is_empty() }

  ranked = colonies.sorted_by(colony => -colony.crust.size)
  covered = covered_by(ranked)
  plans = ranked.map(colony => Plan(colony, covered))
  prove identical(planners(plans), ranked)
  prove every cell: Cell { covered.has(cell) != is_bare(cell, ranked) }
  plans
}

pub fn Game.is_over(self) -> Bool { @decade > decades }

pub fn Game.colonies(self) -> List<Colony> {
  claim identical(result, planners(@plans))

  @plans.map(plan => plan.colony)
}

pub fn Game.plans_of(self, player: Player) -> List<Plan> {
  claim every plan in result { plan.colony.owner == player }
  claim identical(result, owned_by(player, @plans))

  @plans.filter(plan => plan.colony.owner == player)
}

// All that one player may know of a game.
pub data View { player: Player, colonies: List<Colony>, plans: List<Plan> }

pub fn Game.view(self, player: Player) -> View {
  claim result.player == player
    and identical(result.colonies, planners(@plans))
    and identical(result.plans, owned_by(player, @plans))

  View { player, colonies: @colonies(), plans: @plans_of(player) }
}

// Carries out every plan and begins the next decade. Returns how hard each cell was pushed.
pub fn Game.advance(edit self) -> Map<Cell, Forces> {
  require not @is_over()

  // The next decade starts with just the colonies that this one leaves, and with nothing planned.
  claim is_permutation(planners(@plans), decade.resolve(old @plans).colonies)
  claim identical(result, decade.resolve(old @plans).pushed)
  claim @decade == old @decade + 1 and every plan in @plans { plan.is_empty() }

  // Nobody loses a cell that's young, or one beside bare rock that nobody pushed into.
  claim every lichen: Lichen {
    if lichen.is_in(planners(old @plans)) and is_safe(lichen, old @plans) {
      Lichen { ..lichen, age: lichen.age + 1 }.is_in(planners(@plans))
    }
  }

  // Nobody gains a cell unless it was bare rock beside their own lichen.
  claim every lichen: Lichen {
    if lichen.is_in(planners(@plans)) {
      is_within_grasp(lichen.cell, lichen.owner, planners(old @plans))
    }
  }

  outcome = decade.resolve(@plans)
  @plans = empty_plans(outcome.colonies)
  @decade += 1
  outcome.pushed
}

spec fn is_within_grasp(cell: Cell, player: Player, everyone: [Colony]) -> Bool {
  everyone.any(colony => {
    colony.owner == player
      and (colony.crust.has(cell) or (colony.adjoins(cell) and is_bare(cell, everyone)))
  })
}

// ## Orders

// Takes all of the orders, or none of them.
pub fn Game.assign(edit self, player: Player, orders: [Order]) {
  claim if fails { identical(self, old self) }
  claim @differs_only_in_plans_of(player, old self)
  claim if succeeds {
    identical(@plans_of(player), revised((old self).plans_of(player), orders))
  }

  claim if revised((old self).plans_of(player), orders) fails reason {
    fails reason
  } else {
    succeeds
  }

  @revise(player, revised(@plans_of(player), orders))
}

pub fn Game.clear(edit self, player: Player) {
  claim @differs_only_in_plans_of(player, old self)
  claim identical(@plans_of(player), cleared((old self).plans_of(player)))

  @revise(player, cleared(@plans_of(player)))
}

pub fn Game.with_rivals_resting(take self, player: Player) -> Game {
  claim result.looks_the_same_to(player, old self) and result.has_resting_rivals(player)

  for rival in 0..max_players {
    invariant every each: Player {
      each == player or each >= rival or owned_by(each, @plans).all(plan => plan.is_empty())
    }

    if rival != player { @clear(rival) }
  }

  self
}

pub spec fn Game.has_resting_rivals(self, player: Player) -> Bool {
  every plan in @plans { plan.colony.owner == player or plan.is_empty() }
}

// Once the rivals rest, nothing is left of a game but what the player may know.
pub proof fn rest_leaves_no_secrets(one: Game, other: Game, player: Player) {
  require one.looks_the_same_to(player, other)
  require one.has_resting_rivals(player), other.has_resting_rivals(player)
  claim identical(one, other)

  own_plans_line_up(player, one.plans, other.plans)
}

pub proof fn own_plans_line_up(player: Player, plans: [Plan], others: [Plan]) {
  require identical(planners(plans), planners(others))
  require identical(owned_by(player, plans), owned_by(player, others))
  claim every index, plan in plans {
    plan.colony.owner != player or identical(plan, others[index])
  }

  if not plans.is_empty() {
    own_plans_line_up(player, plans[..plans.size - 1], others[..others.size - 1])
  }
}

// Whether two games agree in all that the player may know: the decade, the boulder and their plans.
pub spec fn Game.looks_the_same_to(self, player: Player, other: Game) -> Bool {
  @decade == other.decade
    and identical(planners(@plans), planners(other.plans))
    and identical(owned_by(player, @plans), owned_by(player, other.plans))
}

pub spec fn Game.differs_only_in_plans_of(self, player: Player, other: Game) -> Bool {
  every rival: Player { rival == player or @looks_the_same_to(rival, other) }
}

spec fn owned_by(player: Player, plans: [Plan]) -> [Plan] {
  plans.filter(plan => plan.colony.owner == player)
}

// Each plan keeps its place in the list, so that nothing can depend on who typed first.
fn Game.revise(edit self, player: Player, own: [Plan]) {
  proved require are_revisions(own, owned_by(player, @plans))
  claim identical(owned_by(player, @plans), own)
  claim @differs_only_in_plans_of(player, old self)

  var next = 0
  for index in 0..@plans.size {
    // The walk only ever replaces one of this player's plans, and with a revision of it.
    invariant only_changes_plans_of(player, old @plans, @plans)
    invariant next == owned_by(player, (old @plans)[..index]).size and next <= own.size
    invariant identical(owned_by(player, @plans[..index]), own[..next])

    if @plans[index].colony.owner != player { continue }
    prove identical(owned_by(player, old @plans)[next], @plans[index])
    @plans[index] = own[next]
    next += 1
  }

  proof revisions_keep_the_boulder(player, old @plans, @plans)
}

spec fn only_changes_plans_of(player: Player, before: [Plan], after: [Plan]) -> Bool {
  are_revisions(after, before)
    and every index, plan in before { plan.colony.owner == player or identical(after[index], plan) }
}

proof fn revisions_keep_the_boulder(player: Player, before: [Plan], after: [Plan]) {
  require only_changes_plans_of(player, before, after)
  require every plan in before { is_made_for(plan, planners(before)) }
  claim identical(planners(after), planners(before))
  claim every plan in after { is_made_for(plan, planners(before)) }
  claim if every plan in before { is_laid_out_for(plan, planners(before)) } {
    every plan in after { is_laid_out_for(plan, planners(before)) }
  }

  claim every rival: Player {
    rival == player or identical(owned_by(rival, after), owned_by(rival, before))
  }
}
