// A player's colonies fuse when they touch, and pool their savings.
import ./boulder { neighbors }
import ./colony { Colony, Player }

pub spec fn savings(colonies: [Colony], player: Player) -> Int {
  colonies.sum(colony => if colony.owner == player { colony.saved } else { 0 })
}

// Joins the colonies that touch and have the same owner. No two may have a cell in common.
pub fn fuse(colonies: [Colony]) -> List<Colony> {
  // Every player has just as much saved as before.
  claim every player: Player { savings(result, player) == savings(colonies, player) }

  var fused = List<Colony>()
  for colony in colonies { fused = fuse_one(fused, colony) }

  fused
}

fn fuse_one(others: [Colony], newcomer: Colony) -> List<Colony> {
  claim every player: Player {
    savings(result, player) == savings(others, player) + savings([newcomer], player)
  }

  var apart = List<Colony>(), joined = newcomer
  for done, other in others {
    invariant every player: Player {
      savings(apart, player) + savings([joined], player)
        == savings(others[..done], player) + savings([newcomer], player)
    }

    if other.owner == newcomer.owner and touches(newcomer, other) {
      joined.saved += other.saved
      for cell, age in other.crust { joined.crust[cell] = age }
    } else {
      apart.push(other)
    }
  }

  apart.push(joined)
  apart
}

fn touches(one: Colony, other: Colony) -> Bool {
  one.crust.any((cell, _) => neighbors(cell).any(next => other.crust.has(next)))
}
