// A player's colonies fuse when they touch, and pool their savings.
import ./boulder { Cell, adjoin, neighbors }
import ./colony { Colony, Lichen, Player, are_fused, are_patches, covers_no_more }
import ./region { Region, enters, is_on_one_side, touch }

pub spec fn savings(colonies: [Colony], player: Player) -> Int {
  colonies.sum(colony => if colony.owner == player { colony.saved } else { 0 })
}

// What the player's colonies in the region have saved.
pub spec fn savings_in(region: Region, colonies: [Colony], player: Player) -> Int {
  colonies.sum(colony => saved_in(region, colony, player))
}

pub spec fn saved_in(region: Region, colony: Colony, player: Player) -> Int {
  if colony.owner == player and enters(colony.crust.keys(), region) { colony.saved } else { 0 }
}

// Whether none of the player's lichen in the region touches any of theirs outside it.
pub spec fn is_isolated(region: Region, colonies: [Colony], player: Player) -> Bool {
  opaque
  every a: Lichen {
    every b: Lichen {
      if a.is_in(colonies)
          and b.is_in(colonies)
          and a.owner == player
          and b.owner == player
          and adjoin(a.cell, b.cell) {
        region.has(a.cell) == region.has(b.cell)
      }
    }
  }
}

// Every player has just as much saved as before, both in all and in each region that's isolated
// when the boulder holds `everyone`. So nothing has moved between colonies that aren't connected.
pub spec fn keeps_savings(before: [Colony], after: [Colony], everyone: [Colony]) -> Bool {
  every player: Player {
    savings(after, player) == savings(before, player) and every region: Region {
      if is_isolated(region, everyone, player) {
        savings_in(region, after, player) == savings_in(region, before, player)
      }
    }
  }
}

// Joins the colonies that touch and have the same owner.
pub fn fuse(colonies: [Colony]) -> List<Colony> {
  proved require are_patches(colonies)

  // The lichen is just as it was, and each connected patch of a player's is now one colony.
  claim every lichen: Lichen { lichen.is_in(result) == lichen.is_in(colonies) }
  claim are_patches(result) and are_fused(result)
  claim keeps_savings(colonies, result, colonies)

  var fused = List<Colony>()
  for done, colony in colonies {
    invariant every lichen: Lichen { lichen.is_in(fused) == lichen.is_in(colonies[..done]) }
    invariant are_patches(fused) and are_fused(fused)
    invariant keeps_savings(colonies[..done], fused, colonies)

    proof covers_no_more(fused, colonies[..done])
    prove every other in fused { not other.overlaps(colony) }
    prove every lichen: Lichen {
      if lichen.is_in(fused + [colony]) { lichen.is_in(colonies) }
    }

    prove every player: Player {
      every region: Region {
        if is_isolated(region, colonies, player) { is_isolated(region, fused + [colony], player) }
      }
    }

    fused = fuse_one(fused, colony)
  }

  fused
}

fn fuse_one(others: [Colony], newcomer: Colony) -> List<Colony> {
  proved require are_patches(others + [newcomer]) and are_fused(others)

  claim every lichen: Lichen {
    lichen.is_in(result) == (lichen.is_in(others) or newcomer.has(lichen))
  }

  claim are_patches(result) and are_fused(result)
  claim keeps_savings(others + [newcomer], result, others + [newcomer])

  var apart = List<Colony>(), joined = newcomer
  for done, other in others {
    invariant joined.owner == newcomer.owner and joined.is_one_patch()
    invariant every lichen: Lichen {
      (lichen.is_in(apart) or joined.has(lichen))
        == (lichen.is_in(others[..done]) or newcomer.has(lichen))
    }

    invariant every each in apart {
      not each.overlaps(joined) and not each.should_fuse_with(joined)
    }

    invariant every later in done..others.size {
      not joined.overlaps(others[later])
        and joined.should_fuse_with(others[later]) == newcomer.should_fuse_with(others[later])
        and every each in apart {
          not each.overlaps(others[later]) and not each.should_fuse_with(others[later])
        }
    }

    invariant every player: Player {
      savings(apart, player) + savings([joined], player)
        == savings(others[..done], player) + savings([newcomer], player)
    }

    invariant every player: Player {
      every region: Region {
        if is_isolated(region, others + [newcomer], player) {
          savings_in(region, apart, player) + saved_in(region, joined, player)
            == savings_in(region, others[..done], player) + saved_in(region, newcomer, player)
        }
      }
    }

    if other.owner == newcomer.owner and touches(newcomer, other) {
      absorb(edit joined, other)
      proof stays_on_one_side(joined, others + [newcomer])
    } else {
      apart.push(other)
    }
  }

  apart.push(joined)
  apart
}

fn absorb(edit colony: Colony, other: Colony) {
  proved require are_patches([colony, other]) and colony.should_fuse_with(other)

  claim colony.owner == old colony.owner and colony.saved == old colony.saved + other.saved
  claim every cell: Cell {
    colony.crust.get(cell) == (other.crust.get(cell) else (old colony).crust.get(cell))
  }

  claim every lichen: Lichen {
    colony.has(lichen) == ((old colony).has(lichen) or other.has(lichen))
  }

  claim colony.is_one_patch()
  claim every third: Colony {
    colony.should_fuse_with(third)
      == ((old colony).should_fuse_with(third) or other.should_fuse_with(third))
  }

  claim every region: Region {
    if is_on_one_side(colony.crust.keys(), region) {
      enters(colony.crust.keys(), region) == enters((old colony).crust.keys(), region)
        and enters(colony.crust.keys(), region) == enters(other.crust.keys(), region)
    }
  }

  colony.saved += other.saved
  for cell, age in other.crust {
    invariant every each: Cell {
      colony.crust.get(each)
        == if other.crust.has(each) and not _rest.has(each) {
          other.crust.get(each)
        } else {
          (old colony).crust.get(each)
        }
    }

    colony.crust[cell] = age
  }

  proof region.touching_patches_connect(
    (old colony).crust.keys(),
    other.crust.keys(),
    colony.crust.keys(),
  )
}

fn touches(one: Colony, other: Colony) -> Bool {
  claim result == touch(one.crust.keys(), other.crust.keys())

  one.crust.any((cell, _) => neighbors(cell).any(next => other.crust.has(next)))
}

pub proof fn stays_on_one_side(patch: Colony, colonies: [Colony]) {
  require patch.is_one_patch(),
    every lichen: Lichen {
      if patch.has(lichen) { lichen.is_in(colonies) }
    }

  claim every region: Region {
    if is_isolated(region, colonies, patch.owner) { is_on_one_side(patch.crust.keys(), region) }
  }

  prove every cell, age in patch.crust { Lichen { cell, owner: patch.owner, age }.is_in(colonies) }
}
