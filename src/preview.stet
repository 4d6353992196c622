// How a decade would end for one player if their plan were carried out, and every rival rested.
part proofs/promises, proofs/promises_lemmas

import ./boulder { Cell, adjoin, neighbors }
import ./colony { Player, covered_by, is_within_reach, rival_cover }
import ./decade { Forces }
import ./decay { is_old }
import ./game { Game, View, rest_leaves_no_secrets }
import ./numbering { numbered_stretches }
import ./plan { Stretch }

// What would become of a cell. All but the last are the player's own, or would be.
pub type Fate = grows | contestable | stays | may_crumble | crumbles | rival_crumbles

// Whether the cell ends up as the player's, whatever the rivals plan.
pub fn Fate.is_sure(self) -> Bool { self is :grows | :stays }

// The area that a stretch's growth adds, with the rest of the plan unchanged.
pub data Worth { stretch: Int, area: Int }

pub data Preview {
  next: View,  // what the player would see when the decade had passed
  ends_the_century: Bool,
  fates: Map<Cell, Fate>,
  worths: List<Worth>,
}

pub fn Preview.new(game: Game, player: Player) -> Preview {
  var imagined = game.with_rivals_resting(player)
  today = imagined.view(player)
  pushed = imagined.advance()
  next = imagined.view(player)
  fates = find_fates(today, pushed, next)
  Preview {
    next,
    ends_the_century: imagined.is_over(),
    fates,
    worths: worths(today, pushed, fates),
  }
}

fn find_fates(today: View, pushed: Map<Cell, Forces>, next: View) -> Map<Cell, Fate> {
  claim has_grounds(result, today, pushed, next)

  rivals = rival_cover(today.colonies, today.player)
  grown = pushed.filter((_, forces) => decade.winner(forces) == today.player).keys()
  covered = covered_by(today.colonies).union(Set.of(grown))
  left = covered_by(next.colonies)

  prove every cell: Cell { grown.has(cell) == is_grown(cell, today.player, pushed) }
  prove every cell: Cell { covered.has(cell) != is_left_bare(cell, today, pushed) }
  prove every cell: Cell {
    is_within_reach([cell], rivals) == is_beside_a_rival(cell, today.player, today.colonies)
  }

  var found = Map.of(
    grown,
    cell => (cell, if is_within_reach([cell], rivals) { Fate.contestable } else { Fate.grows }),
  )
  for cell in rivals.difference(left) {
    invariant has_grounds(found, today, pushed, next)

    found[cell] = :rival_crumbles
  }

  for plan in today.plans {
    invariant has_grounds(found, today, pushed, next)

    for cell, age in plan.colony.crust {
      invariant has_grounds(found, today, pushed, next)

      found[cell] = if not left.has(cell) {
        :crumbles
      } else if is_old(cell, age) and could_be_closed_in(cell, covered, rivals) {
        :may_crumble
      } else {
        :stays
      }
    }
  }

  found
}

// Whether the cell still touches bare rock, but only rock that a rival can reach.
fn could_be_closed_in(cell: Cell, covered: Set<Cell>, rivals: Set<Cell>) -> Bool {
  claim result
    == ((any next: Cell { adjoin(cell, next) and not covered.has(next) }) and every next: Cell {
      if adjoin(cell, next) and not covered.has(next) { is_within_reach([next], rivals) }
    })

  bare = neighbors(cell).filter(next => not covered.has(next))
  not bare.is_empty() and bare.all(next => is_within_reach([next], rivals))
}

fn worths(today: View, pushed: Map<Cell, Forces>, fates: Map<Cell, Fate>) -> List<Worth> {
  var found = List<Worth>()
  for each in numbered_stretches(today.plans) {
    if each.stretch.growth == 0 { continue }
    area = net_gain(reached_only_by(each.stretch, today.player, pushed), fates)
    found.push(Worth { stretch: each.number, area })
  }

  found
}

fn reached_only_by(stretch: Stretch, player: Player, pushed: Map<Cell, Forces>) -> List<Cell> {
  stretch.pushes()
    .filter(push => pushed.get(push.cell) is some(forces) and forces[player] == push.force)
    .map(push => push.cell)
}

// Resolving the decade again for each stretch would be too slow. Without these new cells, the ones
// that crumble beside them would touch bare rock, and nothing else would differ: a colony is only
// left with just its youngest cell if it had no room to grow.
fn net_gain(new: [Cell], fates: Map<Cell, Fate>) -> Int {
  beside = Set.of(new.flat_map(cell => copy neighbors(cell)[..]))
  new.size - beside.count(cell => fates.get(cell) is some(:crumbles))
}
