// How a decade would end for one player if their plan were carried out, and every rival rested.
import ./boulder { Cell, neighbors }
import ./colony { Player, covered_by, is_within_reach, rival_cover }
import ./decade { Forces }
import ./decay { is_old }
import ./game { Game, View }

// What would become of a cell. All but the last are the player's own, or would be.
pub type Fate = grows | contestable | stays | may_crumble | crumbles | rival_crumbles

// Whether the cell ends up as the player's, whatever the rivals plan.
pub fn Fate.is_sure(self) -> Bool { self is :grows | :stays }

pub data Preview {
  next: View,  // what the player would see when the decade had passed
  ends_the_century: Bool,
  fates: Map<Cell, Fate>,
}

pub fn Preview.new(game: Game, player: Player) -> Preview {
  today = game.view(player)
  var imagined = game.with_rivals_resting(player)
  pushed = imagined.advance()
  next = imagined.view(player)
  Preview { next, ends_the_century: imagined.is_over(), fates: fates(today, pushed, next) }
}

fn fates(today: View, pushed: Map<Cell, Forces>, next: View) -> Map<Cell, Fate> {
  rivals = rival_cover(today.colonies, today.player)
  grown = pushed.keys()
  covered = covered_by(today.colonies).union(Set.of(grown))
  left = covered_by(next.colonies)

  var found = Map.of(
    grown,
    cell => (cell, if is_within_reach([cell], rivals) { Fate.contestable } else { Fate.grows }),
  )
  for cell in rivals.difference(left) { found[cell] = :rival_crumbles }
  for plan in today.plans {
    for cell, age in plan.colony.crust {
      found[cell] = if not left.has(cell) {
        :crumbles
      } else if is_old(cell, age) and could_be_closed_in(cell, covered, rivals) {
        :may_crumble
      } else {
        :stays
      }
    }
  }

  found
}

// Whether the cell still touches bare rock, but only rock that a rival can reach.
fn could_be_closed_in(cell: Cell, covered: Set<Cell>, rivals: Set<Cell>) -> Bool {
  bare = neighbors(cell).filter(next => not covered.has(next))
  not bare.is_empty() and bare.all(next => is_within_reach([next], rivals))
}
