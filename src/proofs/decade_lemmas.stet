// Lemmas for decade.stet.
part of decade

// A player can only win a cell that's in a stretch of theirs.
pub proof fn is_won_from_a_stretch(lichen: Lichen, plans: [Plan]) {
  require is_won(lichen, plans)
  claim force(plans, lichen.owner, lichen.cell) > 0
  claim plans.any(plan => plan.colony.owner == lichen.owner and plan.offers(lichen.cell))

  prove force(plans, if lichen.owner == 0 { 1 } else { 0 }, lichen.cell) >= 0
}

spec fn are_apart(one: Colony, other: Colony) -> Bool {
  not one.overlaps(other) and not one.should_fuse_with(other)
}

proof fn pieces_stay_in_place(pieces: [Colony], whole: Colony, everyone: [Colony]) {
  require whole.is_one_patch(), are_patches(pieces), pieces.sum(piece => piece.saved) == whole.saved
  require every piece in pieces { piece.owner == whole.owner }
  require every lichen: Lichen {
    if lichen.is_in(pieces) { whole.has(lichen) }
  }

  require every lichen: Lichen {
    if whole.has(lichen) { lichen.is_in(everyone) }
  }

  claim keeps_savings([whole], pieces, everyone)
  claim every piece in pieces {
    every other: Colony {
      if are_apart(whole, other) or are_apart(other, whole) {
        are_apart(piece, other) and are_apart(other, piece)
      }
    }
  }

  covers_no_more(pieces, [whole])
  fusion.stays_on_one_side(whole, everyone)
  prove every piece in pieces { region.lies_as(piece.crust.keys(), whole.crust.keys()) } by {
    region.a_piece_lies_as_the_whole(piece.crust.keys(), whole.crust.keys())
  }
}
