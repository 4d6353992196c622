// Proves what a preview promises. In each proof, `later` is the game when its decade ends. The
// player has kept their plan, and the rivals may have changed theirs. Nothing calls this code.
part of preview

// If the rivals rest, the player is left with just the boulder and the colonies that they
// previewed.
pub fn ends_as_previewed(game: Game, player: Player, take later: Game) -> ProofOnly<Bool> {
  proved require later.looks_the_same_to(player, game) and later.has_resting_rivals(player)
  claim result

  preview = Preview(game, player)
  proof rest_leaves_no_secrets(later, game.with_rivals_resting(player), player)
  _ = later.advance()
  proof_only(
    identical(preview.next, later.view(player)) and preview.ends_the_century == later.is_over()
  )
}

// No part of a preview depends on a rival's plan.
pub proof fn hides_rivals_plans(one: Game, other: Game, player: Player) {
  require one.looks_the_same_to(player, other)
  claim if Preview(one, player) returns shown and Preview(other, player) returns other_shown {
    identical(shown, other_shown)
  }

  rest_leaves_no_secrets(one.with_rivals_resting(player), other.with_rivals_resting(player), player)
}
