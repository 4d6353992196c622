import random { Rng }
import ./colony { Colony, area }
import ./fusion
import ./helpers { cell_named, names_of, patch }
import ./orders { Order }

fn cells_with(fate: Fate, preview: Preview) -> Text {
  names_of(boulder.cells.filter(cell => preview.fates.get(cell) == fate))
}

test "what the rivals have planned is left out" {
  var game = Game([patch("i6"), patch("i8", owner: 1)])
  game.assign(0, [Order { stretch: 4 }])
  game.assign(1, [Order { stretch: 1, growth: 12 }])
  preview = Preview(game, 0)
  expect cells_with(:contestable, preview) == "i7"
  expect preview.next.colonies.map(colony => (colony.owner, colony.crust.size)) == [(0, 2), (1, 1)]
}

test "a cell may crumble only if it's old today, and rivals can reach all its bare rock" {
  rivals = patch("h8 i8 j8 h9 h10", owner: 1)
  far_side = patch("i11", owner: 1)
  for (age, others, fate) in [
    (3, [rivals, far_side], Fate.may_crumble),
    (2, [rivals, far_side], Fate.stays),
    (3, [patch("i8", owner: 1), far_side], Fate.stays),
  ] {
    preview = Preview(Game([patch("i9", age: age)] + others), 0)
    expect preview.fates.get(cell_named("i9")) == fate
  }
}

test "the youngest cell of a colony that's closed in stays, and the others crumble" {
  preview = Preview(
    Game([
      patch("i9 j9", age: 3),
      patch("i8 j8", owner: 1),
      patch("h9 h10 i10 j10 k10 k9", owner: 1),
    ]),
    0,
  )
  expect (cells_with(:stays, preview), cells_with(:crumbles, preview)) == ("i9", "j9")
}

// ## Random boulders

// Anything from a few spores to a full boulder, in patches or in specks, young or old.
fn random_game(edit rng: Rng) -> Game {
  (cover, players, max_age) = (rng.float(), 2 + rng.below(3), 1 + rng.below(12))
  var specks = List<Colony>(), owner: Player = 0
  mixing = rng.float().powi(3)
  for cell in boulder.cells {
    if rng.chance(mixing) { owner = rng.below(players) }
    if rng.chance(cover) {
      specks.push(Colony {
        ..Colony.of_one_cell(owner, cell, 1 + rng.below(max_age)),
        saved: rng.below(12),
      })
    }
  }

  var game = Game(fusion.fuse(specks))
  for player in 0..players { plan_at_random(edit game, player, edit rng) }
  game
}

fn plan_at_random(edit game: Game, player: Player, edit rng: Rng) {
  game.clear(player)
  zeal = rng.float()
  for stretch in 1..=game.plans_of(player).sum(plan => plan.stretches.size) {
    if rng.chance(zeal) {
      game.assign(player, [Order { stretch, growth: 6 + rng.below(20) }]) catch _ {}
    }
  }
}

fn after_rivals_rest(take game: Game) -> Game {
  for rival in 1..4 { game.clear(rival) }
  _ = game.advance()
  game
}

test "if the rivals rest, the decade ends as previewed" (seed: u32) {
  var rng = random.new(seed)
  game = random_game(edit rng)
  expect Preview(game, 0).next == after_rivals_rest(game).view(0)
}

test "whatever the rivals plan, the preview is the same, and each sure cell is kept" (seed: u32) {
  var rng = random.new(seed), game = random_game(edit rng)
  preview = Preview(game, 0)
  for _ in 0..5 {
    for rival in 1..4 { plan_at_random(edit game, rival, edit rng) }
    expect Preview(game, 0) == preview

    var after = copy game
    _ = after.advance()
    own = covered_by(after.colonies().filter(colony => colony.owner == 0))
    expect preview.fates.all((cell, fate) => own.has(cell) or not fate.is_sure())
  }
}

test "a stretch is worth the area that the decade would lack without it" (seed: u32) {
  var rng = random.new(seed)
  game = random_game(edit rng)
  whole = area(after_rivals_rest(game).colonies(), 0)
  var expected = List<Worth>()
  for index, stretch in game.plans_of(0).flat_map(plan => plan.stretches) {
    if stretch.growth == 0 { continue }
    var without = copy game
    without.assign(0, [Order { stretch: index + 1, growth: 0 }])
    lost = whole - area(after_rivals_rest(without).colonies(), 0)
    expected.push(Worth { stretch: index + 1, area: lost })
  }

  expect Preview(game, 0).worths == expected
}
