import ./game { Game }
import ./helpers { names_of, patch }

fn choices(game: Game, seed: u32) -> List<Text> {
  own = game.plans_of(0)
  choose(game.view(0), random.new(seed)).0
    .map(order => names_of(own[0].stretches[order.stretch - 1].cells))
}

test "wild lichen heads for the sun" (seed: u32) {
  expect choices(Game([patch("m9")]), seed) == ["l9"]
}

test "it spends only what's left, and leaves planned stretches alone" (seed: u32) {
  var game = Game([patch("i9")])
  game.assign(0, [Order { stretch: 1 }])
  chosen = choices(game, seed)
  expect chosen.size == 1 and chosen != ["i8"]
}
