import ./colony { area }
import ./helpers { patch }
import ./orders { Order }

fn small_game() -> Game { Game([patch("i9"), patch("u9", owner: 1), patch("o9 p9")]) }

fn Game.growth(self, player: Player) -> List<Size> {
  @plans_of(player).flat_map(plan => plan.stretches.map(stretch => stretch.growth))
}

test "each player's stretches are numbered from 1, across their colonies" {
  var game = small_game()
  game.assign(0, [Order { stretch: 1 }, Order { stretch: 4, growth: 7 }])
  game.assign(1, [Order { stretch: 4 }])
  expect game.growth(0) == [12, 0, 0, 7, 0, 0, 0]
  expect game.growth(1) == [0, 0, 0, 6]
  expect game.assign(1, [Order { stretch: each(0, 5) }]) fails :no_such_stretch(_)
}

test "one command can move growth, and a refused one changes nothing" {
  var game = small_game()
  game.assign(1, [Order { stretch: 2 }])
  game.assign(1, [Order { stretch: 1 }, Order { stretch: 2, growth: 0 }])
  expect game.assign(1, [
    Order { stretch: 1, growth: 0 },
    Order { stretch: 3, growth: 9 },
  ]) fails :bad_amount(3, :too_much(8))
  expect game.growth(1) == [6, 0, 0, 0]
}

test "unspent growth is saved, and the game lasts ten decades" {
  var game = small_game()
  for _ in 0..10 {
    expect not game.is_over()
    _ = game.advance()
  }

  expect game.is_over()
  expect game.plans_of(1)[0].colony.saved == 80
  expect (area(game.colonies(), 0), area(game.colonies(), 1)) == (3, 1)
}
