import ./orders { Order }
import ./game { Game }
import ./helpers { patch }

const names: List<Text> = ["ann", "bob"]

fn standoff() -> Game { Game([patch("i9", age: 3, saved: 2), patch("k9", owner: 1)]) }

test "the map has old lichen in lower case, and each player's area" {
  picture = map(standoff().colonies(), names)
  expect picture.contains(" 9| .  .  .  .  .  . | .  .  a  .  B  . | ~")
  expect picture.ends_with("\nArea: ann (A) 1, bob (B) 1")
}

test "a player's map and plan number the stretches as orders do, and flag those a rival can reach" {
  var game = standoff()
  game.assign(0, [Order { stretch: 3, growth: 8 }])
  expect rim_map(game.view(0), names).contains("| .  2  a  3  B  . |")
  expect plans(game.view(0)) == """
    Colony at i9, 1 cell: 2 saved + 12 earned - 8 planned = 6 left
       1: i8                     2: h9                     3! j9 =8
       4: i10
    """
}

test "a summary ranks the pushes into each contested cell" {
  var before = standoff()
  before.assign(0, [Order { stretch: 1 }, Order { stretch: 3, growth: 8 }])
  before.assign(1, [Order { stretch: 2, growth: 9 }])
  var after = copy before
  pushed = after.advance()
  expect summary(before.colonies(), after.colonies(), pushed, names) == """
    Ten years pass.
      ann: 1 grown, 0 crumbled, now 1 colony
      bob: 1 grown, 0 crumbled, now 1 colony
    Contested cells:
      j9: B9 > A8
    """
}

test "the largest area wins, and equals tie" {
  expect verdict(standoff().colonies(), names)
    == "The century is over. ann and bob tie with 1 cell."
  expect verdict([patch("i9"), patch("k9 l9", owner: 1)], names)
    == "The century is over. bob wins with 2 cells."
}
