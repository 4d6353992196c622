import ./helpers { cell_named, names_of, patch }
import ./orders { Order }

fn cells_with(fate: Fate, preview: Preview) -> Text {
  names_of(boulder.cells.filter(cell => preview.fates.get(cell) == fate))
}

test "what the rivals have planned is left out" {
  var game = Game([patch("i6"), patch("i8", owner: 1)])
  game.assign(0, [Order { stretch: 4 }])
  game.assign(1, [Order { stretch: 1, growth: 12 }])
  preview = Preview(game, 0)
  expect cells_with(:contestable, preview) == "i7"
  expect preview.next.colonies.map(colony => (colony.owner, colony.crust.size)) == [(0, 2), (1, 1)]
}

test "a cell may crumble only if it's old today, and rivals can reach all its bare rock" {
  rivals = patch("h8 i8 j8 h9 h10", owner: 1)
  far_side = patch("i11", owner: 1)
  for (age, others, fate) in [
    (3, [rivals, far_side], Fate.may_crumble),
    (2, [rivals, far_side], Fate.stays),
    (3, [patch("i8", owner: 1), far_side], Fate.stays),
  ] {
    preview = Preview(Game([patch("i9", age: age)] + others), 0)
    expect preview.fates.get(cell_named("i9")) == fate
  }
}

test "the youngest cell of a colony that's closed in stays, and the others crumble" {
  preview = Preview(
    Game([
      patch("i9 j9", age: 3),
      patch("i8 j8", owner: 1),
      patch("h9 h10 i10 j10 k10 k9", owner: 1),
    ]),
    0,
  )
  expect (cells_with(:stays, preview), cells_with(:crumbles, preview)) == ("i9", "j9")
}
