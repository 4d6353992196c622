import ./game { Game }
import ./helpers { cell_named, marks_on, patch }
import ./orders { Order }
import ./preview { Preview, Worth }
import ./report

test "`grow`, the list, the map and the worths agree on each number, even past a closed-in colony" {
  // The colonies come in this order, and the second has no stretches.
  rivals = "i2 h3 j3 i4".words().map(name => patch(name, owner: 1))
  var game = Game([patch("i9"), patch("i3"), patch("u9")] + rivals)
  (number, name) = each((1, "i8"), (4, "i10"), (5, "u8"), (8, "u10"))
  game.assign(0, [Order { stretch: number }])

  shown = report.briefing(game.view(0), ["ann", "bob"])
  expect shown.contains(" {number}: {name} =6") and shown.count(" =6") == 1
  expect marks_on(shown).get(cell_named(name)) == "{number}"[0]
  expect Preview(game, 0).worths == [Worth { stretch: number, area: 1 }]
}
