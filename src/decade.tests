import ./helpers { cell_named, patch }

// Each order is a colony's index, the first cell of one of its stretches, and the growth for that.
fn after(colonies: [Colony], orders: [(Size, Str, Size)]) -> List<Colony> {
  var plans = colonies.map(colony => Plan(colony, covered_by(colonies)))
  for (index, name, growth) in orders {
    stretch = plans[index].stretches.find_where(each => each.cells[0] == cell_named(name))
    plans[index].assign(stretch else panic("no such stretch"), growth)
  }

  resolve(plans).colonies
}

fn owner_of(name: Str, colonies: [Colony]) -> Player? {
  colonies.first_where(colony => colony.crust.has(cell_named(name)))?.owner
}

test "the harder push takes a cell, a tie leaves it bare, and both sides pay" {
  rivals = [patch("i6"), patch("i8", owner: 1)]
  expect owner_of("i7", after(rivals, [(0, "i7", 7), (1, "i7", 6)])) == 0
  expect owner_of("i7", after(rivals, [(0, "i7", 7), (1, "i7", 8)])) == 1
  expect after(rivals, [(0, "i7", 7), (1, "i7", 7)])
    == [patch("i6", age: 2, saved: 5), patch("i8", owner: 1, age: 2, saved: 5)]
}

test "a player's colonies push together, and fuse through the cell that they win" {
  colonies = after(
    [patch("h9"), patch("j9"), patch("i8", owner: 1)],
    [(0, "i9", 6), (1, "i9", 6), (2, "i9", 11)],
  )
  expect colonies.map(each => (each.owner, each.crust.size, each.saved)).sorted()
    == [(0, 3, 12), (1, 1, 1)]
}

test "a rival may colonize a crumbled center" {
  crumbled = after([patch("h9 i9 j9 i10", age: 3), patch("i8", owner: 1)], [])
  expect owner_of("i9", crumbled) is none
  expect owner_of("i9", after(crumbled, [(3, "i9", 6)])) == 1
}
