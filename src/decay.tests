import ./colony { covered_by }
import ./helpers { cell_named, names_of, patch }

// The cells and savings of each piece that's left of the first colony.
fn remains(colonies: [Colony]) -> List<Text> {
  crumble(colonies[0], covered_by(colonies)).map(piece => {
    "{names_of(piece.cells().sorted_by(cell => cell.index()))}: {piece.saved}"
  })
}

test "a cross loses its old center, and its arms divide the savings" {
  expect remains([patch("i8 h9 i9 j9 i10", age: 3, saved: 11)])
    == ["i8: 5", "h9: 2", "j9: 2", "i10: 2"]
}

test "a center is old at three decades in the sun, and five in the damp" {
  expect remains([patch("i8 h9 i9 j9 i10", age: 2)]).size == 1
  expect remains([patch("o8 n9 o9 p9 o10", age: 4)]).size == 1
  expect remains([patch("o8 n9 o9 p9 o10", age: 5)]).size == 4
}

test "a rival can pinch an old strand in two, and the pieces share by area" {
  strand = patch("e9 f9 g9 h9 i9", age: 3, saved: 9)
  expect remains([strand, patch("h8", owner: 1), patch("h10", owner: 1)])
    == ["e9 f9 g9: 7", "i9: 2"]
}

test "arms that meet around a corner of the boulder stay together" {
  expect remains([patch("g7 g6 f7 h7 g8", age: 3, saved: 4)]) == ["g6 f7: 2", "h7: 1", "g8: 1"]
}

test "a smothered colony keeps its youngest cell and all its savings" {
  var smothered = patch("i9 j9", age: 5, saved: 7)
  smothered.crust[cell_named("j9")] = 3
  expect remains([smothered, patch("h9 i8 j8 k9 i10 j10", owner: 1)]) == ["j9: 7"]
}
