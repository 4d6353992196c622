import ./helpers { cell_named, names_of }

fn around(name: Str) -> Text { names_of(neighbors(cell_named(name))) }

test "neighbors follow the folds of the printed map" {
  expect around("i9") == "i8 i10 h9 j9"
  expect around("g7") == "g6 g8 f7 h7"
  expect around("g1") == "x7 g2 a7 h1"
  expect around("l2") == "l1 l3 k2 q7"
  expect around("x12") == "x11 g18 w12 a12"
  expect around("l14") == "l13 l15 k14 n12"
}
