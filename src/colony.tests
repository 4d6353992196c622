import ./helpers { patch }

fn allowance_of_first(colonies: [Colony]) -> Int { colonies[0].allowance(covered_by(colonies)) }

test "a sunny edge pays 3, and a damp one 2" {
  expect allowance_of_first([patch("i9")]) == 12
  expect allowance_of_first([patch("o9")]) == 8
  expect allowance_of_first([patch("l9 m9")]) == 3 * 3 + 3 * 2
}

test "a shape earns the same when it's folded over an edge of the boulder" {
  expect allowance_of_first([patch(each("i9 j9 i10 j10", "i6 j6 i7 j7", "g2 g3 b7 c7"))]) == 24
}

test "an edge against lichen earns nothing, whoever owns it" {
  expect allowance_of_first([patch("i9"), patch("j9", owner: 1)]) == 9
  expect allowance_of_first([patch("g1", saved: 50), patch("x7 a7 g2 h2 h1", owner: 1)]) == 0
}

test "the edges around a hole earn too" {
  expect allowance_of_first([patch("h8 i8 j8 h9 j9 h10 i10 j10")]) == (12 + 4) * 3
}
