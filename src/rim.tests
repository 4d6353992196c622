import ./colony { covered_by }
import ./helpers { names_of, patch }

fn rim_of_first(colonies: [Colony]) -> List<Text> {
  stretches(colonies[0], covered_by(colonies)).map(run => names_of(run))
}

test "a spore has a stretch in each open direction" {
  expect rim_of_first([patch("i9")]) == ["i8", "h9", "j9", "i10"]
  expect rim_of_first([patch("i9"), patch("j9", owner: 1)]) == ["i8", "h9", "i10"]
}

test "a stretch runs on over an edge of the boulder" {
  expect rim_of_first([patch("i7 j7 i8 j8")]) == ["i6 j6", "h7 h8", "k7 k8", "i9 j9"]
  expect rim_of_first([patch("i6 j6 i7 j7")]) == ["i5 j5", "h6 h7", "k6 k7", "i8 j8"]
}

test "each bare cell beside a colony is in one short, unbroken stretch" (
  own: List<Cell>,
  rival: List<Cell>,
) {
  covered = Set.of(own + rival)
  runs = stretches(Colony { owner: 0, crust: Map.of(own, cell => (cell, 1)) }, covered)
  for cell in boulder.cells {
    is_reachable = not covered.has(cell) and own.any(mine => distance(mine, cell) == 1)
    expect runs.sum(run => run.count(each => each == cell)) == if is_reachable { 1 } else { 0 }
  }

  for run in runs {
    expect 1 <= run.size <= 4
    for at in 1..run.size { expect meet(run[at - 1], run[at]) }
  }
}
