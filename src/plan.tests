import ./colony { covered_by }
import ./helpers { cells_named, patch }
import ./unfolded

fn spread(growth: Size) -> Text {
  pushes = Stretch { cells: cells_named("h8 i8 j8"), growth }.pushes()
  pushes.map(push => "{unfolded.name(push.cell)}={push.force}").join(" ")
}

test "growth is spread evenly over the cells that it can pay for" {
  expect spread(0) == ""
  expect spread(11) == "h8=11"
  expect spread(13) == "h8=7 i8=6"
  expect spread(18) == "h8=6 i8=6 j8=6"
  expect spread(32) == "h8=11 i8=11 j8=10"
}

test "a colony may spend its allowance and its savings, and no more" {
  spore = patch("i9", saved: 3)
  var plan = Plan(spore, covered_by([spore]))
  plan.assign(0, 8)
  expect plan.assign(1, 8) fails :too_much(7)
  expect plan.assign(1, 5) fails :too_little
  plan.assign(0, 15)
  expect plan.unspent() == 0
  plan.assign(0, 0)
  expect plan.unspent() == 15
}
