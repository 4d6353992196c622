import ./helpers { patch }

test "a bridge fuses a player's colonies over an edge, and leaves a rival's alone" {
  fused = fuse([
    patch("i5", saved: 3),
    patch("i7", saved: 4),
    patch("j6", owner: 1, saved: 5),
    patch("i6"),
  ])
  expect fused == [patch("j6", owner: 1, saved: 5), patch("i5 i6 i7", saved: 7)]
}

test "colonies that only meet at a corner stay apart" {
  expect fuse([patch("i9"), patch("j10")]).size == 2
  expect fuse([patch("i6"), patch("j7")]).size == 2
}
