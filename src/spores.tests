import ./colony { covered_by }

test "everyone starts with three spores, room around them and the same allowance" (
  players: PlayerCount,
  seed: u32,
) {
  var rng = random.new(seed)
  colonies = scatter(players, edit rng)
  covered = covered_by(colonies)
  expect covered.size == 3 * players
  for player in 0..players {
    own = colonies.filter(colony => colony.owner == player)
    expect own.map(colony => colony.allowance(covered)) == [12, 8, 8]
  }

  expect covered.all(a => covered.all(b => a == b or distance(a, b) >= 3))
}
