// Plays whole games against a slow model of README.md's rules. The model has no faces or seams: a
// cell is a spot in space. It takes only the stretches and their growth from the real game.
import random
import ./boulder { Cell }
import ./colony { Player }
import ./game { Game }
import ./helpers { marks_on }
import ./orders { Order }
import ./preview { Preview }
import ./report
import ./spores { PlayerCount }
import ./wild

// The boulder is the blocks from 0 to 5 on each axis, and a cell is the block of air just outside.
type Spot = (Int, Int, Int)

data Lichen { spot: Spot, owner: Int, age: Int }
data Patch { lichen: List<Lichen>, saved: Int }

fn spot(cell: Cell) -> Spot {
  Cell { face, row, column } = cell
  match face {
    :top => (column, -1, 5 - row)
    :west => (-1, row, 5 - column)
    :south => (column, row, -1)
    :east => (6, row, column)
    :north => (5 - column, row, 6)
    :under => (column, 6, row)
  }
}

const spots: List<Spot> = boulder.cells.map(spot)

const beside: Map<Spot, List<Spot>> =
  Map.of(spots, a => (a, spots.filter(b => share_an_edge(a, b))))

fn block_under(at: Spot) -> Spot { (at.0.clamp(0, 5), at.1.clamp(0, 5), at.2.clamp(0, 5)) }

fn share_an_edge(a: Spot, b: Spot) -> Bool {
  steps = (a.0 - b.0).abs() + (a.1 - b.1).abs() + (a.2 - b.2).abs()
  steps == 1 or (a != b and block_under(a) == block_under(b))
}

fn around(at: Spot) -> List<Spot> { beside.get(at) else panic("not on the boulder") }

fn is_sunny(at: Spot) -> Bool { [at.0, at.1, at.2].has(-1) }

fn bare_sides(at: Spot, all: [Lichen]) -> Int {
  around(at).count(next => all.all(each => each.spot != next))
}

fn income(patch: Patch, all: [Lichen]) -> Int {
  patch.lichen.sum(each => bare_sides(each.spot, all) * if is_sunny(each.spot) { 3 } else { 2 })
}

fn in_order(lichen: [Lichen]) -> List<Lichen> {
  spots.filter_map(at => lichen.first_where(each => each.spot == at))
}

fn groups(lichen: [Lichen]) -> List<List<Lichen>> {
  var rest = in_order(lichen), found = List<List<Lichen>>()
  while not rest.is_empty() {
    var group: List<Lichen> = [rest.remove(0)], done = 0
    while done < group.size {
      for next in around(group[done].spot) {
        at = rest.find_where(each => each.spot == next and each.owner == group[0].owner)
          else continue
        group.push(rest.remove(at))
      }

      done += 1
    }

    found.push(in_order(group))
  }

  found
}

fn new_lichen(game: Game) -> List<Lichen> {
  var forces = Map<Spot, [Int; 4]>()
  for plan in game.plans {
    for stretch in plan.stretches {
      reached = stretch.cells.first_items(stretch.growth / 6)
      for dealt in 0..stretch.growth {
        forces.get_or_insert(spot(reached[dealt % reached.size]), [0; 4])[plan.colony.owner] += 1
      }
    }
  }

  forces.filter_map((at, by_player) => {
    owner = try by_player.find_where(force => by_player.count(other => other >= force) == 1)
    Lichen { spot: at, owner, age: 0 }
  })
}

fn Lichen.is_old(self) -> Bool {
  @age >= if is_sunny(@spot) { 3 } else { 5 }
}

fn broken(whole: Patch, all: [Lichen]) -> List<Patch> {
  var living = whole.lichen.filter(each => bare_sides(each.spot, all) > 0 or not each.is_old())
  if living.is_empty() { living.push(whole.lichen.sorted_by(each => each.age)[0]) }

  var pieces =
    groups(living).map(lichen => Patch { lichen, saved: whole.saved * lichen.size / living.size })
  pieces.sort_by(piece => -piece.lichen.size)
  while pieces.sum(piece => piece.saved) < whole.saved { pieces[0].saved += 1 }
  pieces
}

fn patches(game: Game) -> List<Patch> {
  game.colonies().map(colony => Patch {
    lichen: in_order(colony.crust.map((cell, age) => Lichen {
      spot: spot(cell),
      owner: colony.owner,
      age,
    })),
    saved: colony.saved,
  })
}

fn predicted(game: Game) -> List<Patch> {
  var before = patches(game)
  standing = before.flat_map(patch => patch.lichen)
  for index, plan in game.plans {
    before[index].saved += income(before[index], standing) - plan.stretches.sum(each => each.growth)
  }

  all = standing + new_lichen(game)
  var after = groups(all).flat_map(lichen => {
    saved = before.filter(patch => lichen.has(patch.lichen[0])).sum(patch => patch.saved)
    broken(Patch { lichen, saved }, all)
  })

  for edit patch in after {
    for edit each in patch.lichen { each.age += 1 }
  }

  after
}

test "whole games agree with the model" (players: PlayerCount, seed: u32) {
  var rng = random.new(seed), game = Game(spores.scatter(players, edit rng))
  while not game.is_over() {
    for player in 0..players {
      // Odd orders and idle decades leave uneven pushes, and savings to divide.
      for _ in 0..4 {
        game.assign(player, [Order { stretch: rng.below(20), growth: rng.below(40) }]) catch _ {}
      }

      if rng.chance(0.75) { wild.tend(edit game, player, edit rng) }
    }

    expected = predicted(game)
    _ = game.advance()
    actual = patches(game)
    expect actual.sorted_by(patch => patch.lichen[0].spot)
      == expected.sorted_by(patch => patch.lichen[0].spot)
  }
}

// ## Previews

fn lichen_at(at: Spot, all: [Lichen]) -> Lichen? { all.first_where(each => each.spot == at) }

// The map of a preview, for a game in which only this player has planned anything.
fn previewed_marks(game: Game, player: Player) -> List<u8> {
  today = patches(game).flat_map(patch => patch.lichen)
  grown = today + new_lichen(game)
  after = predicted(game).flat_map(patch => patch.lichen)
  near_rivals =
    Set.of(today.filter(each => each.owner != player).flat_map(each => around(each.spot)))
  spots.map(at => {
    left = lichen_at(at, after)
    now = lichen_at(at, today) else {
      if left is none {
        return if is_sunny(at) { '.' } else { '~' }
      }

      return if near_rivals.has(at) { '!' } else { '+' }
    }

    aged = left else return if now.owner == player { '*' } else { '-' }
    bare = around(at).filter(next => lichen_at(next, grown) is none)
    if now.owner == player
        and now.is_old()
        and bare.size > 0
        and bare.all(next => near_rivals.has(next)) {
      return '?'
    }

    (if aged.is_old() { "abcd" } else { "ABCD" })[aged.owner]
  })
}

test "previews of whole games agree with the model" (players: PlayerCount, seed: u32) {
  var rng = random.new(seed), game = Game(spores.scatter(players, edit rng))
  names = List.filled_by(players, player => "p{player}")
  while not game.is_over() {
    viewer = rng.below(players)
    wild.tend(edit game, viewer, edit rng)
    expected = previewed_marks(game, viewer)
    for player in 0..players {
      if player != viewer { wild.tend(edit game, player, edit rng) }
    }

    shown = report.preview(Preview(game, viewer), names, is_trial: false)
    expect marks_on(shown).values() == expected

    (grown, crumbled) =
      (expected.count(mark => mark is '+' | '!'), expected.count(mark => mark == '*'))
    sure = expected.count(mark => mark == '+' or mark.lower_ascii() == "abcd"[viewer])
    expect shown.contains("rest: {grown} grown, {crumbled} crumbled. You're sure of {sure} cell")
    _ = game.advance()
  }
}
