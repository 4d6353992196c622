// Scatters the one-cell colonies that a game starts with.
import random { Rng }
import ./boulder { Cell, Climate, Face, distance, side }
import ./colony { Colony, are_patches, is_bare, max_players }

pub type PlayerCount = Int where 2 <= it <= max_players

// Every player starts with a spore in each of these.
const climates: List<Climate> = [:sunny, :damp, :damp]

// Spores land at least this far apart while there's room.
const elbow_room = 5

pub fn scatter(players: PlayerCount, edit rng: Rng) -> List<Colony> {
  claim are_patches(result)

  var taken = List<Cell>(), colonies = List<Colony>()
  for round, climate in climates {
    invariant taken.size <= round * max_players and have_landed_on(taken, colonies)

    // The last spore to land has the least room, so that mustn't always be the same player's.
    for turn, owner in rng.sample(List.filled_by(players, player => player), players) {
      invariant taken.size <= round * max_players + turn and have_landed_on(taken, colonies)

      cell = landing(climate, taken, edit rng)
      taken.push(cell)
      colonies.push(Colony.of_one_cell(owner, cell, 1))
    }
  }

  colonies
}

spec fn have_landed_on(taken: [Cell], colonies: [Colony]) -> Bool {
  are_patches(colonies) and every cell: Cell { is_bare(cell, colonies) or taken.has(cell) }
}

fn landing(climate: Climate, taken: [Cell], edit rng: Rng) -> Cell {
  proved require taken.size < side * side
  claim not taken.has(result)

  proof boulder.every_cell_is_listed()
  proof has_a_free_cell(if climate is :sunny { :top } else { :under }, taken)
  var candidates = boulder.cells.filter(cell => cell.face.climate == climate)
  prove candidates.any(cell => not taken.has(cell))
  rng.shuffle(edit candidates)
  candidates.max_by(cell => room(cell, taken)) else panic("each climate has cells")
}

proof fn has_a_free_cell(face: Face, taken: [Cell]) {
  require taken.size < side * side
  claim any cell: Cell { cell.face == face and not taken.has(cell) }

  cells = range_list(0, side * side).map(at => Cell { face, row: at / side, column: at % side })
  if cells.all(cell => taken.has(cell)) { pigeonhole(cells, cell => cell, taken) }
}

fn room(cell: Cell, taken: [Cell]) -> Int {
  claim (result > 0) == not taken.has(cell)

  var nearest = elbow_room
  for spore in taken { nearest = min(nearest, distance(cell, spore)) }
  nearest
}
