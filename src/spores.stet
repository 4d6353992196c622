// Scatters the one-cell colonies that a game starts with.
import random { Rng }
import ./boulder { Cell, Climate, distance }
import ./colony { Colony, max_players }

pub type PlayerCount = Int where 2 <= it <= max_players

// Every player starts with a spore in each of these.
const climates: List<Climate> = [:sunny, :damp, :damp]

// Spores land at least this far apart while there's room.
const elbow_room = 5

pub fn scatter(players: PlayerCount, edit rng: Rng) -> List<Colony> {
  var taken = List<Cell>(), colonies = List<Colony>()
  for climate in climates {
    // The last spore to land has the least room, so that mustn't always be the same player's.
    for owner in rng.sample(List.filled_by(players, player => player), players) {
      cell = landing(climate, taken, edit rng)
      taken.push(cell)
      colonies.push(Colony { owner, crust: Map.of_pairs([(cell, 1)]) })
    }
  }

  colonies
}

fn landing(climate: Climate, taken: [Cell], edit rng: Rng) -> Cell {
  var candidates = boulder.cells.filter(cell => cell.face.climate == climate)
  rng.shuffle(edit candidates)
  candidates.max_by(cell => room(cell, taken)) else panic("each climate has cells")
}

fn room(cell: Cell, taken: [Cell]) -> Int {
  var nearest = elbow_room
  for spore in taken { nearest = min(nearest, distance(cell, spore)) }
  nearest
}
