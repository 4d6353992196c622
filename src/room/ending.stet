// What's kept of a game after its century.
part of room

// What the players were told at the end, and the seats as they then stood.
pub type Ending { pub readonly maker: Address, pub readonly text: Text, seats: List<Seat> }

pub fn Ending.is_shown_by(self, key: Str) -> Bool { seat_opened_by(key, @seats) is not none }

// A game that everyone left has no ending, even if its time ran out as the last of them did.
pub fn Room.ending(self) -> Ending? {
  // Just the keys that are good at the end will show it.
  claim every key: Text {
    (result is some(ending) and ending.is_shown_by(key))
      == (@game is some(game) and game.is_over() and @seats.any(seat => seat.is_opened_by(key)))
  }

  game = try @game
  if not game.is_over() or @has_only_bots() { return none }
  Ending { maker: @maker, text: report.ending(game.colonies(), @names()), seats: @seats }
}
