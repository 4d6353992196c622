// Lemmas for secrecy.stet and secrecy_moves.stet.
part of room

spec fn names_of(seats: [Seat]) -> [Text] {
  opaque
  seats.map(seat => seat.name)
}

spec fn done_names_of(seats: [Seat]) -> [Text] {
  opaque
  seats.filter(seat => seat.is_done).map(seat => seat.name)
}

spec fn tenders_of(seats: [Seat]) -> [Tender] {
  opaque
  seats.map(seat => seat.tender)
}

proof fn names_ignore_keys(seats: [Seat], others: [Seat]) {
  about names_of(seats), names_of(others)
  claim if seats_look_alike(seats, others) { names_of(seats) == names_of(others) }
}

proof fn done_names_ignore_keys(seats: [Seat], others: [Seat]) {
  about done_names_of(seats), done_names_of(others)
  claim if seats_look_alike(seats, others) { done_names_of(seats) == done_names_of(others) }

  if seats_look_alike(seats, others) and not seats.is_empty() {
    done_names_ignore_keys(seats[..seats.size - 1], others[..others.size - 1])
  }
}

proof fn tenders_ignore_keys(seats: [Seat], others: [Seat]) {
  about tenders_of(seats), tenders_of(others)
  claim if seats_look_alike(seats, others) { tenders_of(seats) == tenders_of(others) }
}

proof fn Worlds.views_agree(self) {
  require games_look_alike(@one.game, @other.game, @hidden)
  claim if @one.game is some(game) and @other.game is some(other) {
    every player: Player {
      player == @hidden or identical(game.view(player), other.view(player))
    }
  }
}
