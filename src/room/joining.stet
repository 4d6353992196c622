// Taking a seat, getting it back, and giving it up.
part of room

pub fn Room.join(edit self, client: ClientId, name: Name, key: Str, now: MonotonicTime) {
  claim identical(@game, old @game)
  claim if succeeds {
    @seats == old @seats + [Seat { name, tender: :present(client), key }]
  }

  @add_seat(Seat { name, tender: :present(client), key })
  @give_notice(@seats.size - 1, @arrival(name), now)
  @mail.append(@who_is_away().map(other => Letter { to: client, text: away_notice(other) }))
}

pub fn Room.resume(edit self, client: ClientId, key: Str, now: MonotonicTime) {
  claim succeeds == (old @seats).any(seat => seat.is_opened_by(key))

  // The client gets a seat that has this key. Every other seat stays as it was, and so does the
  // game.
  claim if succeeds {
    @seats.any(seat => seat.is_opened_by(key) and seat.tender == :present(client))
  } else {
    identical(self, old self)
  }

  claim @seats.size == old @seats.size and identical(@game, old @game)
  claim every player, seat in old @seats {
    @seats[player] == seat
      or (seat.is_opened_by(key) and @seats[player] == Seat { ..seat, tender: :present(client) })
  }

  player = seat_opened_by(key, @seats) else fail Refusal.no_such_seat
  @reseat(player, client, now)
  @catch_up(player, now)
}

fn Room.reseat(edit self, player: Player, client: ClientId, now: MonotonicTime) {
  claim identical(self, Room { ..old self, seats: @seats, mail: @mail, notices: @notices })
  claim player < old @seats.size
    and @seats == (old @seats).with_item_at(player, Seat {
      ..(old @seats)[player],
      tender: :present(client),
    })

  // The server may not have noticed yet that the old connection is dead.
  @tell(player, "Another connection has taken over your seat.")
  @seats[player].tender = :present(client)
  @give_notice(player, back_notice(@seats[player].name), now)
}

// Tells a player who has come back where the decade stands.
fn Room.catch_up(edit self, player: Player, now: MonotonicTime) {
  claim identical(self, Room { ..old self, mail: @mail })

  game = @game else return
  @tell(player, recap(game.view(player), game.decade, @names(), @who_is_done(), @deadline - now))
}

// A person's name can't have a hyphen, so it never clashes with a bot's.
fn Room.add_bot(edit self) {
  name = "wild-{@seats.count(seat => seat.tender is :wild) + 1}"
  @add_seat(Seat { name, tender: :wild })
  @tell_everyone(@arrival(name))
}

fn Room.add_seat(edit self, seat: Seat) {
  proved require if seat.tender is :wild { seat.key is none }

  if @game is not none { fail Refusal.already_started }
  if @seats.size == max_players { fail Refusal.game_full }
  if @names().has(seat.name) { fail Refusal.name_taken }
  @seats.push(seat)
}

fn Room.arrival(self, name: Str) -> Text { "{name} joins. Players: {@roster()}." }

fn Room.leave(edit self, player: Player, now: MonotonicTime) {
  @last_departure = now
  farewell = "{@seats[player].name} leaves."
  if @game is none {
    @give_notice(player, farewell, now)
    _ = @seats.remove(player)

    // The players who move up keep their voices, and this one is the last to be given out again.
    for later in player + 1..max_players { @voices.swap(later - 1, later) }
  } else {
    @tell_everyone(farewell)
    @seats[player] = Seat { name: @seats[player].name, tender: :wild }
    @tell_everyone("Their lichen grows wild from now on.")
  }
}
