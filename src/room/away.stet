// The two ways of going away: being disconnected, and being unresponsive.
part of room

pub fn Room.is_unresponsive(self, client: ClientId) -> Bool {
  @seats[@player(client)].tender is :unresponsive(_, _)
}

fn Room.who_is_away(self) -> List<Text> { those_away(@names(), @tenders()) }

pub fn Room.disconnect(edit self, client: ClientId, now: MonotonicTime) {
  claim identical(@game, old @game)

  player = @player(client)
  if @game is none { return @leave(player, now) }
  @last_departure = now
  if @seats[player].tender is :unresponsive(_, since) {
    @seats[player].tender = :disconnected(since)
  } else {
    @seats[player].tender = :disconnected(now)
    @give_notice(player, away_notice(@seats[player].name), now)
  }
}

// Counts a player as away while their connection stays open. That takes a long silence, so it can't
// be used for a flood, and the limit on notices mustn't hide it.
// allow(slow-guard): a room has at most four seats.
pub fn Room.mark_unresponsive(edit self, client: ClientId, now: MonotonicTime) {
  require not @is_unresponsive(client)

  // Going away like this costs a player neither their seat, their plan nor their mail.
  claim identical(self, Room { ..old self, seats: @seats, mail: @mail })
  spec silent = (old self).player(client)
  claim @seats == (old @seats).with_item_at(silent, Seat {
    ..(old @seats)[silent],
    tender: :unresponsive(client, now),
  })

  player = @player(client)
  @seats[player].tender = :unresponsive(client, now)
  @tell_everyone(away_notice(@seats[player].name))
}

pub fn Room.mark_responsive(edit self, client: ClientId) {
  claim identical(self, Room { ..old self, seats: @seats, mail: @mail })
  spec heard = (old self).player(client)
  claim @seats
    == (old @seats).with_item_at(heard, Seat { ..(old @seats)[heard], tender: :present(client) })

  player = @player(client)
  @seats[player].tender = :present(client)
  @tell_everyone(back_notice(@seats[player].name))
}
