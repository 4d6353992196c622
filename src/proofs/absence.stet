// Proves that if a player is done when they go, the next decade can't end before its time while
// they're away. Nothing calls this code.
//
// Add an Event here for each new way to change a room.
part of room

pub type Event =
  | move(ClientId, Move)
  | join(ClientId, Name, key: Text)
  | resume(ClientId, key: Text)
  | disconnect(ClientId)
  | mark_unresponsive(ClientId)
  | mark_responsive(ClientId)
  | say(ClientId, Remark)
  | tick

// Whether the player is away, and is owed the whole of this decade, which may have yet to begin.
spec fn Room.owes(self, player: Player, decade: Int) -> Bool {
  game = @game else return false
  seat = @seats.get(player) else return false
  since = seat.tender.awaited_since() else return false
  if seat.is_done {
    game.decade == decade - 1
  } else {
    game.decade == decade and @deadline <= since + @turn_time
  }
}

pub fn Room.go_when_done(
  edit self,
  client: ClientId,
  is_closed: Bool,
  now: MonotonicTime,
) -> ProofOnly<Bool> {
  claim result

  player = @player(client)
  decade = @game?.decade else return proof_only(true)
  was_done = @seats[player].is_done
  if is_closed { @disconnect(client, now) } else { @mark_unresponsive(client, now) }
  proof_only(if was_done { @owes(player, decade + 1) })
}

// Whatever happens, the decade stays owed until its time runs out, the player's key is used, or
// their own connection responds.
pub fn Room.stay_away(edit self, player: Player, decade: Int, event: Event, now: MonotonicTime) {
  proved require @owes(player, decade) and decade <= decades

  spec had_begun = old @game is some(game) and game.decade == decade
  claim @owes(player, decade)
    or (had_begun and now >= old @deadline)
    or (event is :resume(_, key) and (old @seats)[player].is_opened_by(key))
    or (event is :mark_responsive(client) and (old @seats)[player].tender.client() == client)
  claim if had_begun and now < old @deadline { @deadline == old @deadline }
  claim if not had_begun and @game is some(game) and game.decade == decade {
    @deadline == now + @turn_time
  }

  _ = refusal(() => match event {
    :move(client, move) => @play(client, move, now)
    :join(client, name, key) => @join(client, name, key, now)
    :resume(client, key) => @resume(client, key, now)
    :disconnect(client) => @disconnect(client, now)
    :mark_unresponsive(client) => @mark_unresponsive(client, now)
    :mark_responsive(client) => @mark_responsive(client)
    :say(client, remark) => @speak(client, remark, now)
    :tick => @advance_if_due(now)
  })
}
