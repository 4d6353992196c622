// Ends each decade whose time has run out.
part of hall

pub fn keep_time() {
  while tasks.sleep(1s) is :woke {
    for game in shared_state.read(Shared, hall => hall.due_games()) { time_out_alone(game) }
  }
}

// A panic here would otherwise end the server, and every other game with it.
fn time_out_alone(game: Name) {
  tasks.isolated(() => {
    shared_state.change(Shared, (hall, tx) => hall.time_out(edit tx, game))
  }) catch why {
    Log.line("ending the game {game}: {why}")
    shared_state.change(Shared, (hall, tx) => hall.cancel(edit tx, game))
  }
}

fn Hall.due_games(self) -> List<Name> {
  now = Clock.monotonic()
  @rooms.keys_where((_, room) => room.is_due(now))
}

// The players may have finished the game since the clock found it due.
fn Hall.time_out(edit self, edit tx: Tx, game: Name) {
  if @rooms.has(game) {
    @in_room(edit tx, game, room => room.advance_if_due(Clock.monotonic()))
  }
}

// This doesn't use `in_room`, or take a client for granted, since it mustn't meet the same panic.
fn Hall.cancel(edit self, edit tx: Tx, game: Name) {
  if not @rooms.has(game) { return }
  clients = @rooms.at(game).clients()
  @rooms.remove(game)
  for client in clients {
    @seating.remove(client)
    if @clients.has(client) {
      @tell(edit tx, client, "A fault in the server has ended this game.")
    }
  }
}
