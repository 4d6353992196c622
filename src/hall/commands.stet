// Carries out a client's commands. Those that are about one game go on to its room.
part of hall

const max_games_listed = 50

pub fn Hall.run(edit self, edit tx: Tx, client: ClientId, command: Command) {
  match command {
    :help => @tell(edit tx, client, manual.help)
    :rules => @tell(edit tx, client, manual.rules())
    :games => @tell(edit tx, client, @open_games())
    :map => @tell(edit tx, client, @map(client) else unfolded.draw(unfolded.bare_mark))
    :preview(trial) => @tell(edit tx, client, @preview(client, trial))
    :say(remark) => @speak(edit tx, client, remark)
    :quit => @dismiss(edit tx, client)
    :join(game, name) => @join(edit tx, client, game, name)
    :resume(game, key) => @resume(edit tx, client, game, key)
    :move(move) => @play(edit tx, client, move)
  }
}

fn Hall.play(edit self, edit tx: Tx, client: ClientId, move: Move) {
  // `Room.play` requires that the client isn't unresponsive. They were heard from when this line
  // was read, but on a busy server that may have been a while ago.
  @hear_from(edit tx, client)
  game = @seating.get(client) else fail Refusal.not_seated
  @in_room(edit tx, game, room => room.play(client, move, Clock.monotonic()))
}

fn Hall.map(self, client: ClientId) -> Text? { @rooms.at(try @seating.get(client)).map() }

fn Hall.preview(self, client: ClientId, trial: [Order]) -> Text {
  game = @seating.get(client) else fail Refusal.not_seated
  @rooms.at(game).preview(client, trial)
}

fn Hall.speak(edit self, edit tx: Tx, client: ClientId, remark: Remark) {
  game = @seating.get(client) else fail Refusal.not_seated
  listeners = @rooms.at(game).clients()
  if not listeners.all(each => slow_clients.can_take_more_talk(@outbox(each).talk_size)) {
    fail Refusal.listener_behind
  }

  @in_room(edit tx, game, room => room.speak(client, remark, Clock.monotonic()))
}

fn Hall.open_games(self) -> Text {
  open = @rooms.keys_where((_, room) => room.is_open()).sorted()
  if open.is_empty() {
    return "No game is waiting for players. `join GAME NAME` makes one."
  }

  var lines = open.first_items(max_games_listed).map(game => "{game}: {@rooms.at(game).roster()}")
  if open.size > lines.size { lines.push("and {open.size - lines.size} more") }
  lines.join("\n")
}

fn Hall.join(edit self, edit tx: Tx, client: ClientId, game: Name, name: Name) {
  if @seating.has(client) { fail Refusal.already_seated }
  if not @rooms.has(game) { @add_room(game, @clients.at(client).address) }
  key = codec.hex(Random.bytes(16))
  @in_room(edit tx, game, room => room.join(client, name, key, Clock.monotonic()))
  @tell(
    edit tx,
    client,
    "Wait for others or add a `bot`, and then `start`. If you're cut off after that:",
  )
  @tell(edit tx, client, "  resume {game} {key}")
}

fn Hall.resume(edit self, edit tx: Tx, client: ClientId, game: Name, key: Str) {
  // A finished game's key opens no seat, even in a new game of the same name.
  claim if (old @results).find(game, key) is not none {
    identical(self, Hall { ..old self, clients: @clients })
      and differ_only_in_outboxes(@clients, old @clients)
  }

  if @seating.has(client) { fail Refusal.already_seated }
  if @results.find(game, key) is some(text) { return @tell(edit tx, client, text) }
  if not @rooms.has(game) { fail Refusal.no_such_seat }
  @in_room(edit tx, game, room => room.resume(client, key, Clock.monotonic()))
}
