// All that the connections share: the rooms, the results, and an outbox for each client. A change
// runs on a draft, so a command that's refused partway leaves nothing behind.
import codec
import shared_state { SharedState, Table, Tx, Visitor }
import tasks
import ./command { Command, Name, Refusal, Remark }
import ./crowding
import ./manual
import ./orders { Order }
import ./outbox { Outbox }
import ./results { Results }
import ./room { Address, ClientId, Room, TurnTime }
import ./slow_clients
import ./unfolded

const max_games_listed = 50
const max_results = 1000

const outbox_changed = tasks.Notify.new()

pub shared port Shared = SharedState<Hall>

pub type Hall {
  turn_time: TurnTime,
  max_deserted: Size = 1000,
  addresses: Table<ClientId, Address> = Table(),
  outboxes: Table<ClientId, Outbox> = Table(),
  last_heard: Table<ClientId, MonotonicTime> = Table(),
  rooms: Table<Name, Room> = Table(),
  seating: Table<ClientId, Name> = Table(),  // `in_room` keeps this in step with the rooms' seats.
  results: Results = Results(max_results),
  connections_seen: Int = 0,
}

fn Hall.visit_tables(edit self, edit visitor: Visitor) {
  @addresses.visit(edit visitor)
  @outboxes.visit(edit visitor)
  @last_heard.visit(edit visitor)
  @rooms.visit(edit visitor)
  @seating.visit(edit visitor)
  @results.visit_tables(edit visitor)
}

pub fn new(turn_time: TurnTime) -> SharedState<Hall> {
  shared_state.new(Hall { turn_time }, Hall.visit_tables)
}

// ## Connections

pub fn Hall.connect(edit self, address: Address) -> ClientId {
  @connections_seen += 1
  client = ClientId(@connections_seen)
  @addresses.put(client, address)
  @outboxes.put(client, Outbox {})
  @last_heard.put(client, Clock.monotonic())
  client
}

pub fn Hall.disconnect(edit self, edit tx: Tx, client: ClientId) {
  if @seating.get(client) is some(game) {
    @in_room(edit tx, game, room => room.disconnect(client, Clock.monotonic()))
  }

  @addresses.remove(client)
  @outboxes.remove(client)
  @last_heard.remove(client)
}

// The client has sent something, or taken some of their output.
pub fn Hall.hear_from(edit self, edit tx: Tx, client: ClientId) {
  @last_heard.put(client, Clock.monotonic())
  if @seating.get(client) is some(game) and @rooms.at(game).is_away(client) {
    @in_room(edit tx, game, room => room.regain_touch(client))
  }
}

// The client has had output to take ever since that time.
pub fn Hall.check_on(edit self, edit tx: Tx, client: ClientId, untaken_since: MonotonicTime) {
  now = Clock.monotonic()
  if not slow_clients.is_unresponsive(untaken_since, @last_heard.at(client), now) { return }
  if @seating.get(client) is some(game) and not @rooms.at(game).is_away(client) {
    @in_room(edit tx, game, room => room.lose_touch(client, now))
  }
}

// This is woken when the client's outbox changes.
pub fn doorbell(client: ClientId) -> tasks.Notify { outbox_changed.derive(Int(client)) }

pub fn Hall.has_output(self, client: ClientId) -> Bool { @outboxes.at(client).text != "" }

pub fn Hall.backlog(self, client: ClientId) -> Int { @outboxes.at(client).backlog() }

pub fn Hall.is_dismissed(self, client: ClientId) -> Bool { @outboxes.at(client).is_dismissed }

pub fn Hall.take_outbox(edit self, client: ClientId) -> Outbox {
  edit outbox = @outboxes.at_to_edit(client)
  replace(edit outbox, Outbox { is_dismissed: outbox.is_dismissed })
}

pub fn Hall.tell(edit self, edit tx: Tx, client: ClientId, text: Str, is_talk: Bool = false) {
  @outboxes.at_to_edit(client).add(text, is_talk)
  tx.wake_all(doorbell(client))
}

pub fn Hall.dismiss(edit self, edit tx: Tx, client: ClientId) {
  @tell(edit tx, client, "Goodbye.")
  @outboxes.at_to_edit(client).is_dismissed = true
}

// ## Commands

pub fn Hall.run(edit self, edit tx: Tx, client: ClientId, command: Command) {
  match command {
    :help => @tell(edit tx, client, manual.help)
    :rules => @tell(edit tx, client, manual.rules())
    :games => @tell(edit tx, client, @open_games())
    :map => @tell(edit tx, client, @map(client) else unfolded.draw(unfolded.bare_mark))
    :preview(trial) => @tell(edit tx, client, @preview(client, trial))
    :say(remark) => @speak(edit tx, client, remark)
    :quit => @dismiss(edit tx, client)
    :join(game, name) => @join(edit tx, client, game, name)
    :resume(game, key) => @resume(edit tx, client, game, key)
    :move(move) => {
      @hear_from(edit tx, client)  // On a busy server, this line may have been read a while ago.
      game = @seating.get(client) else fail Refusal.not_seated
      @in_room(edit tx, game, room => room.play(client, move, Clock.monotonic()))
    }
  }
}

fn Hall.map(self, client: ClientId) -> Text? { @rooms.at(try @seating.get(client)).map() }

fn Hall.preview(self, client: ClientId, trial: [Order]) -> Text {
  game = @seating.get(client) else fail Refusal.not_seated
  @rooms.at(game).preview(client, trial)
}

fn Hall.speak(edit self, edit tx: Tx, client: ClientId, remark: Remark) {
  game = @seating.get(client) else fail Refusal.not_seated
  listeners = @rooms.at(game).clients()
  if not listeners.all(each => slow_clients.can_take_more_talk(@outboxes.at(each).talk_size)) {
    fail Refusal.listener_behind
  }

  @in_room(edit tx, game, room => room.speak(client, remark, Clock.monotonic()))
}

fn Hall.open_games(self) -> Text {
  open = @rooms.keys_where((_, room) => room.is_open()).sorted()
  if open.is_empty() {
    return "No game is waiting for players. `join GAME NAME` makes one."
  }

  var lines = open.first_items(max_games_listed).map(game => "{game}: {@rooms.at(game).roster()}")
  if open.size > lines.size { lines.push("and {open.size - lines.size} more") }
  lines.join("\n")
}

fn Hall.join(edit self, edit tx: Tx, client: ClientId, game: Name, name: Name) {
  if @seating.has(client) { fail Refusal.already_seated }
  if not @rooms.has(game) { @add_room(game, @addresses.at(client)) }
  key = codec.hex(Random.bytes(16))
  @in_room(edit tx, game, room => room.join(client, name, key, Clock.monotonic()))
  for other in @rooms.at(game).who_is_away() { @tell(edit tx, client, "{other} is away.") }
  @tell(
    edit tx,
    client,
    "Wait for others or add a `bot`, and then `start`. If you're cut off after that:",
  )
  @tell(edit tx, client, "  resume {game} {key}")
}

fn Hall.add_room(edit self, game: Name, maker: Address) {
  if @game_to_drop() is some(dropped) { @rooms.remove(dropped) }
  @rooms.put(game, Room(@turn_time, maker, Random.bytes(8).load_le64(0), Clock.monotonic()))
}

// The listener's limit on connections bounds the games that have someone in them, but a deserted
// one holds no connection.
fn Hall.game_to_drop(self) -> Name? {
  deserted = @rooms.keys_where((_, room) => room.is_deserted())
  if deserted.size < @max_deserted { return none }

  departures = deserted.map(game => (@rooms.at(game).maker, @rooms.at(game).last_departure))
  deserted[try crowding.first_to_go(departures)]
}

fn Hall.resume(edit self, edit tx: Tx, client: ClientId, game: Name, key: Str) {
  // A finished game's key opens no seat, even in a new game of the same name.
  claim if (old @results).find(game, key) is not none {
    identical(self, Hall { ..old self, outboxes: @outboxes })
  }

  if @seating.has(client) { fail Refusal.already_seated }
  if @results.find(game, key) is some(text) { return @tell(edit tx, client, text) }
  if not @rooms.has(game) { fail Refusal.no_such_seat }
  @in_room(edit tx, game, room => room.resume(client, key, Clock.monotonic()))
}

// Every change to a room goes through here, which then sends its mail, records who sits there, and
// removes it if it's finished, keeping any result.
fn Hall.in_room<E>(edit self, edit tx: Tx, game: Name, change: fn(edit Room) fails E) fails E {
  edit room = @rooms.at_to_edit(game)
  for client in room.clients() { @seating.remove(client) }
  change(edit room)

  mail = room.take_mail()
  if room.is_finished() {
    if room.ending() is some(ending) { @results.add(game, ending) }
    @rooms.remove(game)
  } else {
    for client in room.clients() { @seating.put(client, game) }
  }

  for letter in mail { @tell(edit tx, letter.to, letter.text, letter.is_talk) }
}

// ## The clock

// Ends each decade whose time has run out.
pub fn keep_time() {
  while tasks.sleep(1s) is :woke {
    for game in shared_state.read(Shared, hall => hall.due_games()) { time_out_alone(game) }
  }
}

// A panic here would otherwise end the server, and every other game with it.
fn time_out_alone(game: Name) {
  tasks.isolated(() => {
    shared_state.change(Shared, (hall, tx) => hall.time_out(edit tx, game))
  }) catch why {
    Log.line("ending the game {game}: {why}")
    shared_state.change(Shared, (hall, tx) => hall.cancel(edit tx, game))
  }
}

fn Hall.due_games(self) -> List<Name> {
  now = Clock.monotonic()
  @rooms.keys_where((_, room) => room.is_due(now))
}

// The players may have finished the game since the clock found it due.
fn Hall.time_out(edit self, edit tx: Tx, game: Name) {
  if @rooms.has(game) {
    @in_room(edit tx, game, room => room.advance_if_due(Clock.monotonic()))
  }
}

// This doesn't use `in_room`, or take an outbox for granted, since it mustn't meet the same panic.
fn Hall.cancel(edit self, edit tx: Tx, game: Name) {
  if not @rooms.has(game) { return }
  clients = @rooms.at(game).clients()
  @rooms.remove(game)
  for client in clients {
    @seating.remove(client)
    if @outboxes.has(client) {
      @tell(edit tx, client, "A fault in the server has ended this game.")
    }
  }
}
