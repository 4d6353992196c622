// All that the connections share: the clients, the rooms and the results. A change runs on a draft,
// so a command that's refused partway leaves nothing behind.
part hall/clients, hall/commands, hall/clock

import codec
import shared_state { SharedState, Table, Tx, Visitor }
import tasks
import ./command { Command, Move, Name, Refusal, Remark }
import ./crowding
import ./manual
import ./orders { Order }
import ./outbox { Outbox }
import ./results { Results }
import ./room { Address, ClientId, Room, TurnTime }
import ./slow_clients
import ./unfolded

const max_results = 1000

pub shared port Shared = SharedState<Hall>

pub type Hall {
  turn_time: TurnTime,
  max_deserted: Size = 1000,
  clients: Table<ClientId, Client> = Table(),
  rooms: Table<Name, Room> = Table(),
  seating: Table<ClientId, Name> = Table(),  // `in_room` keeps this in step with the rooms' seats.
  results: Results = Results(max_results),
  connections_seen: Int = 0,
}

fn Hall.visit_tables(edit self, edit visitor: Visitor) {
  @clients.visit(edit visitor)
  @rooms.visit(edit visitor)
  @seating.visit(edit visitor)
  @results.visit_tables(edit visitor)
}

pub fn new(turn_time: TurnTime) -> SharedState<Hall> {
  shared_state.new(Hall { turn_time }, Hall.visit_tables)
}

fn Hall.add_room(edit self, game: Name, maker: Address) {
  if @game_to_drop() is some(dropped) { @rooms.remove(dropped) }
  @rooms.put(game, Room(@turn_time, maker, Random.bytes(8).load_le64(0), Clock.monotonic()))
}

// The listener's limit on connections bounds the games that have someone in them, but a deserted
// one holds no connection.
fn Hall.game_to_drop(self) -> Name? {
  deserted = @rooms.keys_where((_, room) => room.is_deserted())
  if deserted.size < @max_deserted { return none }

  departures = deserted.map(game => (@rooms.at(game).maker, @rooms.at(game).last_departure))
  deserted[try crowding.first_to_go(departures)]
}

// Every change to a room goes through here, which then sends its mail, records who sits there, and
// removes it if it's finished, keeping any result.
fn Hall.in_room<E>(edit self, edit tx: Tx, game: Name, change: fn(edit Room) fails E) fails E {
  edit room = @rooms.at_to_edit(game)
  for client in room.clients() { @seating.remove(client) }
  change(edit room)

  mail = room.take_mail()
  if room.is_finished() {
    if room.ending() is some(ending) { @results.add(game, ending) }
    @rooms.remove(game)
  } else {
    for client in room.clients() { @seating.put(client, game) }
  }

  for letter in mail { @tell(edit tx, letter.to, letter.text, letter.is_talk) }
}
