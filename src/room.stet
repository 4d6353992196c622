// One game and the people around it. Nothing here waits or writes: what a room has to say collects
// in its mail.
import ./colony { Player, max_players }
import ./command { Move, Name, Refusal }

pub type ClientId = distinct Int

pub data Letter { to: ClientId, text: Text }

// Who looks after a seat's lichen.
type Tender = present(ClientId) | wild

data Seat { name: Text, tender: Tender }

pub type Room { seats: List<Seat> = [], mail: List<Letter> = [] }

pub fn Room.new() -> Room { Room {} }

fn Room.names(self) -> List<Text> { @seats.map(seat => seat.name) }

fn Room.player(self, client: ClientId) -> Player {
  @seats.find_where(seat => seat.tender == :present(client))
    else panic("the client has a seat here")
}

// The clients that have a seat here.
pub fn Room.clients(self) -> List<ClientId> {
  @seats.filter_map(seat => if seat.tender is :present(client) { client } else { none })
}

pub fn Room.is_finished(self) -> Bool { @seats.all(seat => seat.tender is :wild) }

pub fn Room.is_open(self) -> Bool { @seats.size < max_players }

pub fn Room.roster(self) -> Text { @names().join(", ") }

// ## Mail

pub fn Room.take_mail(edit self) -> List<Letter> { replace(edit @mail, []) }

fn Room.tell(edit self, player: Player, text: Str) {
  if @seats[player].tender is :present(client) { @mail.push(Letter { to: client, text }) }
}

fn Room.tell_everyone(edit self, text: Str) {
  for player in 0..@seats.size { @tell(player, text) }
}

// ## Coming and going

pub fn Room.join(edit self, client: ClientId, name: Name) {
  @add_seat(Seat { name, tender: :present(client) })
}

// A person's name can't have a hyphen, so it never clashes with a bot's.
fn Room.add_bot(edit self) {
  number = @seats.count(seat => seat.tender is :wild) + 1
  @add_seat(Seat { name: "wild-{number}", tender: :wild })
}

fn Room.add_seat(edit self, seat: Seat) {
  if @seats.size == max_players { fail Refusal.game_full }
  if @names().has(seat.name) { fail Refusal.name_taken }
  @seats.push(seat)
  @tell_everyone("{seat.name} joins. Players: {@roster()}.")
}

fn Room.leave(edit self, player: Player) {
  @tell_everyone("{@seats[player].name} leaves.")
  _ = @seats.remove(player)
}

pub fn Room.disconnect(edit self, client: ClientId) { @leave(@player(client)) }

// ## Playing

pub fn Room.play(edit self, client: ClientId, move: Move) {
  player = @player(client)
  match move {
    :bot => @add_bot()
    :leave => @leave(player)
  }
}
