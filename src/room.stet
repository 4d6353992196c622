// One game and the people around it. Nothing here waits or writes: what a room has to say collects
// in its mail.
part room/seat, room/joining, room/away, room/talk, room/moves, room/decades, room/ending
part room/mail, room/wording
part proofs/absence, proofs/secrecy, proofs/secrecy_moves, proofs/secrecy_lemmas, proofs/refusal

import random { Rng }
import rate_limit { Bucket, BucketLimit }
import sha256
import ./boulder { Cell }
import ./colony { Colony, Player, max_players }
import ./command { Move, Name, Refusal, Remark }
import ./decade { Forces }
import ./game { Game, View, decades }
import ./orders { Order, revised }
import ./preview { Preview }
import ./report
import ./spores { PlayerCount }
import ./wild
import ./plan

pub type ClientId = distinct Int

// Where a client connects from. Clients behind one router share it.
pub type Address = distinct u64

// How long the players have to plan each decade.
pub type TurnTime = Duration where it >= 1s, "has to be at least 1s"

pub type Room {
  pub readonly maker: Address,
  seats: List<Seat> = [],
  game: Game? = none,  // This is none while the players gather.
  turn_time: TurnTime,
  deadline: MonotonicTime = MonotonicTime.distant_future(),
  paused_until: MonotonicTime = MonotonicTime.distant_past(),
  pub readonly last_departure: MonotonicTime,  // when a player last left, or was disconnected
  spore_rng: Rng,

  // How many numbers `auto` draws depends on the player's plan, so a shared generator would leak
  // that.
  player_rngs: [Rng; max_players],
  mail: List<Letter> = [],
  notices: Bucket,

  // How much each player may still say. These outlast the seats, or leaving and joining again would
  // get around the limit.
  voices: [Bucket; max_players],
}
  // No key opens a bot's seat, or one that its player has left.
  claim every seat in @seats {
    if seat.tender is :wild { seat.key is none }
  }

pub fn Room.new(turn_time: TurnTime, maker: Address, seed: u64, now: MonotonicTime) -> Room {
  spore_rng = random.new(seed)
  var player_rngs = [spore_rng; max_players]
  for player in 0..max_players { player_rngs[player] = random.stream(seed, player + 1) }
  Room {
    maker,
    turn_time,
    last_departure: now,
    spore_rng,
    player_rngs,
    notices: Bucket.full(notice_limit, now),
    voices: [Bucket.full(talk_limit, now); max_players],
  }
}

fn Room.started_game(self) -> edit Game fails Refusal { @game else fail Refusal.not_started }

fn Room.names(self) -> List<Text> {
  claim result == names_of(@seats)

  @seats.map(seat => seat.name)
}

fn Room.tenders(self) -> List<Tender> {
  claim result == tenders_of(@seats)

  @seats.map(seat => seat.tender)
}

fn Room.player(self, client: ClientId) -> Player {
  claim result < @seats.size and @seats[result].tender.client() == client

  @seats.find_where(seat => seat.tender.client() == client) else panic("the client has a seat here")
}

// The clients that have a seat here.
pub fn Room.clients(self) -> List<ClientId> { @seats.filter_map(seat => seat.tender.client()) }

pub fn Room.is_deserted(self) -> Bool { @clients().is_empty() }

pub fn Room.is_finished(self) -> Bool {
  (@game is some(game) and game.is_over()) or @has_only_bots()
}

fn Room.has_only_bots(self) -> Bool { @seats.all(seat => seat.tender is :wild) }

pub fn Room.is_open(self) -> Bool { @game is none and @seats.size < max_players }

pub fn Room.map(self) -> Text? { @game.map(game => report.map(game.colonies(), @names())) }

// This isn't a move, since a move would end a decade that the clock is late for.
pub fn Room.preview(self, client: ClientId, trial: [Order]) -> Text {
  player = @player(client)
  var game = copy @started_game()
  game.assign(player, trial) catch reason { fail Refusal.bad_order(reason) }
  report.preview(Preview(game, player), @names(), is_trial: not trial.is_empty())
}

pub fn Room.roster(self) -> Text { @names().join(", ") }

pub fn Room.who_is_done(self) -> List<Text> {
  claim result == done_names_of(@seats)

  @seats.filter(seat => seat.is_done).map(seat => seat.name)
}
