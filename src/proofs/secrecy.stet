// Proves that what a room tells a client doesn't depend on another player's plan, or on any key.
// Each proof takes two rooms that differ only in those, and does the same thing in both. They still
// look alike afterward, so it carries over to a series of events. Nothing calls this code.
//
// Add a proof here for each new way to change or read a room. Moves are in secrecy_moves.stet.
part of room

// The `spy` is a client who wants to learn the plan of the `hidden` player.
pub data Worlds { one: Room, other: Room, spy: ClientId, hidden: Player }

// The rooms may differ in every key, in others' mail, and in the hidden player's plan and
// generator.
spec fn Worlds.look_alike(self) -> Bool {
  seats_look_alike(@one.seats, @other.seats)
    and games_look_alike(@one.game, @other.game, @hidden)
    and @one.turn_time == @other.turn_time
    and @one.deadline == @other.deadline
    and @one.paused_until == @other.paused_until
    and identical(@one.spore_rng, @other.spore_rng)
    and identical(@one.notices, @other.notices)
    and identical(@one.voices, @other.voices)
    and told(@spy, @one.mail) == told(@spy, @other.mail)
    and every player: Player {
      player == @hidden or identical(@one.player_rngs[player], @other.player_rngs[player])
    }
}

spec fn seats_look_alike(seats: [Seat], others: [Seat]) -> Bool {
  seats.size == others.size
    and every player, seat in seats { seat == Seat { ..others[player], key: seat.key } }
}

spec fn games_look_alike(one: Game?, other: Game?, hidden: Player) -> Bool {
  game = one else return other is none
  other is some(other_game) and game.differs_only_in_plans_of(hidden, other_game)
}

spec fn told(client: ClientId, mail: [Letter]) -> [Letter] {
  mail.filter(letter => letter.to == client)
}

spec fn Worlds.keep_the_secret(self) -> Bool {
  @look_alike() and not (@one.seats.get(@hidden) is some(seat) and seat.tender.client() == @spy)
}

pub fn Worlds.join(
  edit self,
  client: ClientId,
  name: Name,
  key: Str,
  other_key: Str,
  now: MonotonicTime,
) -> ProofOnly<Bool> fails nothing {
  proved require @keep_the_secret()
  claim result

  is_answered_alike = refusal(() => @one.join(client, name, key, now))
    == refusal(() => @other.join(client, name, other_key, now))
  proof_only(is_answered_alike and @look_alike())
}

// Trying a key shows which seat it opens, if any, and no more. The spy lacks the hidden player's.
pub fn Worlds.resume(edit self, client: ClientId, key: Str, now: MonotonicTime) -> ProofOnly<Bool>
    fails nothing {
  proved require @keep_the_secret()
  proved require every player, seat in @one.seats {
    seat.is_opened_by(key) == @other.seats[player].is_opened_by(key)
      and not (seat.is_opened_by(key) and player == @hidden and client == @spy)
  }

  claim result

  prove seat_opened_by(key, @one.seats) == seat_opened_by(key, @other.seats)

  // Comparing the rooms at each step of `resume` keeps the search short.
  var stepwise = copy self
  if seat_opened_by(key, @one.seats) is some(player) {
    stepwise.one.reseat(player, client, now)
    stepwise.other.reseat(player, client, now)
    prove told(@spy, stepwise.one.mail) == told(@spy, stepwise.other.mail)
    prove stepwise.keep_the_secret()
    proof stepwise.views_agree()
    prove stepwise.one.names() == stepwise.other.names()
    prove stepwise.one.who_is_done() == stepwise.other.who_is_done()
    stepwise.one.catch_up(player, now)
    stepwise.other.catch_up(player, now)
    prove told(@spy, stepwise.one.mail) == told(@spy, stepwise.other.mail)
    prove stepwise.look_alike()
  }

  is_answered_alike =
    refusal(() => @one.resume(client, key, now)) == refusal(() => @other.resume(client, key, now))
  prove identical(@one, stepwise.one)
  prove identical(@other, stepwise.other)
  proof_only(is_answered_alike and @look_alike())
}

pub fn Worlds.disconnect(edit self, client: ClientId, now: MonotonicTime) -> ProofOnly<Bool>
    fails nothing {
  proved require @keep_the_secret()
  claim result

  prove @one.player(client) == @other.player(client)
  @one.disconnect(client, now)
  @other.disconnect(client, now)
  prove seats_look_alike(@one.seats, @other.seats)
  proof_only(@look_alike())
}

pub fn Worlds.mark_unresponsive(edit self, client: ClientId, now: MonotonicTime) -> ProofOnly<Bool>
    fails nothing {
  proved require @keep_the_secret()
  claim result

  @one.mark_unresponsive(client, now)
  @other.mark_unresponsive(client, now)
  proof_only(@look_alike())
}

pub fn Worlds.mark_responsive(edit self, client: ClientId) -> ProofOnly<Bool> fails nothing {
  proved require @keep_the_secret()
  claim result

  @one.mark_responsive(client)
  @other.mark_responsive(client)
  proof_only(@look_alike())
}

pub fn Worlds.speak(
  edit self,
  client: ClientId,
  remark: Remark,
  now: MonotonicTime,
) -> ProofOnly<Bool> fails nothing {
  proved require @keep_the_secret()
  claim result

  prove @one.clients() == @other.clients()
  prove @one.player(client) == @other.player(client)
  is_answered_alike = refusal(() => @one.speak(client, remark, now))
    == refusal(() => @other.speak(client, remark, now))
  prove told(@spy, @one.mail) == told(@spy, @other.mail)
  proof_only(is_answered_alike and @look_alike())
}

// How a decade turned out is no secret, and its end tells nothing else.
pub fn Worlds.announce(
  edit self,
  before: [Colony],
  after: Game,
  pushed: Map<Cell, Forces>,
  now: MonotonicTime,
) -> ProofOnly<Bool> fails nothing {
  proved require @keep_the_secret()
  claim result

  @one.announce(before, after, pushed, now)
  @other.announce(before, after, pushed, now)
  prove seats_look_alike(@one.seats, @other.seats)
  prove told(@spy, @one.mail) == told(@spy, @other.mail)
  proof_only(@look_alike())
}

// Nor does the map, the list of games, the pause, the moment when the decade ends, or the result.
pub proof fn questions_get_the_same_answers(worlds: Worlds, move: Move, now: MonotonicTime) {
  require worlds.look_alike()
  claim worlds.one.map() == worlds.other.map()
  claim worlds.one.roster() == worlds.other.roster()
  claim worlds.one.who_is_done() == worlds.other.who_is_done()
  claim worlds.one.who_is_away() == worlds.other.who_is_away()
  claim worlds.one.clients() == worlds.other.clients()
  claim worlds.one.is_open() == worlds.other.is_open()
  claim worlds.one.is_finished() == worlds.other.is_finished()
  claim worlds.one.is_too_late(move, now) == worlds.other.is_too_late(move, now)
  claim worlds.one.is_due(now) == worlds.other.is_due(now)
  claim worlds.one.ending()?.text == worlds.other.ending()?.text

  prove worlds.one.has_only_bots() == worlds.other.has_only_bots()
  prove worlds.one.names() == worlds.other.names()

  if worlds.one.game is some(game) and worlds.other.game is some(other) {
    prove game.decade == other.decade and identical(game.colonies(), other.colonies())
  }

  prove (worlds.one.ending() is none) == (worlds.other.ending() is none)
}

// Nor does a preview, or a trial's refusal. Neither can change a room, since it's only read.
pub fn Worlds.preview(self, trial: [Order]) -> ProofOnly<Bool> fails nothing {
  proved require @keep_the_secret()
  claim result

  player = @one.player(@spy)
  prove player == @other.player(@spy)
  prove @one.names() == @other.names()
  if @one.game is some(game) and @other.game is some(other_game) {
    var one = copy game, other = copy other_game
    one.assign(player, trial) catch _ {}
    other.assign(player, trial) catch _ {}
    proof preview.hides_rivals_plans(one, other, player)
  }

  var shown = "", other_shown = ""
  is_answered_alike = refusal(() => { shown = @one.preview(@spy, trial) })
    == refusal(() => { other_shown = @other.preview(@spy, trial) })
  proof_only(is_answered_alike and shown == other_shown)
}
