// One game and the people around it. Nothing here waits or writes: what a room has to say collects
// in its mail.
part room/wording, absence, secrecy, proofs/room

import random { Rng }
import rate_limit { Bucket, BucketLimit }
import sha256
import ./boulder { Cell }
import ./colony { Colony, Player, max_players }
import ./command { Move, Name, Refusal, Remark }
import ./decade { Forces }
import ./game { Game, View, decades }
import ./orders { Order, revised }
import ./preview { Preview }
import ./report
import ./spores { PlayerCount }
import ./wild
import ./plan

pub type ClientId = distinct Int

// Where a client connects from. Clients behind one router share it.
pub type Address = distinct u64

// How long the players have to plan each decade.
pub type TurnTime = Duration where it >= 1s, "has to be at least 1s"

// How often a room announces that someone has come or gone. Honest players stay well under this.
const notice_limit = BucketLimit { n: 1, per: 10s, burst: 20 }

// How fast each seat may talk. Without a limit, a rival could bury the others' screens.
const talk_limit = BucketLimit { n: 1, per: 5s, burst: 10 }

// When time runs out, a move may still be on its way. The next decade refuses moves for a moment.
const max_pause = 3s

pub data Letter { to: ClientId, text: Text, is_talk: Bool = false }

// Who looks after a seat's lichen. A player is away if they're unresponsive or disconnected. One
// who's only unresponsive still has a client, and is still sent their mail.
type Tender =
  | present(ClientId)
  | unresponsive(ClientId, awaited_since: MonotonicTime)
  | disconnected(awaited_since: MonotonicTime)
  | wild

fn Tender.client(self) -> ClientId? {
  match self {
    :present(client) | :unresponsive(client, _) => client
    :disconnected(_) | :wild => none
  }
}

// When the wait for a player began, if they're away.
fn Tender.awaited_since(self) -> MonotonicTime? {
  match self {
    :unresponsive(_, since) | :disconnected(since) => since
    :present(_) | :wild => none
  }
}

fn Tender.is_away(self) -> Bool { @awaited_since() is not none }

fn Tender.awaited_afresh(self, now: MonotonicTime) -> Tender {
  match self {
    :unresponsive(client, _) => :unresponsive(client, now)
    :disconnected(_) => :disconnected(now)
    :present(_) | :wild => self
  }
}

// Whoever has the `key` may take the seat over. A wild seat has none.
data Seat { name: Text, tender: Tender, key: Text? = none, is_done: Bool = false }

spec fn Seat.is_opened_by(self, key: Str) -> Bool { @key is some(own) and own == key }

pub type Room {
  pub readonly maker: Address,
  seats: List<Seat> = [],
  game: Game? = none,  // This is none while the players gather.
  turn_time: TurnTime,
  deadline: MonotonicTime = MonotonicTime.distant_future(),
  paused_until: MonotonicTime = MonotonicTime.distant_past(),
  pub readonly last_departure: MonotonicTime,  // when a player last left, or went away
  spore_rng: Rng,

  // How many numbers `auto` draws depends on the player's plan, so a shared generator would leak
  // that.
  player_rngs: [Rng; max_players],
  mail: List<Letter> = [],
  notices: Bucket,

  // How much each player may still say. These outlast the seats, or leaving and joining again would
  // get around the limit.
  voices: [Bucket; max_players],
}
  // No key opens a bot's seat, or one that its player has left.
  claim every seat in @seats {
    if seat.tender is :wild { seat.key is none }
  }

pub fn Room.new(turn_time: TurnTime, maker: Address, seed: u64, now: MonotonicTime) -> Room {
  spore_rng = random.new(seed)
  var player_rngs = [spore_rng; max_players]
  for player in 0..max_players { player_rngs[player] = random.stream(seed, player + 1) }
  Room {
    maker,
    turn_time,
    last_departure: now,
    spore_rng,
    player_rngs,
    notices: Bucket.full(notice_limit, now),
    voices: [Bucket.full(talk_limit, now); max_players],
  }
}

fn Room.started_game(self) -> edit Game fails Refusal { @game else fail Refusal.not_started }

fn Room.names(self) -> List<Text> {
  claim result == names_of(@seats)

  @seats.map(seat => seat.name)
}

fn Room.tenders(self) -> List<Tender> {
  claim result == tenders_of(@seats)

  @seats.map(seat => seat.tender)
}

fn Room.player(self, client: ClientId) -> Player {
  claim result < @seats.size and @seats[result].tender.client() == client

  @seats.find_where(seat => seat.tender.client() == client) else panic("the client has a seat here")
}

// The clients that have a seat here.
pub fn Room.clients(self) -> List<ClientId> { @seats.filter_map(seat => seat.tender.client()) }

pub fn Room.is_unresponsive(self, client: ClientId) -> Bool {
  @seats[@player(client)].tender is :unresponsive(_, _)
}

pub fn Room.is_deserted(self) -> Bool { @clients().is_empty() }

pub fn Room.is_finished(self) -> Bool {
  (@game is some(game) and game.is_over()) or @has_only_bots()
}

fn Room.has_only_bots(self) -> Bool { @seats.all(seat => seat.tender is :wild) }

pub fn Room.is_open(self) -> Bool { @game is none and @seats.size < max_players }

pub fn Room.map(self) -> Text? { @game.map(game => report.map(game.colonies(), @names())) }

// This isn't a move, since a move would end a decade that the clock is late for.
pub fn Room.preview(self, client: ClientId, trial: [Order]) -> Text {
  player = @player(client)
  var game = copy @started_game()
  game.assign(player, trial) catch reason { fail Refusal.bad_order(reason) }
  report.preview(Preview(game, player), @names(), is_trial: not trial.is_empty())
}

pub fn Room.roster(self) -> Text { @names().join(", ") }

pub fn Room.who_is_done(self) -> List<Text> {
  claim result == done_names_of(@seats)

  @seats.filter(seat => seat.is_done).map(seat => seat.name)
}

fn Room.who_is_away(self) -> List<Text> { those_away(@names(), @tenders()) }

// ## Mail

pub fn Room.take_mail(edit self) -> List<Letter> { replace(edit @mail, []) }

fn Room.tell(edit self, player: Player, text: Str) {
  if @seats[player].tender.client() is some(client) { @mail.push(Letter { to: client, text }) }
}

fn Room.tell_everyone(edit self, text: Str) { @mail.append(letters_to_all(@tenders(), text)) }

// Announces that the player has come or gone. They can do that without end, so past the limit only
// they are told. Otherwise they could bury the others' screens, or overflow their outboxes.
fn Room.give_notice(edit self, player: Player, text: Str, now: MonotonicTime) {
  if @notices.try_take(notice_limit, now) is :allowed {
    @tell_everyone(text)
  } else {
    @tell(player, text)
  }
}

// ## Talking

// This isn't a move, since a move would end a decade that the clock is late for.
pub fn Room.speak(edit self, client: ClientId, remark: Remark, now: MonotonicTime) {
  // Talking changes no plan, no seat, no deadline and nothing that `auto` or a bot draws on.
  claim identical(self, Room { ..old self, mail: @mail, voices: @voices })

  // The line goes to just those who are connected here, under the speaker's name, or else to
  // nobody.
  claim if fails { @mail == old @mail }
  claim @mail.first_items(old @mail.size) == old @mail
  claim if succeeds {
    letters = @mail[old @mail.size..]
    speaker = @seats[@player(client)]
    letters.all(letter => letter.is_talk and letter.text == "{speaker.name} says: {remark}")
      and every to: ClientId {
        letters.any(letter => letter.to == to) == @seats.any(seat => seat.tender.client() == to)
      }
  }

  // A room refuses only someone who has used up their own voice, and nobody else can use it up.
  claim if fails {
    (old @voices)[@player(client)].remaining(talk_limit, now) < 1
  }

  claim every other: Player {
    other == @player(client) or identical(@voices[other], (old @voices)[other])
  }

  player = @player(client)
  audience = @clients()
  if audience.size > 1 and @voices[player].try_take(talk_limit, now) is :wait(_) {
    fail Refusal.too_talkative
  }

  text = "{@seats[player].name} says: {remark}"
  @mail.append(audience.map(to => Letter { to, text, is_talk: true }))
}

// ## Coming and going

pub fn Room.join(edit self, client: ClientId, name: Name, key: Str, now: MonotonicTime) {
  claim identical(@game, old @game)
  claim if succeeds {
    @seats == old @seats + [Seat { name, tender: :present(client), key }]
  }

  @add_seat(Seat { name, tender: :present(client), key })
  @give_notice(@seats.size - 1, @arrival(name), now)
  @mail.append(@who_is_away().map(other => Letter { to: client, text: away_notice(other) }))
}

pub fn Room.resume(edit self, client: ClientId, key: Str, now: MonotonicTime) {
  claim succeeds == (old @seats).any(seat => seat.is_opened_by(key))

  // The client gets a seat that has this key. Every other seat stays as it was, and so does the
  // game.
  claim if succeeds {
    @seats.any(seat => seat.is_opened_by(key) and seat.tender == :present(client))
  } else {
    identical(self, old self)
  }

  claim @seats.size == old @seats.size and identical(@game, old @game)
  claim every player, seat in old @seats {
    @seats[player] == seat
      or (seat.is_opened_by(key) and @seats[player] == Seat { ..seat, tender: :present(client) })
  }

  player = seat_opened_by(key, @seats) else fail Refusal.no_such_seat
  @reseat(player, client, now)
  @catch_up(player, now)
}

fn Room.reseat(edit self, player: Player, client: ClientId, now: MonotonicTime) {
  claim identical(self, Room { ..old self, seats: @seats, mail: @mail, notices: @notices })
  claim player < old @seats.size
    and @seats == (old @seats).with_item_at(player, Seat {
      ..(old @seats)[player],
      tender: :present(client),
    })

  // The server may not have noticed yet that the old connection is dead.
  @tell(player, "Another connection has taken over your seat.")
  @seats[player].tender = :present(client)
  @give_notice(player, back_notice(@seats[player].name), now)
}

// Tells a player who has come back where the decade stands.
fn Room.catch_up(edit self, player: Player, now: MonotonicTime) {
  claim identical(self, Room { ..old self, mail: @mail })

  game = @game else return
  @tell(player, recap(game.view(player), game.decade, @names(), @who_is_done(), @deadline - now))
}

fn seat_opened_by(key: Str, seats: [Seat]) -> Size? {
  claim result == seats.find_where(seat => seat.is_opened_by(key))

  seats.find_where(seat => seat.key is some(own) and sha256.constant_time_eq(own, key))
}

// A person's name can't have a hyphen, so it never clashes with a bot's.
fn Room.add_bot(edit self) {
  name = "wild-{@seats.count(seat => seat.tender is :wild) + 1}"
  @add_seat(Seat { name, tender: :wild })
  @tell_everyone(@arrival(name))
}

fn Room.add_seat(edit self, seat: Seat) {
  proved require if seat.tender is :wild { seat.key is none }

  if @game is not none { fail Refusal.already_started }
  if @seats.size == max_players { fail Refusal.game_full }
  if @names().has(seat.name) { fail Refusal.name_taken }
  @seats.push(seat)
}

fn Room.arrival(self, name: Str) -> Text { "{name} joins. Players: {@roster()}." }

fn Room.leave(edit self, player: Player, now: MonotonicTime) {
  @last_departure = now
  farewell = "{@seats[player].name} leaves."
  if @game is none {
    @give_notice(player, farewell, now)
    _ = @seats.remove(player)

    // The players who move up keep their voices, and this one is the last to be given out again.
    for later in player + 1..max_players { @voices.swap(later - 1, later) }
  } else {
    @tell_everyone(farewell)
    @seats[player] = Seat { name: @seats[player].name, tender: :wild }
    @tell_everyone("Their lichen grows wild from now on.")
  }
}

pub fn Room.disconnect(edit self, client: ClientId, now: MonotonicTime) {
  claim identical(@game, old @game)

  player = @player(client)
  if @game is none { return @leave(player, now) }
  @last_departure = now
  if @seats[player].tender is :unresponsive(_, since) {
    @seats[player].tender = :disconnected(since)
  } else {
    @seats[player].tender = :disconnected(now)
    @give_notice(player, away_notice(@seats[player].name), now)
  }
}

// Counts a player as away while their connection stays open. That takes a long silence, so it can't
// be used for a flood, and the limit on notices mustn't hide it.
// allow(slow-guard): a room has at most four seats.
pub fn Room.mark_unresponsive(edit self, client: ClientId, now: MonotonicTime) {
  require not @is_unresponsive(client)

  // Going away like this costs a player neither their seat, their plan nor their mail.
  claim identical(self, Room { ..old self, seats: @seats, mail: @mail })
  spec silent = (old self).player(client)
  claim @seats == (old @seats).with_item_at(silent, Seat {
    ..(old @seats)[silent],
    tender: :unresponsive(client, now),
  })

  player = @player(client)
  @seats[player].tender = :unresponsive(client, now)
  @tell_everyone(away_notice(@seats[player].name))
}

pub fn Room.mark_responsive(edit self, client: ClientId) {
  claim identical(self, Room { ..old self, seats: @seats, mail: @mail })
  spec heard = (old self).player(client)
  claim @seats
    == (old @seats).with_item_at(heard, Seat { ..(old @seats)[heard], tender: :present(client) })

  player = @player(client)
  @seats[player].tender = :present(client)
  @tell_everyone(back_notice(@seats[player].name))
}

// ## Playing

// allow(slow-guard): a room has at most four seats.
pub fn Room.play(edit self, client: ClientId, move: Move, now: MonotonicTime) {
  require not @is_unresponsive(client)

  // A client only ever moves for the seat that they hold.
  claim before Room.make_move(_, player, _, _) {
    (old @seats).get(player) is some(seat) and seat.tender == :present(client)
  }

  // A move that's refused changes nothing.
  claim if fails { identical(self, old self) }

  // The pause refuses just the moves that may have been meant for the decade before.
  claim (fails :too_late) == (now < old @paused_until and move is :grow(_) | :auto | :done | :rest)

  if @is_too_late(move, now) { fail Refusal.too_late }
  @make_move(@player(client), move, now)
  @advance_if_due(now)
}

fn Room.is_too_late(self, move: Move, now: MonotonicTime) -> Bool {
  now < @paused_until and move is :grow(_) | :auto | :done | :rest
}

fn Room.make_move(edit self, player: Player, move: Move, now: MonotonicTime) {
  // No move changes the boulder, or another player's plan.
  claim if old @game is some(before) {
    @game is some(after) and after.differs_only_in_plans_of(player, before)
  }

  // Nor does it change the time that's left, or another player's seat.
  claim if old @game is not none {
    @deadline == old @deadline
      and every other, seat in old @seats { other == player or @seats.get(other) == seat }
  }

  // The game gets just the orders that were given, and its answer is the room's.
  claim if move is :grow(orders) and old @game is some(before) {
    @game is some(after)
      and if revised(before.plans_of(player), orders) fails _ {
        fails and identical(after, before)
      } else {
        succeeds and identical(after.plans_of(player), revised(before.plans_of(player), orders))
      }
  }

  // A change of plan is shown to its player alone.
  claim if succeeds and move is :grow(_) | :auto | :clear {
    @game is some(game)
      and @mail
        == old @mail + match (old @seats)[player].tender.client() {
          some(to) => [Letter { to, text: report.plans(game.view(player)) }]
          none => []
        }
  }

  // Whatever the move, nobody's plan changes without their being shown it.
  claim if succeeds
      and old @game is some(before)
      and @game is some(after)
      and not identical(after.plans_of(player), before.plans_of(player))
      and (old @seats)[player].tender.client() is some(to) {
    @mail.get(old @mail.size) == Letter { to, text: report.plans(after.view(player)) }
  }

  match move {
    :bot => @add_bot()
    :start => @start(now)
    :plan => @tell(player, report.briefing(@started_game().view(player), @names()))
    :grow(orders) => {
      edit game = @started_game()
      game.assign(player, orders) catch reason { fail Refusal.bad_order(reason) }
    }
    :auto => {
      edit game = @game else fail Refusal.not_started
      wild.tend(edit game, player, edit @player_rngs[player])
    }
    :clear => @started_game().clear(player)
    :done => {
      if has_yet_to_plan(@started_game().plans_of(player)) { fail Refusal.nothing_planned }
      @finish_turn(player)
    }
    :rest => {
      if not is_blank(@started_game().plans_of(player)) { @take_back_plans(player) }
      @finish_turn(player)
    }
    :leave => @leave(player, now)
  }

  if move is :grow(_) | :auto | :clear { @show_plans(player) }
}

fn Room.show_plans(edit self, player: Player) {
  @tell(player, report.plans(@started_game().view(player)))
}

fn Room.take_back_plans(edit self, player: Player) {
  @started_game().clear(player)
  @show_plans(player)
}

fn is_blank(plans: [plan.Plan]) -> Bool { plans.all(plan => plan.spent() == 0) }

// A `done` that comes twice, or just after its decade has ended, mustn't throw away the next one.
fn has_yet_to_plan(plans: [plan.Plan]) -> Bool {
  is_blank(plans) and plans.any(plan => plan.can_grow())
}

fn Room.start(edit self, now: MonotonicTime) {
  if @game is not none { fail Refusal.already_started }
  players = PlayerCount.of(@seats.size) else fail Refusal.too_few_players
  @begin_decade(Game(spores.scatter(players, edit @spore_rng)), now)
}

fn Room.finish_turn(edit self, player: Player) {
  if @seats[player].is_done { return @tell(player, "You're done already.") }
  @seats[player].is_done = true
  @tell_everyone("{@seats[player].name} is done.")
}

// ## The passing of decades

fn Room.begin_decade(edit self, take game: Game, now: MonotonicTime) {
  claim identical(self, Room {
    ..old self,
    seats: @seats,
    game: old game,
    deadline: now + old @turn_time,
    mail: @mail,
  })

  claim @seats == (old @seats).map(seat => seat.in_new_decade(now))
  claim @mail
    == old @mail
      + opening_letters((old self).tenders(), (old self).names(), old game, @deadline - now)

  @deadline = now + @turn_time
  @mail.append(opening_letters(@tenders(), @names(), game, @deadline - now))
  @seats = @seats.map(seat => seat.in_new_decade(now))
  @game = game
}

// Nobody had to wait for a player who was done when they went, so that wait only starts now.
fn Seat.in_new_decade(self, now: MonotonicTime) -> Seat {
  // Nobody starts a decade done, or gains or loses a seat by it.
  claim result == Seat { ..self, tender: result.tender, is_done: false }
  claim result.tender == @tender or (@is_done and @tender.is_away() and result.tender.is_away())
  claim result.tender.client() == @tender.client()

  tender = if @is_done { @tender.awaited_afresh(now) } else { @tender }
  Seat { ..self, tender, is_done: false }
}

// Someone who's away is waited for one turn's time in all, so that the others can neither race
// through the century in a short outage, nor be held up in every decade by a long one.
fn Room.awaits(self, seat: Seat, now: MonotonicTime) -> Bool {
  match seat.tender {
    :present(_) => not seat.is_done
    :unresponsive(_, since) | :disconnected(since) => not seat.is_done and now - since < @turn_time
    :wild => false
  }
}

// If everyone's away, a game goes by the clock alone, which gives them the most time to come back.
pub fn Room.is_due(self, now: MonotonicTime) -> Bool {
  // Someone who isn't done, and hasn't been away for a whole turn, is always waited for.
  claim every seat in @seats {
    if result
        and now < @deadline
        and not seat.is_done
        and seat.tender.awaited_since() is some(since) {
      now >= since + @turn_time
    }
  }

  is_attended = @seats.any(seat => seat.tender is :present(_))
  now >= @deadline or (is_attended and not @seats.any(seat => @awaits(seat, now)))
}

pub fn Room.advance_if_due(edit self, now: MonotonicTime) {
  claim if not (old self).is_due(now) { identical(self, old self) }

  // Each person's plan is carried out as they left it.
  claim before Game.advance(game) {
    every player: Player {
      if (old @seats).get(player) is some(seat) and seat.tender is not :wild {
        old @game is some(planned) and game.looks_the_same_to(player, planned)
      }
    }
  }

  // The room goes on with just what the decade left.
  claim if (old self).is_due(now) and old @game is some(planned) {
    @game is some(next) and next.decade == planned.decade + 1
  }

  claim every Game.advance(advanced) returned _ { identical(@game, advanced) }

  // A pause follows a decade whose time ran out, and no other.
  claim if (old self).is_due(now) and old @game is not none {
    @paused_until == if now >= old @deadline { now + min(3s, @turn_time / 10) } else { now }
  }

  if not @is_due(now) { return }
  var game = @game else return
  for player, seat in @seats {
    if seat.tender is :wild { wild.tend(edit game, player, edit @player_rngs[player]) }
  }

  @paused_until = if now >= @deadline { now + min(max_pause, @turn_time / 10) } else { now }
  before = game.colonies()
  pushed = game.advance()
  @announce(before, game, pushed, now)
}

// Tells everyone how a decade turned out, and goes on with the game that it left.
fn Room.announce(
  edit self,
  before: [Colony],
  take game: Game,
  pushed: Map<Cell, Forces>,
  now: MonotonicTime,
) {
  // The ending that's kept is the last thing that the players were told.
  claim if @ending() is some(ending) {
    letters = letters_to_all(@tenders(), ending.text)
    @mail.last_items(letters.size) == letters
  }

  after = game.colonies()
  @tell_everyone("\n" + report.summary(before, after, pushed, @names()))
  if not game.is_over() { return @begin_decade(game, now) }

  @tell_everyone(report.ending(after, @names()))
  @game = game
}

// ## After the century

// What the players were told at the end, and the seats as they then stood.
pub type Ending { pub readonly maker: Address, pub readonly text: Text, seats: List<Seat> }

pub fn Ending.is_shown_by(self, key: Str) -> Bool { seat_opened_by(key, @seats) is not none }

// A game that everyone left has no ending, even if its time ran out as the last of them did.
pub fn Room.ending(self) -> Ending? {
  // Just the keys that are good at the end will show it.
  claim every key: Text {
    (result is some(ending) and ending.is_shown_by(key))
      == (@game is some(game) and game.is_over() and @seats.any(seat => seat.is_opened_by(key)))
  }

  game = try @game
  if not game.is_over() or @has_only_bots() { return none }
  Ending { maker: @maker, text: report.ending(game.colonies(), @names()), seats: @seats }
}
