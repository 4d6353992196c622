// Lemmas for secrecy.stet.
part of room

spec fn names_of(seats: [Seat]) -> [Text] {
  opaque
  seats.map(seat => seat.name)
}

spec fn done_names_of(seats: [Seat]) -> [Text] {
  opaque
  seats.filter(seat => seat.is_done).map(seat => seat.name)
}

spec fn tenders_of(seats: [Seat]) -> [Tender] {
  opaque
  seats.map(seat => seat.tender)
}

proof fn names_ignore_keys(seats: [Seat], others: [Seat]) {
  about names_of(seats), names_of(others)
  claim if seats_look_alike(seats, others) { names_of(seats) == names_of(others) }
}

proof fn done_names_ignore_keys(seats: [Seat], others: [Seat]) {
  about done_names_of(seats), done_names_of(others)
  claim if seats_look_alike(seats, others) { done_names_of(seats) == done_names_of(others) }

  if seats_look_alike(seats, others) and not seats.is_empty() {
    done_names_ignore_keys(seats[..seats.size - 1], others[..others.size - 1])
  }
}

proof fn tenders_ignore_keys(seats: [Seat], others: [Seat]) {
  about tenders_of(seats), tenders_of(others)
  claim if seats_look_alike(seats, others) { tenders_of(seats) == tenders_of(others) }
}

proof fn Worlds.views_agree(self) {
  require games_look_alike(@one.game, @other.game, @hidden)
  claim if @one.game is some(game) and @other.game is some(other) {
    every player: Player {
      player == @hidden or identical(game.view(player), other.view(player))
    }
  }
}

// ## Each move by itself, which keeps the searches short

fn Worlds.bot(edit self, player: Player, now: MonotonicTime) -> ProofOnly<Bool> {
  proved require @keep_the_secret()
  claim result

  @move_in_both(player, :bot, now)
}

fn Worlds.start(edit self, player: Player, now: MonotonicTime) -> ProofOnly<Bool> {
  proved require @keep_the_secret()
  claim result

  @move_in_both(player, :start, now)
}

fn Worlds.leave(edit self, player: Player, now: MonotonicTime) -> ProofOnly<Bool> {
  proved require @keep_the_secret()
  claim result

  @move_in_both(player, :leave, now)
}

fn Worlds.plan(edit self, player: Player, now: MonotonicTime) -> ProofOnly<Bool> {
  proved require @keep_the_secret()
  claim result

  @move_in_both(player, :plan, now)
}

fn Worlds.done(edit self, player: Player, now: MonotonicTime) -> ProofOnly<Bool> {
  proved require @keep_the_secret()
  claim result

  @move_in_both(player, :done, now)
}

fn Worlds.clear(edit self, player: Player, now: MonotonicTime) -> ProofOnly<Bool> {
  proved require @keep_the_secret()
  claim result

  @move_in_both(player, :clear, now)
}

fn Worlds.rest(edit self, player: Player, now: MonotonicTime) -> ProofOnly<Bool> {
  proved require @keep_the_secret()
  claim result

  // Comparing the rooms halfway through the move keeps the search short.
  game = @one.game else return @move_in_both(player, :rest, now)
  other = @other.game else return @move_in_both(player, :rest, now)
  var halfway = copy self
  if not is_blank(game.plans_of(player)) { _ = refusal(() => halfway.one.take_back_plans(player)) }
  if not is_blank(other.plans_of(player)) {
    _ = refusal(() => halfway.other.take_back_plans(player))
  }

  prove player == @hidden or identical(game.plans_of(player), other.plans_of(player))
  prove games_look_alike(halfway.one.game, halfway.other.game, @hidden)
  prove halfway.look_alike()  // Without this, the step below needs the longer search.

  halfway.one.finish_turn(player)
  halfway.other.finish_turn(player)
  prove halfway.look_alike()
  is_kept = @move_in_both(player, :rest, now)
  prove identical(self, halfway)  // The whole move ends where its two halves did.
  is_kept
}

fn Worlds.auto(edit self, player: Player, now: MonotonicTime) -> ProofOnly<Bool> {
  proved require @keep_the_secret()
  claim result

  proof @views_agree()
  is_kept = @move_in_both(player, :auto, now)

  proof @views_agree()
  is_kept
}

fn Worlds.grow(
  edit self,
  player: Player,
  orders: List<Order>,
  now: MonotonicTime,
) -> ProofOnly<Bool> {
  proved require @keep_the_secret()
  claim result

  @move_in_both(player, :grow(orders), now)
}
