// The part of secrecy.stet's proof that's about moves.
part of room

// Planning leaves no trace that anyone else could see, whether or not it's refused.
pub fn Worlds.plan_in_one(edit self, move: Move, now: MonotonicTime) -> ProofOnly<Bool>
    fails nothing {
  proved require @keep_the_secret() and move is :plan | :grow(_) | :auto | :clear
  claim result

  _ = refusal(() => @one.make_move(@hidden, move, now))
  proof_only(@look_alike())
}

// Any move has the same answer in both. Only the hidden player's own may be refused in just one.
pub fn Worlds.move(edit self, player: Player, move: Move, now: MonotonicTime) -> ProofOnly<Bool>
    fails nothing {
  proved require @keep_the_secret()
  claim result

  match move {
    :bot => @bot(player, now)
    :start => @start(player, now)
    :leave => @leave(player, now)
    :plan => @plan(player, now)
    :done => @done(player, now)
    :clear => @clear(player, now)
    :rest => @rest(player, now)
    :auto => @auto(player, now)
    :grow(orders) => @grow(player, orders, now)
  }
}

inline fn Worlds.move_in_both(
  edit self,
  player: Player,
  move: Move,
  now: MonotonicTime,
) -> ProofOnly<Bool> {
  is_answered_alike = refusal(() => @one.make_move(player, move, now))
    == refusal(() => @other.make_move(player, move, now))
  proof_only(if is_answered_alike { @look_alike() } else { player == @hidden })
}

// ## Each move by itself, which keeps the searches short

fn Worlds.bot(edit self, player: Player, now: MonotonicTime) -> ProofOnly<Bool> {
  proved require @keep_the_secret()
  claim result

  @move_in_both(player, :bot, now)
}

fn Worlds.start(edit self, player: Player, now: MonotonicTime) -> ProofOnly<Bool> {
  proved require @keep_the_secret()
  claim result

  @move_in_both(player, :start, now)
}

fn Worlds.leave(edit self, player: Player, now: MonotonicTime) -> ProofOnly<Bool> {
  proved require @keep_the_secret()
  claim result

  @move_in_both(player, :leave, now)
}

fn Worlds.plan(edit self, player: Player, now: MonotonicTime) -> ProofOnly<Bool> {
  proved require @keep_the_secret()
  claim result

  @move_in_both(player, :plan, now)
}

fn Worlds.done(edit self, player: Player, now: MonotonicTime) -> ProofOnly<Bool> {
  proved require @keep_the_secret()
  claim result

  @move_in_both(player, :done, now)
}

fn Worlds.clear(edit self, player: Player, now: MonotonicTime) -> ProofOnly<Bool> {
  proved require @keep_the_secret()
  claim result

  @move_in_both(player, :clear, now)
}

fn Worlds.rest(edit self, player: Player, now: MonotonicTime) -> ProofOnly<Bool> {
  proved require @keep_the_secret()
  claim result

  // Comparing the rooms halfway through the move keeps the search short.
  game = @one.game else return @move_in_both(player, :rest, now)
  other = @other.game else return @move_in_both(player, :rest, now)
  var halfway = copy self
  if not is_blank(game.plans_of(player)) { _ = refusal(() => halfway.one.take_back_plans(player)) }
  if not is_blank(other.plans_of(player)) {
    _ = refusal(() => halfway.other.take_back_plans(player))
  }

  prove player == @hidden or identical(game.plans_of(player), other.plans_of(player))
  prove games_look_alike(halfway.one.game, halfway.other.game, @hidden)
  prove halfway.look_alike()  // Without this, the step below needs the longer search.

  halfway.one.finish_turn(player)
  halfway.other.finish_turn(player)
  prove halfway.look_alike()
  is_kept = @move_in_both(player, :rest, now)
  prove identical(self, halfway)  // The whole move ends where its two halves did.
  is_kept
}

fn Worlds.auto(edit self, player: Player, now: MonotonicTime) -> ProofOnly<Bool> {
  proved require @keep_the_secret()
  claim result

  proof @views_agree()
  is_kept = @move_in_both(player, :auto, now)

  proof @views_agree()
  is_kept
}

fn Worlds.grow(
  edit self,
  player: Player,
  orders: List<Order>,
  now: MonotonicTime,
) -> ProofOnly<Bool> {
  proved require @keep_the_secret()
  claim result

  @move_in_both(player, :grow(orders), now)
}
