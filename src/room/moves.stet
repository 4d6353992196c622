// The moves that players make from their seats.
part of room

// allow(slow-guard): a room has at most four seats.
pub fn Room.play(edit self, client: ClientId, move: Move, now: MonotonicTime) {
  require not @is_unresponsive(client)

  // A client only ever moves for the seat that they hold.
  claim before Room.make_move(_, player, _, _) {
    (old @seats).get(player) is some(seat) and seat.tender == :present(client)
  }

  // A move that's refused changes nothing.
  claim if fails { identical(self, old self) }

  // The pause refuses just the moves that may have been meant for the decade before.
  claim (fails :too_late) == (now < old @paused_until and move is :grow(_) | :auto | :done | :rest)

  if @is_too_late(move, now) { fail Refusal.too_late }
  @make_move(@player(client), move, now)
  @advance_if_due(now)
}

fn Room.is_too_late(self, move: Move, now: MonotonicTime) -> Bool {
  now < @paused_until and move is :grow(_) | :auto | :done | :rest
}

fn Room.make_move(edit self, player: Player, move: Move, now: MonotonicTime) {
  // No move changes the boulder, or another player's plan.
  claim if old @game is some(before) {
    @game is some(after) and after.differs_only_in_plans_of(player, before)
  }

  // Nor does it change the time that's left, or another player's seat.
  claim if old @game is not none {
    @deadline == old @deadline
      and every other, seat in old @seats { other == player or @seats.get(other) == seat }
  }

  // The game gets just the orders that were given, and its answer is the room's.
  claim if move is :grow(orders) and old @game is some(before) {
    @game is some(after)
      and if revised(before.plans_of(player), orders) fails _ {
        fails and identical(after, before)
      } else {
        succeeds and identical(after.plans_of(player), revised(before.plans_of(player), orders))
      }
  }

  // A change of plan is shown to its player alone.
  claim if succeeds and move is :grow(_) | :auto | :clear {
    @game is some(game)
      and @mail
        == old @mail + match (old @seats)[player].tender.client() {
          some(to) => [Letter { to, text: report.plans(game.view(player)) }]
          none => []
        }
  }

  // Whatever the move, nobody's plan changes without their being shown it.
  claim if succeeds
      and old @game is some(before)
      and @game is some(after)
      and not identical(after.plans_of(player), before.plans_of(player))
      and (old @seats)[player].tender.client() is some(to) {
    @mail.get(old @mail.size) == Letter { to, text: report.plans(after.view(player)) }
  }

  match move {
    :bot => @add_bot()
    :start => @start(now)
    :plan => @tell(player, report.briefing(@started_game().view(player), @names()))
    :grow(orders) => {
      edit game = @started_game()
      game.assign(player, orders) catch reason { fail Refusal.bad_order(reason) }
    }
    :auto => {
      edit game = @game else fail Refusal.not_started
      wild.tend(edit game, player, edit @player_rngs[player])
    }
    :clear => @started_game().clear(player)
    :done => {
      if has_yet_to_plan(@started_game().plans_of(player)) { fail Refusal.nothing_planned }
      @finish_turn(player)
    }
    :rest => {
      if not is_blank(@started_game().plans_of(player)) { @take_back_plans(player) }
      @finish_turn(player)
    }
    :leave => @leave(player, now)
  }

  if move is :grow(_) | :auto | :clear { @show_plans(player) }
}

fn Room.show_plans(edit self, player: Player) {
  @tell(player, report.plans(@started_game().view(player)))
}

fn Room.take_back_plans(edit self, player: Player) {
  @started_game().clear(player)
  @show_plans(player)
}

fn is_blank(plans: [plan.Plan]) -> Bool { plans.all(plan => plan.spent() == 0) }

// A `done` that comes twice, or just after its decade has ended, mustn't throw away the next one.
fn has_yet_to_plan(plans: [plan.Plan]) -> Bool {
  is_blank(plans) and plans.any(plan => plan.can_grow())
}

fn Room.start(edit self, now: MonotonicTime) {
  if @game is not none { fail Refusal.already_started }
  players = PlayerCount.of(@seats.size) else fail Refusal.too_few_players
  @begin_decade(Game(spores.scatter(players, edit @spore_rng)), now)
}

fn Room.finish_turn(edit self, player: Player) {
  if @seats[player].is_done { return @tell(player, "You're done already.") }
  @seats[player].is_done = true
  @tell_everyone("{@seats[player].name} is done.")
}
