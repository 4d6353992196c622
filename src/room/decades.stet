// When a decade passes, and how the next begins.
part of room

// When time runs out, a move may still be on its way. The next decade refuses moves for a moment.
const max_pause = 3s

fn Room.begin_decade(edit self, take game: Game, now: MonotonicTime) {
  claim identical(self, Room {
    ..old self,
    seats: @seats,
    game: old game,
    deadline: now + old @turn_time,
    mail: @mail,
  })

  claim @seats == (old @seats).map(seat => seat.in_new_decade(now))
  claim @mail
    == old @mail
      + opening_letters((old self).tenders(), (old self).names(), old game, @deadline - now)

  @deadline = now + @turn_time
  @mail.append(opening_letters(@tenders(), @names(), game, @deadline - now))
  @seats = @seats.map(seat => seat.in_new_decade(now))
  @game = game
}

// Someone who's away is waited for one turn's time in all, so that the others can neither race
// through the century in a short outage, nor be held up in every decade by a long one.
fn Room.awaits(self, seat: Seat, now: MonotonicTime) -> Bool {
  match seat.tender {
    :present(_) => not seat.is_done
    :unresponsive(_, since) | :disconnected(since) => not seat.is_done and now - since < @turn_time
    :wild => false
  }
}

// If everyone's away, a game goes by the clock alone, which gives them the most time to come back.
pub fn Room.is_due(self, now: MonotonicTime) -> Bool {
  // Someone who isn't done, and hasn't been away for a whole turn, is always waited for.
  claim every seat in @seats {
    if result
        and now < @deadline
        and not seat.is_done
        and seat.tender.awaited_since() is some(since) {
      now >= since + @turn_time
    }
  }

  is_attended = @seats.any(seat => seat.tender is :present(_))
  now >= @deadline or (is_attended and not @seats.any(seat => @awaits(seat, now)))
}

pub fn Room.advance_if_due(edit self, now: MonotonicTime) {
  claim if not (old self).is_due(now) { identical(self, old self) }

  // Each person's plan is carried out as they left it.
  claim before Game.advance(game) {
    every player: Player {
      if (old @seats).get(player) is some(seat) and seat.tender is not :wild {
        old @game is some(planned) and game.looks_the_same_to(player, planned)
      }
    }
  }

  // The room goes on with just what the decade left.
  claim if (old self).is_due(now) and old @game is some(planned) {
    @game is some(next) and next.decade == planned.decade + 1
  }

  claim every Game.advance(advanced) returned _ { identical(@game, advanced) }

  // A pause follows a decade whose time ran out, and no other.
  claim if (old self).is_due(now) and old @game is not none {
    @paused_until == if now >= old @deadline { now + min(3s, @turn_time / 10) } else { now }
  }

  if not @is_due(now) { return }
  var game = @game else return
  for player, seat in @seats {
    if seat.tender is :wild { wild.tend(edit game, player, edit @player_rngs[player]) }
  }

  @paused_until = if now >= @deadline { now + min(max_pause, @turn_time / 10) } else { now }
  before = game.colonies()
  pushed = game.advance()
  @announce(before, game, pushed, now)
}

// Tells everyone how a decade turned out, and goes on with the game that it left.
fn Room.announce(
  edit self,
  before: [Colony],
  take game: Game,
  pushed: Map<Cell, Forces>,
  now: MonotonicTime,
) {
  // The ending that's kept is the last thing that the players were told.
  claim if @ending() is some(ending) {
    letters = letters_to_all(@tenders(), ending.text)
    @mail.last_items(letters.size) == letters
  }

  after = game.colonies()
  @tell_everyone("\n" + report.summary(before, after, pushed, @names()))
  if not game.is_over() { return @begin_decade(game, now) }

  @tell_everyone(report.ending(after, @names()))
  @game = game
}
