// One player's place in a room.
part of room

// Who looks after a seat's lichen. A player is away if they're unresponsive or disconnected. One
// who's only unresponsive still has a client, and is still sent their mail.
type Tender =
  | present(ClientId)
  | unresponsive(ClientId, awaited_since: MonotonicTime)
  | disconnected(awaited_since: MonotonicTime)
  | wild

fn Tender.client(self) -> ClientId? {
  match self {
    :present(client) | :unresponsive(client, _) => client
    :disconnected(_) | :wild => none
  }
}

// When the wait for a player began, if they're away.
fn Tender.awaited_since(self) -> MonotonicTime? {
  match self {
    :unresponsive(_, since) | :disconnected(since) => since
    :present(_) | :wild => none
  }
}

fn Tender.is_away(self) -> Bool { @awaited_since() is not none }

fn Tender.awaited_afresh(self, now: MonotonicTime) -> Tender {
  match self {
    :unresponsive(client, _) => :unresponsive(client, now)
    :disconnected(_) => :disconnected(now)
    :present(_) | :wild => self
  }
}

// Whoever has the `key` may take the seat over. A wild seat has none.
data Seat { name: Text, tender: Tender, key: Text? = none, is_done: Bool = false }

spec fn Seat.is_opened_by(self, key: Str) -> Bool { @key is some(own) and own == key }

fn seat_opened_by(key: Str, seats: [Seat]) -> Size? {
  claim result == seats.find_where(seat => seat.is_opened_by(key))

  seats.find_where(seat => seat.key is some(own) and sha256.constant_time_eq(own, key))
}

// Nobody had to wait for a player who was done when they went, so that wait only starts now.
fn Seat.in_new_decade(self, now: MonotonicTime) -> Seat {
  // Nobody starts a decade done, or gains or loses a seat by it.
  claim result == Seat { ..self, tender: result.tender, is_done: false }
  claim result.tender == @tender or (@is_done and @tender.is_away() and result.tender.is_away())
  claim result.tender.client() == @tender.client()

  tender = if @is_done { @tender.awaited_afresh(now) } else { @tender }
  Seat { ..self, tender, is_done: false }
}
