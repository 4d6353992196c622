// Who is connected, and what each of them has yet to be sent.
part of hall

const outbox_changed = tasks.Notify.new()

// A change copies each row that it edits. The outbox is frozen, or noting each sign of life would
// copy all that a slow reader has waiting.
data Client { address: Address, outbox: Frozen<Outbox>, last_heard: MonotonicTime }

spec fn differ_only_in_outboxes(
  one: Table<ClientId, Client>,
  other: Table<ClientId, Client>,
) -> Bool {
  every client: ClientId {
    one.get(client)?.address == other.get(client)?.address
      and one.get(client)?.last_heard == other.get(client)?.last_heard
  }
}

pub fn Hall.connect(edit self, address: Address) -> ClientId {
  @connections_seen += 1
  client = ClientId(@connections_seen)
  @clients.put(client, Client {
    address,
    outbox: Frozen.of(Outbox {}),
    last_heard: Clock.monotonic(),
  })

  client
}

pub fn Hall.disconnect(edit self, edit tx: Tx, client: ClientId) {
  if @seating.get(client) is some(game) {
    @in_room(edit tx, game, room => room.disconnect(client, Clock.monotonic()))
  }

  @clients.remove(client)
}

// ## Signs of life

// The client has sent something, or taken some of their output.
pub fn Hall.hear_from(edit self, edit tx: Tx, client: ClientId) {
  @clients.at_to_edit(client).last_heard = Clock.monotonic()
  if @seating.get(client) is some(game) and @rooms.at(game).is_unresponsive(client) {
    @in_room(edit tx, game, room => room.mark_responsive(client))
  }
}

// The client has had output to take ever since that time.
pub fn Hall.check_on(edit self, edit tx: Tx, client: ClientId, untaken_since: MonotonicTime) {
  now = Clock.monotonic()
  if not slow_clients.is_unresponsive(untaken_since, @clients.at(client).last_heard, now) { return }
  if @seating.get(client) is some(game) and not @rooms.at(game).is_unresponsive(client) {
    @in_room(edit tx, game, room => room.mark_unresponsive(client, now))
  }
}

// ## Output

// This is woken when the client's outbox changes.
pub fn doorbell(client: ClientId) -> tasks.Notify { outbox_changed.derive(Int(client)) }

pub fn Hall.outbox(self, client: ClientId) -> read Outbox { @clients.at(client).outbox.value }

pub fn Hall.take_outbox(edit self, client: ClientId) -> Outbox {
  edit outbox = @clients.at_to_edit(client).outbox
  replace(edit outbox, Frozen.of(Outbox { is_dismissed: outbox.is_dismissed })).into_owned()
}

pub fn Hall.tell(edit self, edit tx: Tx, client: ClientId, text: Str, is_talk: Bool = false) {
  @clients.at_to_edit(client).outbox.edit_value(outbox => outbox.add(text, is_talk))
  tx.wake_all(doorbell(client))
}

pub fn Hall.dismiss(edit self, edit tx: Tx, client: ClientId) {
  @tell(edit tx, client, "Goodbye.")
  @clients.at_to_edit(client).outbox.edit_value(outbox => { outbox.is_dismissed = true })
}
