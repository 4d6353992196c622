// Handles one connection: it carries out each line as it arrives, whether or not the client is
// reading what they're sent.
import net
import shared_state
import tasks
import server/listener
import ./command
import ./delivery
import ./hall { Shared, doorbell }
import ./lines { Lines }
import ./manual
import ./room { Address, ClientId, TurnTime }
import ./slow_clients { Pace }

const read_size = 4096

pub fn options(turn_time: TurnTime) -> listener.Options {
  listener.Options {
    // A player who moves in every decade may still be silent for two whole turns.
    idle_timeout: max(1h, turn_time * 3),
    write_timeout: slow_clients.max_stuck_time,
    shutdown_timeout: 4s,
    files_per_connection: 0,
    memory_per_connection: 192 << 10,  // an outbox, and a game of its own
    limits: tasks.Limits { cpu: :per_slice(10s), memory: 8 << 20 },
  }
}

// A client's time in the hall. Dropping it is what disconnects them, so that happens however their
// connection ends, even in a panic.
unique type Visit { client: ClientId } cleanup disconnect(client)

fn connect(address: Address) -> Visit {
  Visit { client: shared_state.change(Shared, (hall, _) => hall.connect(address)) }
}

fn disconnect(client: ClientId) {
  shared_state.change(Shared, (hall, tx) => hall.disconnect(edit tx, client))
}

pub fn handle(edit connection: listener.Connection) {
  visit = connect(Address(connection.source()))
  (client, socket) = (visit.client, connection.socket)
  connection.send("{manual.welcome}\n")

  // The reader decides when the connection is over, and that cancels the delivery.
  (failure, delivered) =
    tasks.race(() => read_to_the_end(edit connection, client), () => delivery.run(socket, client))
  :left_over(unsent) = delivered else fail listener.EndReason.aborted

  last_output = concat([unsent, take_output(client)])
  drop(visit)  // This disconnects them now, so that the others needn't wait for them to read.
  if not last_output.is_empty() { connection.send(last_output) }
  connection.mark_idle()
  if failure is some(reason) { fail reason }
}

fn take_output(client: ClientId) -> Text {
  shared_state.change(Shared, (hall, _) => hall.take_outbox(client)).text
}

// A task in a race can't fail, so this returns the failure that ended the reading, if one did.
fn read_to_the_end(edit connection: listener.Connection, client: ClientId) -> listener.EndReason? {
  read_lines(edit connection, client) catch reason { return reason }
  none
}

// Returns after a `quit`, or once the client has been dismissed and nothing more has arrived.
fn read_lines(edit connection: listener.Connection, client: ClientId) {
  var lines = Lines(), pace = Pace { last_kept_up: Clock.monotonic() }, input_since_dismissal = 0
  loop {
    connection.mark_idle()
    input = connection.read_some(read_size)
    shared_state.change(Shared, (hall, tx) => hall.hear_from(edit tx, client))
    for line in lines.add(input) {
      if command.is_ignored(line) { continue }
      let_catch_up(client, edit pace)
      if obey(client, line) is :quit or not tasks.yield_now() { return }
    }

    if is_dismissed(client) { input_since_dismissal += input.size }
    if slow_clients.has_sent_enough(input_since_dismissal) { return }
    if not wait_for_input(edit connection, client) { return }
  }
}

// Returns false if the client has been dismissed, and there's none.
fn wait_for_input(edit connection: listener.Connection, client: ClientId) -> Bool {
  connection.mark_idle()
  match connection.wait_for_input_or(
    doorbell(client),
    connection.idle_timeout,
    () => is_dismissed(client),
  ) {
    :input => true
    :condition_met => connection.buffered_size() > 0 or not net.read_would_block(connection.socket)
    :timed_out => fail listener.EndReason.idle
  }
}

fn is_dismissed(client: ClientId) -> Bool {
  shared_state.read(Shared, hall => hall.outbox(client).is_dismissed)
}

fn let_catch_up(client: ClientId, edit pace: Pace) {
  size = backlog(client)
  if pace.time_to_wait(size, Clock.monotonic()) is some(limit) {
    _ = doorbell(client).wait_until(limit, () => backlog(client) < size)
  }
}

fn backlog(client: ClientId) -> Int {
  shared_state.read(Shared, hall => hall.outbox(client).backlog())
}

// Returns none if the line is refused.
fn obey(client: ClientId, line: [u8]) -> command.Command? {
  {
    parsed = command.parse(line)
    shared_state.change(Shared, (hall, tx) => hall.run(edit tx, client, parsed))
    parsed
  } catch refusal {
    shared_state.change(
      Shared,
      (hall, tx) => hall.tell(edit tx, client, "Sorry, {refusal.explanation()}"),
    )
    none
  }
}

pub fn send_goodbye(socket: net.Conn, reason: listener.EndReason) {
  match reason {
    :full => _ = Net.write(socket, "The server is full. Try again later.\n")
    :draining => _ = Net.write(socket, "The server is shutting down.\n")
    :idle => _ = Net.write(socket, "You have been silent for too long. Goodbye.\n")
    :stopped(_) | :too_long | :closed | :aborted => {}
  }
}
