// Handles one connection: it reads each line, and sends whatever the client has to be told.
import net
import shared_state
import tasks
import server/listener
import ./command { max_line_size }
import ./hall { Shared, doorbell }
import ./manual
import ./room { Address, ClientId, TurnTime }

pub fn options(turn_time: TurnTime) -> listener.Options {
  listener.Options {
    // A player who moves in every decade may still be silent for two whole turns.
    idle_timeout: max(1h, turn_time * 3),
    shutdown_timeout: 4s,
    files_per_connection: 0,
    memory_per_connection: 192 << 10,  // an outbox, and a game of its own
    limits: tasks.Limits { cpu: :per_slice(10s), memory: 8 << 20 },
  }
}

// However a connection ends, even in a panic, its Visit is dropped, which tells the hall.
unique type Visit { client: ClientId } cleanup disconnect(client)

fn disconnect(client: ClientId) {
  shared_state.change(Shared, (hall, tx) => hall.disconnect(edit tx, client))
}

pub fn handle_connection(edit connection: listener.Connection) {
  address = Address(connection.source())
  visit = Visit { client: shared_state.change(Shared, (hall, _) => hall.connect(address)) }
  connection.send("{manual.welcome}\n")
  loop {
    outbox = shared_state.change(Shared, (hall, _) => hall.take_outbox(visit.client))

    // In time, talk can fill the socket of someone who isn't reading. That mustn't get them dropped
    // any sooner than their silence would.
    if outbox.talk_size > 0 { connection.write_timeout = connection.idle_timeout }
    connection.send(outbox.text)
    if outbox.is_last { return }

    connection.mark_idle()
    line = next_line(edit connection, visit.client) else continue
    if not command.is_ignored(line) { obey(visit.client, line) }
  }
}

// Returns none if there's output to send first, and only the start of a line that's too long.
fn next_line(edit connection: listener.Connection, client: ClientId) -> List<u8>? {
  connection.read_line_or(
    max_line_size,
    doorbell(client),
    () => shared_state.read(Shared, hall => hall.has_output(client)),
  ) catch :too_long {
    start = connection.read_exact(max_line_size + 1)
    connection.skip_line()
    start
  }
}

fn obey(client: ClientId, line: [u8]) {
  shared_state.change(
    Shared,
    (hall, tx) => hall.run(edit tx, client, command.parse(line)),
  ) catch refusal {
    shared_state.change(
      Shared,
      (hall, tx) => hall.tell(edit tx, client, "Sorry, {refusal.explanation()}"),
    )
  }
}

pub fn send_goodbye(socket: net.Conn, reason: listener.EndReason) {
  match reason {
    :full => _ = Net.write(socket, "The server is full. Try again later.\n")
    :draining => _ = Net.write(socket, "The server is shutting down.\n")
    :idle => _ = Net.write(socket, "You have been silent for too long. Goodbye.\n")
    :stopped(_) | :too_long | :closed | :aborted => {}
  }
}
