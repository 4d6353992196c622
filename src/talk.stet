// Handles one connection: it reads each line, and sends whatever the client has to be told.
import net
import shared_state
import tasks
import server/listener
import ./command
import ./hall { Shared, doorbell }
import ./manual
import ./room { Address, ClientId, TurnTime }

const max_line_size = 1024

pub fn options(turn_time: TurnTime) -> listener.Options {
  listener.Options {
    // A player who moves in every decade may still be silent for two whole turns.
    idle_timeout: max(1h, turn_time * 3),
    shutdown_timeout: 4s,
    files_per_connection: 0,
    memory_per_connection: 192 << 10,  // an outbox, and a game of its own
    limits: tasks.Limits { cpu: :per_slice(10s), memory: 8 << 20 },
  }
}

// However a connection ends, even in a panic, its Visit is dropped, which tells the hall.
unique type Visit { client: ClientId } cleanup disconnect(client)

fn disconnect(client: ClientId) {
  shared_state.change(Shared, (hall, tx) => hall.disconnect(edit tx, client))
}

pub fn handle_connection(edit connection: listener.Connection) {
  address = Address(connection.source())
  visit = Visit { client: shared_state.change(Shared, (hall, _) => hall.connect(address)) }
  connection.send("{manual.welcome}\n")
  loop {
    outbox = shared_state.change(Shared, (hall, _) => hall.take_outbox(visit.client))

    // In time, talk can fill the socket of someone who isn't reading. That mustn't get them dropped
    // any sooner than their silence would.
    if outbox.talk_size > 0 { connection.write_timeout = connection.idle_timeout }
    connection.send(outbox.text)
    if outbox.is_last { return }

    connection.mark_idle()
    line = connection.read_line_or(
      max_line_size,
      doorbell(visit.client),
      () => shared_state.read(Shared, hall => hall.has_output(visit.client)),
    ) else continue
    if not line.trim().is_empty() { obey(visit.client, line) }
  }
}

fn obey(client: ClientId, line: [u8]) {
  shared_state.change(
    Shared,
    (hall, tx) => hall.run(edit tx, client, command.parse(line)),
  ) catch refusal {
    shared_state.change(
      Shared,
      (hall, tx) => hall.tell(edit tx, client, "Sorry, {refusal.explanation()}"),
    )
  }
}

pub fn send_goodbye(socket: net.Conn, reason: listener.EndReason) {
  match reason {
    :full => _ = Net.write(socket, "The server is full. Try again later.\n")
    :draining => _ = Net.write(socket, "The server is shutting down.\n")
    :idle => _ = Net.write(socket, "You have been silent for too long. Goodbye.\n")
    :too_long => _ = Net.write(socket, "That line is too long. Goodbye.\n")
    :stopped(_) | :closed | :aborted => {}
  }
}
