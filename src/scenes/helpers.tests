// What the tests of the whole server share.
import net
import tasks
import server/scenarios { wait, write_bytes }

// ## Refusals

pub const not_seated = "Sorry, you aren't in a game. Try `join GAME NAME`.\n"
pub const no_such_seat = "Sorry, that key fits no seat. The game may be over.\n"
pub const too_late = "Sorry, time ran out, and a new decade has just begun. Look, and try again.\n"
pub const bad_remark = "Sorry, say 1 to 200 plain characters: `say good luck`.\n"

// ## Clients that have names

// Sends a line on the named connection, which stays open, and returns what arrives.
pub fn send(connection: Str, line: Str) -> Text {
  write_bytes(connection, "{line}\n", 1s).bytes().utf8_lossy()
}

pub fn receive(connection: Str) -> Text { write_bytes(connection, "", 1s).bytes().utf8_lossy() }

pub fn resume_line(told: Str) -> Text {
  told.lines().first_where(line => line.starts_with("  resume ")) else panic("no key was given")
}

// Starts a game between ann and bob, and returns all that ann was told.
pub fn start_game() -> Text {
  joined = send("ann", "join tor ann")
  _ = send("bob", "join tor bob\nstart")
  joined + receive("ann")
}

// Returns 200 ms into decade 2, since each read takes 100 ms.
pub fn let_decade_1_run_out() {
  _ = start_game()
  for name in ["ann", "bob"] {
    expect write_bytes(name, "", 62s).bytes().contains("Decade 2 of 10.")
  }
}

// ## A client that needn't read

// Seats ann in the game tor, on a connection that she can write to without reading.
pub fn seat_ann() -> net.Conn {
  ann = net.connect("127.0.0.1", 8090)
  ann.add("join tor ann\n")
  wait(100ms)
  ann
}

// Returns all that arrives, until the connection ends or has been quiet for a second.
pub fn read_all(connection: net.Conn) -> Text {
  var told = List<u8>()
  while tasks.limit_waits(1s, () => Net.read(connection, edit told, 64 << 10)) is :ok(_) {}
  told.utf8_lossy()
}
