// Sends a client whatever the hall has for them. This runs beside the task that reads their lines,
// so that a write which waits or fails holds up none of their moves.
import net
import shared_state
import tasks
import ./hall { Shared, doorbell }
import ./room { ClientId }

// How long a client's output may be stuck, unless they've been sent any talk.
pub const max_stuck_time = 1m

// How often to look at a client who has yet to take what they were sent.
const check_interval = 1s

// Runs until it's canceled. Returns what it had left to send, or none if that was stuck for too
// long.
pub fn run(socket: net.Conn, client: ClientId) -> List<u8>? {
  var unsent = List<u8>(), has_sent_talk = false, last_written = Clock.monotonic()
  while not tasks.is_canceled() {
    if unsent.is_empty() {
      if not wait_for_output(client, forever) { continue }
      outbox = shared_state.change(Shared, (hall, tx) => {
        tx.wake_all(doorbell(client))
        hall.take_outbox(client)
      })

      has_sent_talk = has_sent_talk or outbox.talk_size > 0
      unsent = outbox.text.into_bytes()
      last_written = Clock.monotonic()
    }

    if write_some(socket, edit unsent) { last_written = Clock.monotonic() }

    // In time, talk can fill the socket of someone who isn't reading. That mustn't get them
    // dropped.
    if not has_sent_talk and Clock.monotonic() - last_written >= max_stuck_time {
      shared_state.change(Shared, (hall, tx) => hall.dismiss(edit tx, client))
      _ = tasks.sleep(forever)  // Returning would stop the reader short of their last lines.
      return none
    }
  }

  unsent
}

fn wait_for_output(client: ClientId, timeout: Duration) -> Bool {
  doorbell(client)
    .wait_until(timeout, () => shared_state.read(Shared, hall => hall.has_output(client)))
}

// Removes what's been written, or can never be. Returns false if it's stuck.
fn write_some(socket: net.Conn, edit unsent: List<u8>) -> Bool {
  (outcome, count) =
    tasks.limit_waits(check_interval, () => net.write_counted(socket, unsent, check_interval))

  // It's for the reader to end a broken connection, once it has read all that came before the
  // break.
  if outcome is :closed { unsent.clear() } else { unsent.remove_range(0, count) }
  count > 0 or unsent.is_empty()
}
