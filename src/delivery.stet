// Sends a client whatever the hall has for them. This runs beside the task that reads their lines,
// so that a write which waits or fails holds up none of their moves.
import net
import shared_state
import tasks
import ./hall { Shared, doorbell }
import ./room { ClientId }
import ./slow_clients

// How often to look at a client who has yet to take what they were sent.
const check_interval = 1s

type Delivery {
  socket: net.ConnId,
  client: ClientId,
  unsent: List<u8> = [],
  last_written: MonotonicTime,
  has_sent_talk: Bool = false,
  untaken: Int = 0,  // how much is unsent, or was unacknowledged at the last look
  untaken_since: MonotonicTime,
}

// What a delivery had yet to send when it ended, unless that had been stuck for too long.
pub type Outcome = left_over(List<u8>) | stuck

// Runs until it's canceled.
pub fn run(socket: net.ConnId, client: ClientId) -> Outcome {
  now = Clock.monotonic()
  var delivery = Delivery { socket, client, last_written: now, untaken_since: now }
  while not tasks.is_canceled() {
    if delivery.unsent.is_empty() { delivery.collect_output() }
    if not delivery.unsent.is_empty() { delivery.write_some() }
    delivery.report_progress()
    if delivery.is_stuck() {
      shared_state.change(Shared, (hall, tx) => hall.dismiss(edit tx, client))
      _ = tasks.sleep(forever)  // Returning would stop the reader short of their last lines.
      return :stuck
    }
  }

  :left_over(delivery.unsent)
}

fn Delivery.collect_output(edit self) {
  client = @client
  has_output = doorbell(client).wait_until(
    if @untaken > 0 { check_interval } else { forever },
    () => shared_state.read(Shared, hall => hall.outbox(client).text != ""),
  )
  if not has_output { return }

  outbox = shared_state.change(Shared, (hall, tx) => {
    tx.wake_all(doorbell(client))
    hall.take_outbox(client)
  })

  @last_written = Clock.monotonic()
  @has_sent_talk = @has_sent_talk or outbox.talk_size > 0
  if @untaken == 0 { @untaken_since = Clock.monotonic() }
  @untaken += outbox.text.size
  @unsent = outbox.text.into_bytes()
}

fn Delivery.write_some(edit self) {
  (outcome, count) =
    tasks.limit_waits(check_interval, () => net.write_counted(@socket, @unsent, check_interval))
  if count > 0 { @last_written = Clock.monotonic() }

  // It's for the reader to end a broken connection, once it has read all that came before the
  // break.
  if outcome is :closed { @unsent.clear() } else { @unsent.remove_range(0, count) }
}

// A write succeeds even if the client's network has failed, so this goes by what they acknowledge.
fn Delivery.report_progress(edit self) {
  before = replace(edit @untaken, @unsent.size + Net.unacked_bytes(@socket))
  if @untaken < before {
    // A break also leaves nothing unacknowledged.
    if Net.peek(@socket) is :broken { return }
    shared_state.change(Shared, (hall, tx) => hall.hear_from(edit tx, @client))
  } else if @untaken > 0 {
    shared_state.change(Shared, (hall, tx) => hall.check_on(edit tx, @client, @untaken_since))
  }
}

fn Delivery.is_stuck(self) -> Bool {
  not @unsent.is_empty()
    and slow_clients.is_stuck(Clock.monotonic() - @last_written, @has_sent_talk)
}
