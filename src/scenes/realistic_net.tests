// The simulated network discards what was sent before a reset, and acknowledges what never arrived.
// This makes the connection to ann fail as a real one does.
import net
import tasks

pub data RealisticNet {}

// A test breaks ann's connection through this. She has to be the one who makes her game.
pub shared port AnnsLink = Link { note_write, reset, is_reset, set_silent, lost_on, is_idle }

pub data Link {
  socket: net.ConnKey? = none,
  was_reset: Bool = false,
  lost: Int? = none,  // how much has been written since it went silent, if it has
}

// A test can't see the server's end of a connection. So ann's is recognized by this text, which is
// only sent to her, when she makes her game.
const anns_arrival = "Players: ann.\n"

fn Link.note_write(edit self, socket: net.ConnKey, bytes: [u8]) {
  if bytes.contains(anns_arrival) { @socket = socket }
  if @socket == socket { @lost = @lost.map(size => size + bytes.size) }
}

pub fn Link.set_silent(edit self, is_silent: Bool) {
  @lost = if is_silent { 0 } else { none }
}

fn Link.lost_on(self, socket: net.ConnKey) -> Int {
  if @socket == socket { @lost else 0 } else { 0 }
}

pub fn Link.is_idle(self) -> Bool { @lost == 0 }

pub fn Link.reset(edit self) { @was_reset = true }

fn Link.is_reset(self, socket: net.ConnKey) -> Bool { @was_reset and @socket == socket }

fn can_write(socket: net.Conn, bytes: [u8]) -> Bool {
  AnnsLink.note_write(socket.id().key(), bytes)
  not AnnsLink.is_reset(socket.id().key())
}

// The write takes a moment to fail, so that a test can have her last lines arrive during it.
fn meets_reset(socket: net.Conn, bytes: [u8]) -> Bool {
  if can_write(socket, bytes) { return false }
  _ = tasks.sleep(200ms)
  true
}

pub RealisticNet is Net {
  fn write(self, c: net.Conn, bytes: [u8]) -> Net.write {
    if meets_reset(c, bytes) { :closed } else { Net.write(c, bytes) }
  }

  fn write_counted(self, c: net.Conn, bytes: [u8], idle: Duration) -> Net.write_counted {
    if meets_reset(c, bytes) { :closed(0) } else { Net.write_counted(c, bytes, idle) }
  }

  fn write_some(self, c: net.Conn, bytes: [u8]) -> Net.write_some {
    if can_write(c, bytes) { Net.write_some(c, bytes) } else { :sent(0) }
  }

  fn unacked_bytes(self, c: net.Conn) -> Int {
    Net.unacked_bytes(c) + AnnsLink.lost_on(c.id().key())
  }

  forward listen, listen_as, accept, connect, connect_public, read, write_pieces, read_some, peek
  forward wait_for_any, wait_for_close, bytes_written, peer_key, cancel_on_close
  forward shutdown, cancel_holder, close, reset_on_close, is_open, keep_open, attach_to_task
}
