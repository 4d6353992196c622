// Networks that go silent, with no close.
import net
import random
import server/scenarios { wait, write_bytes }
import ../main { with_realistic_net }
import ./helpers { read_all, receive, resume_line, seat_ann, send }
import ./realistic_net { AnnsLink, Link }

// Silences ann's network for 5 minutes, and returns all that bob is told in that time. He sends
// what `line_at` gives for each tenth second.
fn cut_off(ann: net.Conn, line_at: fn(Int) -> Text) -> Text {
  AnnsLink.set_silent(true)
  start = Clock.monotonic()
  var told = ""
  for second in 0..300 by 10 {
    // This is the longest that keepalive takes. It only runs while there's nothing to acknowledge.
    if second == 200 and AnnsLink.is_idle() { net.reset(ann) }
    line = line_at(second)
    told.add(write_bytes("bob", "{line}\n", 1s).bytes().utf8_lossy())
    wait(start + 1s * (second + 9) - Clock.monotonic())
    told.add(write_bytes("bob", "", 1ms).bytes().utf8_lossy())
    wait(start + 1s * (second + 10) - Clock.monotonic())
  }

  told
}

test "a player whose network goes silent is away within 5 minutes, and the usual wait follows"
    with scenarios, AnnsLink = Link {} {
  (line, first, period) =
    each(("", 0, 300), ("say Are you there?", 60, 300), ("rest", 180, 300), ("say hi", 0, 10))
  comes_back = each(false, true)
  with_realistic_net(5m, () => {
    ann = seat_ann()
    _ = send("bob", "join tor bob\nstart")
    resume = resume_line(read_all(ann))
    told = cut_off(ann, second => if (second - first) % period == 0 { line } else { "" })
    expect told.count("ann is away.") == 1

    wait(10s)
    expect receive("bob").contains("Decade 2 of 10.") or told.contains("Decade 2 of 10.")
    expect send("bob", "rest") == "bob is done.\n"
    if comes_back {
      expect send("phone", resume).contains("Decade 2 of 10. You are A.")
      expect receive("bob") == "ann is back.\n"
    } else {
      wait(280s)
      rest = send("bob", "rest\n".repeat(8))
      expect rest.contains("The century is over.") and not rest.contains("ann is away.")
    }
  })
}

test "an outage of 30 seconds costs nothing" with scenarios, AnnsLink = Link {} {
  with_realistic_net(5m, () => {
    ann = seat_ann()
    _ = send("bob", "join tor bob\nstart") + read_all(ann)
    wait(2m)
    AnnsLink.set_silent(true)
    expect send("bob", "say Still there?") == "bob says: Still there?\n"
    wait(65s)  // TCP doubles its wait after each try, so the next may come that much later.
    AnnsLink.set_silent(false)
    expect read_all(ann) == "bob says: Still there?\n"
    wait(100s)
    expect receive("bob") == ""
  })
}

// Starts a game, and returns once ann counts as away, 80 seconds into it.
fn make_ann_unresponsive() -> net.Conn {
  ann = seat_ann()
  _ = send("bob", "join tor bob\nstart") + read_all(ann)
  AnnsLink.set_silent(true)
  expect send("bob", "say hi") == "bob says: hi\n"
  wait(79s)
  expect write_bytes("bob", "", 2s).bytes() == "ann is away.\n"
  ann
}

test "someone who stopped responding is back as soon as they take output or send anything"
    with scenarios, AnnsLink = Link {} {
  sent = each("", "g", "\n")
  with_realistic_net(5m, () => {
    ann = make_ann_unresponsive()
    expect send("bob", "say Gone?") == "bob says: Gone?\n"
    if sent == "" { AnnsLink.set_silent(false) } else { ann.add(sent) }
    expect receive("bob") == "ann is back.\n"
    expect read_all(ann) == "bob says: hi\nann is away.\nbob says: Gone?\nann is back.\n"
    wait(75s)
    expect receive("bob") == ""
  })
}

test "when a silent connection finally breaks, nobody is told again, or waits any longer"
    with scenarios, AnnsLink = Link {} {
  with_realistic_net(5m, () => {
    ann = make_ann_unresponsive()
    wait(100s)
    AnnsLink.set_silent(false)  // A broken connection has nothing unacknowledged.
    net.reset(ann)
    expect send("bob", "rest") == "bob is done.\n"
    wait(195s)
    expect not receive("bob").contains("ann is ")
    expect send("bob", "rest") == "bob is done.\n"
    wait(6s)
    expect receive("bob").contains("Decade 3 of 10.")
  })
}

test "someone who joins is told of a player who has already stopped responding"
    with scenarios, AnnsLink = Link {} {
  with_realistic_net(5m, () => {
    _ann = seat_ann()
    AnnsLink.set_silent(true)
    _ = send("bob", "join tor bob")
    wait(81s)
    expect receive("bob") == "ann is away.\n"
    expect send("cy", "join tor cy").contains("Players: ann, bob, cy.\nann is away.\nWait ")
  })
}

test "whenever a rival's network fails, and whatever anyone does, I'm told within 5 minutes" (
  seed: u32,
) with scenarios, AnnsLink = Link {} {
  with_realistic_net(each(1m, 1h), () => {
    var rng = random.new(seed)
    ann = seat_ann()
    _ = send("bob", "join tor bob")
    resume = resume_line(send("eve", "join tor eve"))
    if rng.chance(0.7) { _ = send("bob", "start") }
    wait(1s * rng.below(30))
    _ = receive("bob") + read_all(ann)

    // eve may keep changing connections, which uses up the game's notices.
    (quiet_time, floods) = (10 * rng.below(25), rng.chance(0.5))
    lines = ["", "", "say hi", "rest", "start", "bot", "plan"]
    told = cut_off(ann, second => {
      if second < quiet_time { return "" }
      if floods {
        for turn in 0..if second == quiet_time { 22 } else { 2 } {
          _ = write_bytes("eve {turn % 2}", "{resume}\n", 1ms)
        }
      }

      lines[rng.below(lines.size)]
    })

    expect told.count("ann is away.") + told.count("ann leaves.") == 1
  })
}
