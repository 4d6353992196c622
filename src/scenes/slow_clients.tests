// Clients who read slowly or not at all, or hang up. Their moves count all the same.
import random
import server/scenarios { wait, write_bytes }
import ../main { with_realistic_net, with_server, with_turns_of }
import ./helpers { read_all, receive, resume_line, seat_ann, send }
import ./realistic_net { AnnsLink, Link }

test "others' talk doesn't hold up the moves of a player who has stopped reading" with scenarios {
  set_time_limit(120s)
  with_turns_of(100s, () => {
    ann = seat_ann()
    rivals = ["bob", "cy", "dee"]
    for name in rivals { _ = send(name, "join tor {name}") }
    var told = send("bob", "start")
    start = Clock.monotonic()
    for step in 0..162 {
      wait(start + 5s * step - Clock.monotonic())
      if step % 20 == 16 { ann.add("auto\ndone\n") }
      for name in rivals {
        reply = send(name, "say " + "a".repeat(200))
        if name == "bob" { told.add(reply) }
      }
    }

    told.add(receive("bob"))
    decades = told.split_text("Ten years pass.").list()
    expect decades.size == 9
    for decade in decades[..8] { expect decade.count("ann is done.") == 1 }
    expect told.count("bob: 0 grown") == 8 and not told.contains("ann: 0 grown")

    heard = read_all(ann)
    expect heard.size > 96 << 10  // The simulated network holds 64 KB.
    expect heard.count(" says: ") == told.count(" says: ")
    expect heard.count("Ten years pass.") == 8
    expect not receive("bob").contains("ann is done.")
  })
}

test "a move counts at once, whatever she has left unread, others send, or she does next" (
  seed: u32,
) with scenarios, AnnsLink = Link {} {
  with_realistic_net(60s, () => {
    var rng = random.new(seed)
    ann = seat_ann()
    _ = send("bob", "join tor bob") + send("cy", "join tor cy\nstart")
    for _ in 0..[0, 30, 45][rng.below(3)] {  // The last fills her socket.
      ann.add("rules\n")
      wait(50ms)
    }

    _ = receive("bob")
    padding = ["", "map\n", "x".repeat(5000) + "\n"][rng.below(3)]
    ending = ["", "quit\n", "quit\nleave\n"][rng.below(3)]
    hangs_up = rng.chance(0.7)
    if hangs_up and rng.chance(0.7) { AnnsLink.reset() }
    _ = write_bytes("cy", ["say bye\n", "rest\n", "map\n"][rng.below(3)], 10ms)
    ann.add("{padding}auto\n{padding}done\n{ending}")
    if hangs_up { Net.shutdown(ann) }

    wait(400ms)
    expect receive("bob").lines().filter(line => line.starts_with("ann ")).join(" ")
      == if hangs_up or ending != "" { "ann is done. ann is away." } else { "ann is done." }
  })
}

test "a last line with no ending isn't carried out, but the whole ones before it are"
    with scenarios {
  with_server(() => {
    ann = seat_ann()
    _ = send("bob", "join tor bob\nstart")
    resume = resume_line(read_all(ann))
    ann.add("auto\ndone")
    Net.shutdown(ann)
    plan = read_all(ann)
    expect plan.starts_with("Colony at ") and not plan.contains(" 0 planned")
    expect receive("bob") == "ann is away.\n"
    back = send("phone", resume)
    expect back.contains(plan) and back.ends_with("then be `done`.\n")
  })
}

test "a player who reads a long burst's answers as they come gets them all" with scenarios {
  with_server(() => {
    ann = seat_ann()
    ann.add("map\n".repeat(300) + "quit\n")
    var told = List<u8>()
    while Net.read(ann, edit told, 16 << 10) is :ok(_) { wait(100ms) }
    expect told.utf8_lossy().count("~") == 300 * 108
    expect told.ends_with("\nGoodbye.\n")
  })
}

test "a player who falls too far behind is dismissed, once their moves have counted"
    with scenarios {
  with_server(() => {
    ann = seat_ann()
    _ = send("bob", "join tor bob\nstart")
    ann.add("rules\n".repeat(2000) + "auto\ndone\n")
    wait(1.5s)
    expect receive("bob") == "ann is done.\nann is away.\n"
    expect read_all(ann).ends_with("\nYou have fallen too far behind. Goodbye.\n")
  })
}

test "output that's stuck for a minute closes a connection, unless it's been sent talk"
    with scenarios {
  has_talked = each(false, true)
  with_turns_of(5h, () => {
    ann = seat_ann()
    _ = send("bob", "join tor bob" + if has_talked { "\nsay hi" } else { "" })
    ann.add("rules\n".repeat(45))
    wait(57s)
    expect receive("bob") == ""
    wait(5s)
    expect receive("bob") == if has_talked { "" } else { "ann leaves.\n" }
    expect (Net.peek(ann) is :broken) != has_talked
  })
}
