// Lines that aren't commands, have the wrong number of words, or are too long.
import random
import server/scenarios { wait, write_bytes }
import ../main { with_server }
import ./helpers { bad_remark, let_decade_1_run_out, receive, send, start_game }

test "a typo or a blank line keeps the connection, and quit closes it" with scenarios {
  with_server(() => {
    _ = receive("ann")
    reply = write_bytes("ann", "mpa\r\n\r\nquit\r\nmap\r\n", 1s)
    expect reply.bytes() == "Sorry, that isn't a command. Try `help`.\nGoodbye.\n"
    expect reply.is_closed()
  })
}

test "a `join` or `resume` with too few or too many words is told what to give" with scenarios {
  with_server(() => {
    _ = start_game() + receive("cy")
    for name in ["cy", "ann"] {
      for line in ["join", "join tor", "join my game ann", "join tor!"] {
        expect send(name, line) == "Sorry, give a game and a name, one word each: `join tor ann`.\n"
      }

      for line in ["resume", "resume tor", "resume tor a b"] {
        expect send(name, line) == "Sorry, give a game and your key: `resume GAME KEY`.\n"
      }
    }
  })
}

test "a command that takes no words says so, ahead of any other refusal" with scenarios {
  with_server(() => {
    _ = receive("cy")
    expect send("cy", "bot 2") == "Sorry, `bot` takes no other words.\n"
    let_decade_1_run_out()
    expect send("ann", "DONE now") == "Sorry, `done` takes no other words.\n"
    wait(3s)
    _ = send("ann", "auto")
    expect send("ann", "DONE now") == "Sorry, `done` takes no other words.\n"
    expect send("ann", "quit now") == "Sorry, `quit` takes no other words.\n"
    expect send("ann", "sayhello\ndance now")
      == "Sorry, that isn't a command. Try `help`.\n".repeat(2)
    expect receive("bob") == ""
    expect send("ann", "done") == "ann is done.\n"
  })
}

const too_long = "Sorry, that line is too long.\n"

test "a pasted paragraph is refused as any long `say` is, and costs no seat" with scenarios {
  with_server(() => {
    _ = send("ann", "join tor ann") + send("bob", "join tor bob") + receive("ann")
    for line in ["say " + "a".repeat(1100), "SAY hi".pad_end(1100)] {
      expect send("ann", "{line}\nsay hi") == bad_remark + "ann says: hi\n"
      expect receive("bob") == "ann says: hi\n"
    }
  })
}

test "any other line over 1,024 bytes is refused whole, and once" with scenarios {
  with_server(() => {
    _ = start_game()
    plan = send("ann", "grow 1")
    for line in [
      "x".repeat(1025) + " leave",
      "x".repeat(1_000_000),
      "help".pad_end(1025),
      "say" + "a".repeat(1100),
      " ".repeat(1025),
    ] {
      expect send("ann", line) == too_long
    }

    for ending in ["", "\r"] {
      expect send("ann", "help".pad_end(1024) + ending).starts_with("games  ")
    }

    expect send("ann", "plan").ends_with(plan)
    expect receive("bob") == ""
  })
}

test "whatever its length and however it arrives, a mistyped line gets one refusal and no more" (
  seed: u32,
  has_begun: Bool,
) with scenarios {
  with_server(() => {
    var rng = random.new(seed)
    _ = send("ann", "join tor ann") + send("bob", "join tor bob")
    if has_begun { _ = send("ann", "start\ngrow 1") }
    _ = receive("ann") + receive("bob")
    standing = send("ann", "games\nplan")

    // Any part of such a line would be a command, if it were cut in the right place.
    words = ["leave", "quit", "clear", "rest", "say", "grow", "join"]
    for _ in 0..4 {
      size = [20, 1020, 4090, 20_000][rng.below(4)] + rng.below(10)
      (first, last) = (words[rng.below(words.size)], words[rng.below(words.size)])
      line = "{first} \u{7}".pad_end(size - last.size) + last + ["\n", "\r\n"][rng.below(2)]
      cut = if rng.chance(0.5) { rng.below(line.size) } else { line.size - 1 }
      told = write_bytes("ann", line[..cut], 100ms).bytes()
        + write_bytes("ann", line[cut..], 100ms).bytes()
      expect told.utf8_lossy().lines() is [refusal] and refusal.starts_with("Sorry, ")
    }

    expect send("ann", "games\nplan") == standing
    expect receive("bob") == ""
  })
}
