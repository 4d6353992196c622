// What `say` sends to whom, and its limits.
import tasks
import server/scenarios { close, wait }
import ../main { with_server }
import ./helpers {
  bad_remark, let_decade_1_run_out, not_seated, receive, resume_line, send, start_game, too_late,
}

// Sends a line from ann or bob, and expects each of them to be told just this.
fn expect_both_get(speaker: Str, line: Str, told: Str) {
  expect send(speaker, line) == "{told}\n"
  expect receive(if speaker == "ann" { "bob" } else { "ann" }) == "{told}\n"
}

test "what's said reaches those who are in that game, and nobody else" with scenarios {
  with_server(() => {
    _ = send("ann", "join tor ann") + send("bob", "join tor bob") + send("cy", "join fell cy")
    _ = receive("ann") + receive("dee")
    expect_both_get("ann", "say Shall we wait for a third?", "ann says: Shall we wait for a third?")
    expect_both_get("bob", "SAY   Take   h8, NOT i8!  ", "bob says: Take h8, NOT i8!")
    expect_both_get("bob", "say from telnet\r", "bob says: from telnet")
    expect receive("cy") == "" and receive("dee") == ""
    joined = send("dee", "join tor dee")
    expect joined.starts_with("dee joins.") and not joined.contains("says")
  })
}

test "a `say` takes 1 to 200 plain characters, and isn't wrapped" with scenarios {
  with_server(() => {
    _ = start_game()
    for words in ["", "    ", " café", " " + "a".repeat(201)] {
      expect send("ann", "say{words}") == bad_remark
    }

    expect receive("bob") == ""
    expect_both_get("ann", "say " + "a".repeat(200), "ann says: " + "a".repeat(200))
  })
}

test "nobody can talk before they join, after they leave or after the century" with scenarios {
  with_server(() => {
    _ = receive("cy")
    expect send("cy", "say hello\nsay") == not_seated + bad_remark

    _ = start_game()
    _ = send("ann", "leave") + receive("bob")
    expect send("ann", "say hello") == not_seated
    expect send("bob", "say Bye") == "bob says: Bye\n" and receive("ann") == ""
    expect send("bob", "rest\n".repeat(10)).contains("The century is over.")
    expect send("bob", "say hello") == not_seated
  })
}

test "saying a move doesn't make it" with scenarios {
  with_server(() => {
    _ = start_game()
    plan = send("ann", "grow 1=6")
    _ = send("ann", "done") + receive("bob")
    expect_both_get("bob", "say done", "bob says: done")
    expect_both_get("ann", "say grow 1=0", "ann says: grow 1=0")
    expect send("ann", "done") == "You're done already.\n"
    expect send("ann", "plan").ends_with(plan) and plan.contains(" 6 planned")
  })
}

test "players can talk during the pause" with scenarios {
  with_server(() => {
    let_decade_1_run_out()
    expect_both_get("ann", "say That was close", "ann says: That was close")
    expect send("ann", "grow 1") == too_late
  })
}

test "someone who is away misses what's said, and can talk once they're back" with scenarios {
  with_server(() => {
    _ = send("ann", "join tor ann")
    resume = resume_line(send("bob", "join tor bob\nstart"))
    close("bob")
    _ = receive("ann")
    expect send("ann", "say Are you there?") == "ann says: Are you there?\n"
    back = send("bob", resume)
    expect back.ends_with("then be `done`.\n") and not back.contains("Are you there?")
    expect receive("ann") == "bob is back.\n"
    expect_both_get("bob", "say Sorry, back now", "bob says: Sorry, back now")
  })
}

const too_talkative = "Sorry, you're talking too fast. Wait a few seconds, and say it again.\n"

test "a player may say ten lines at once and then one every 5 seconds, whatever others say"
    with scenarios {
  with_server(() => {
    _ = start_game()
    expect send("bob", "say hi\n".repeat(12))
      == "bob says: hi\n".repeat(10) + too_talkative.repeat(2)
    expect receive("ann") == "bob says: hi\n".repeat(10)
    expect_both_get("ann", "say Hush", "ann says: Hush")
    expect send("bob", "grow 1").starts_with("Colony at ")
    wait(4s)
    expect send("bob", "say hi") == too_talkative
    wait(1s)
    expect send("bob", "say one\nsay two") == "bob says: one\n" + too_talkative
    expect receive("ann") == "bob says: one\n"
  })
}

test "steady talk can't disconnect a player who has stopped reading, and they miss none of it"
    with scenarios {
  with_server(() => {
    _ = send("ann", "join tor ann") + send("bob", "join tor bob") + receive("ann")
    var shown = "", reply = ""
    for _ in 0..500 {
      wait(5s)
      reply = send("bob", "say " + "a".repeat(200))
      for line in reply.lines() {
        if not line.starts_with("Sorry, ") { shown.add("{line}\n") }
      }
    }

    expect reply == "Sorry, someone in your game is too far behind to hear more. Try again later.\n"
    expect shown.size > 96 << 10  // The simulated network holds 64 KB.
    expect shown.count("ann is away.") == 1
    expect receive("ann") == shown + "ann is back.\n" and receive("bob") == "ann is back.\n"
    expect_both_get("bob", "say Back?", "bob says: Back?")
  })
}

test "players who talk at once are all shown the same lines, in the same order" with scenarios {
  with_server(() => {
    for i in 0..4 { _ = send("p{i}", "join tor p{i}") }
    for i in 0..4 { _ = receive("p{i}") }
    replies = simulate(only: [], () => tasks.map_index(4, i => send("p{i}", "say I'm {i}")))
    heard = List.filled_by(4, i => replies[i] + receive("p{i}"))
    expect heard.all(each => each == heard[0])
    expect heard[0].lines().size == 4
    for i in 0..4 { expect heard[0].lines().has("p{i} says: I'm {i}") }
  })
}
