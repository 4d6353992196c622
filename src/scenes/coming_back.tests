// Players who are disconnected, how long they're waited for, and their keys.
import server/scenarios { close, wait }
import ../main { with_server }
import ./helpers { no_such_seat, not_seated, receive, resume_line, send, start_game }

test "a player who is cut off gets their seat and plan back, with their key alone" with scenarios {
  with_server(() => {
    resume = resume_line(start_game())
    plan = send("ann", "grow 1=9")
    close("ann")
    expect receive("bob") == "ann is away.\n"
    for guess in [
      "resume tor " + "0".repeat(32),
      resume[..resume.size - 1],
      resume.replace("tor", "crag"),
    ] {
      expect send("eve", guess).ends_with(no_such_seat)
    }

    expect send("eve", "join tor ann") == "Sorry, that game has begun.\n"
    expect send("bob", resume).starts_with("Sorry, you're in a game already.")
    expect send("ann", resume).contains(plan)
    expect receive("bob") == "ann is back.\n"
  })
}

test "a player who comes back is told who is done, even if that's them" with scenarios {
  with_server(() => {
    resume = resume_line(start_game())
    _ = send("ann", "grow 1\ndone")
    close("ann")
    expect send("ann", resume).ends_with("then be `done`.\nann is done.\n")
  })
}

test "a key unseats a stale connection, and stops working once its player leaves" with scenarios {
  with_server(() => {
    resume = resume_line(start_game())
    _ = send("phone", resume)
    expect receive("ann") == "Another connection has taken over your seat.\n"
    expect send("ann", "grow 1") == not_seated
    close("ann")
    expect send("phone", "grow 1").starts_with("Colony at ")
    _ = send("phone", "leave")
    expect send("phone", resume) == no_such_seat
  })
}

test "someone who is away is waited for one turn's time, even across decades" with scenarios {
  with_server(() => {
    _ = start_game()
    wait(50s)
    close("ann")
    wait(15s)
    expect receive("bob").contains("Decade 2 of 10.")
    expect send("bob", "rest") == "bob is done.\n"
    wait(46s)
    expect receive("bob").contains("Decade 3 of 10.")
    expect send("bob", "rest").contains("Decade 4 of 10.")
  })
}

// Starts a game in which ann sends these lines at 2s, and bob does nothing until 70s. Returns the
// line that resumes her seat.
fn quit_in_decade_1(lines: Str) -> Text {
  resume = resume_line(start_game())
  wait(2s)
  expect send("ann", lines).ends_with("Goodbye.\n")
  close("ann")
  wait(68s)
  expect receive("bob").contains("Decade 2 of 10.")
  resume
}

test "someone who was done when they went finds the next decade waiting" with scenarios {
  with_server(() => {
    resume = quit_in_decade_1("auto\ndone\nquit")
    expect send("bob", "rest") == "bob is done.\n"
    wait(40s)
    back = send("ann", resume)
    expect back.contains("Decade 2 of 10.") and back.ends_with("be `done`.\nbob is done.\n")
  })
}

test "someone who was done when they went holds up only the next decade" with scenarios {
  with_server(() => {
    _ = quit_in_decade_1("auto\ndone\nquit")
    _ = send("bob", "rest")
    wait(47s)
    expect receive("bob") == ""
    wait(11s)
    expect receive("bob").contains("Decade 3 of 10.")
    expect send("bob", "rest").contains("Decade 4 of 10.")
  })
}

test "someone who wasn't done is waited for from when they went" with scenarios {
  with_server(() => {
    _ = quit_in_decade_1("quit")
    expect send("bob", "rest").contains("Decade 3 of 10.")
    expect send("bob", "rest").contains("Decade 4 of 10.")
  })
}

test "a deserted game goes by the clock, and ends by itself" with scenarios {
  with_server(() => {
    resume = resume_line(send("ann", "join tor ann\nbot\nstart"))
    close("ann")
    wait(150s)
    expect send("ann", resume).contains("Decade 3 of 10.")
    close("ann")
    wait(8m)
    expect send("ann", resume).contains("The century is over. wild-1 wins with ")
    expect send("ann", "plan") == not_seated
  })
}

test "each key is told to one player, and opens their seat even after the seats have moved up"
    with scenarios {
  with_server(() => {
    names: List<Text> = ["ann", "bob", "cy", "di"]
    resumes = names.map(name => resume_line(send(name, "join tor {name}")))
    _ = send("ann", "leave")
    _ = send("eve", "join tor eve\nstart")
    expect send("ann", resumes[0]).ends_with(no_such_seat)

    for joined in [3, 1, 2] {
      name = names[joined]
      expect not receive(name).contains("resume")
      plan = send(name, "grow 1={6 + joined}")
      back = send("{name}'s phone", resumes[joined])
      expect back.contains("{name} is back.") and back.contains(plan)
      expect back.contains("You are {"ABC"[joined - 1..joined]}.")
      expect send("{name}'s phone", "plan").ends_with(plan)
    }
  })
}
