// Decades that run out, the pause that follows, and long silences.
import server/scenarios { wait }
import ../main { with_server, with_turns_of }
import ./helpers { let_decade_1_run_out, receive, send, start_game, too_late }

test "when time runs out, plans are carried out as they stand" with scenarios {
  with_server(() => {
    expect start_game().contains("You have 60s")
    _ = send("ann", "grow 1")
    wait(55s)
    expect receive("ann") == ""
    wait(5s)
    news = receive("ann")
    expect news.contains("Area: ann (A) 4, bob (B) 3\n")
    expect news.contains("Decade 2 of 10. You are A. You have 60s")
    expect receive("ann") == ""
  })
}

test "a move that comes just after time ran out is refused, and changes nothing" with scenarios {
  with_server(() => {
    let_decade_1_run_out()
    plan = send("ann", "plan")
    wait(1.7s)
    expect send("ann", "grow 1\nauto\ndone\nrest") == too_late.repeat(4)
    expect send("ann", "plan") == plan and plan.count(" 0 planned") == 3
    expect send("bob", "rest") == too_late
    expect receive("bob") == ""
    wait(700ms)
    expect send("ann", "grow 1").contains(" 6 planned")
    expect send("ann", "done") == "ann is done.\n"
  })
}

test "the pause lasts 3 seconds, or a tenth of the turn if that's shorter" with scenarios {
  (turn, inside, outside) = each((60s, 2.9s, 3.1s), (10s, 0.5s, 1.5s), (10s, 0.9s, 1.1s))
  with_turns_of(turn, () => {
    let_decade_1_run_out()
    wait(inside - 200ms)
    expect send("ann", "grow 1") == too_late
    wait(outside - inside - 100ms)
    expect send("ann", "grow 1").contains(" 6 planned")
  })
}

test "the pause leaves other commands alone, and gives the decade no extra time" with scenarios {
  with_server(() => {
    let_decade_1_run_out()
    expect send("ann", "grow h8").starts_with("Sorry, give stretches by number")
    expect send("ann", "grow 99") == too_late
    expect send("ann", "clear").starts_with("Colony at ")
    expect send("ann", "map").ends_with("Area: ann (A) 3, bob (B) 3\n")
    expect send("ann", "start\nbot") == "Sorry, that game has begun.\n".repeat(2)
    expect send("bob", "leave").starts_with("bob leaves.")
    wait(60.3s)
    expect receive("ann").contains("Decade 3 of 10.")
  })
}

test "a player who is given two hours may think for more than one" with scenarios {
  with_turns_of(2h, () => {
    expect start_game().contains("You have 7200s")
    wait(61m)
    expect receive("ann") == ""
    expect send("ann", "grow 1").starts_with("Colony at ")
  })
}

test "whatever the turn's length, a player who moves in every decade stays connected"
    with scenarios {
  turn = each(1m, 20m, 31m, 1h, 5h)
  with_turns_of(turn, () => {
    // The longest silence is from the start of one decade to the end of the next.
    _ = start_game()
    _ = send("ann", "rest")
    wait(turn * 2 - 5s)
    expect receive("ann").contains("Decade 2 of 10.")
    expect send("ann", "grow 1").starts_with("Colony at ")
  })
}

test "silence for an hour, or for three turns if that's longer, closes a connection"
    with scenarios {
  (turn, patience) = each((1m, 1h), (2h, 6h))
  with_turns_of(turn, () => {
    _ = send("ann", "map")
    wait(patience - 5s)
    expect receive("ann") == ""
    wait(5s)
    expect receive("ann") == "You have been silent for too long. Goodbye.\n"
  })
}
