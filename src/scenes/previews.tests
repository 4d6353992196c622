// When a preview is given, and to whom.
import tasks
import server/scenarios { wait }
import ../main { with_server }
import ./helpers { let_decade_1_run_out, not_seated, receive, send, start_game, too_late }

const preview_key = "\n+ new, ! contestable, * crumbles, ? may crumble, - a rival's crumbles\n"

test "a preview works whenever `plan` does, and is shown to its player alone" with scenarios {
  with_server(() => {
    line = each("preview", "preview 1=0")
    expect send("cy", line).ends_with(not_seated)
    expect send("cy", "preview auto").starts_with("Sorry, give stretches by number")
    _ = send("cy", "join crag cy")
    expect send("cy", line) == "Sorry, the game hasn't begun. `start` begins it.\n"

    let_decade_1_run_out()
    expect send("ann", line).contains(preview_key)
    expect send("ann", "preview 99") == "Sorry, you have no stretch 99.\n"
    expect send("ann", "grow 1=0") == too_late
    expect receive("bob") == ""

    wait(3s)
    _ = send("ann", "grow 1\ndone")
    expect send("ann", "preview").contains("1 grown, 0 crumbled. You're sure of 4 cells.")
    expect send("ann", "preview 1=0").contains("0 grown, 0 crumbled. You're sure of 3 cells.")
    expect send("ann", "done") == "You're done already.\n"
    expect receive("bob") == "ann is done.\n"
  })
}

test "a preview that races the decade's end shows one decade or the other" with scenarios {
  with_server(() => {
    _ = start_game()
    _ = send("ann", "grow 1\ndone")
    replies = simulate(
      only: [],
      () => tasks.map(
        [("ann", "preview"), ("bob", "rest")],
        ((name, line)) => send(name, line) + receive(name),
      ),
    )
    (before, after) = replies[0].cut_text("Ten years pass.")
    expect before.contains("rest: 1 grown") != (after else "").contains("rest: 0 grown")
    expect replies[0].count(preview_key) == 1 and not replies[1].contains(preview_key)
    expect replies[1].contains("Area: ann (A) 4, bob (B) 3\n")
  })
}
