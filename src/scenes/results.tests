// What a key shows once its game is over.
import tasks
import server/scenarios { close }
import ../main { with_server }
import ./helpers { no_such_seat, not_seated, receive, resume_line, send, start_game }

// Returns the last map, and all that came after it.
fn result_in(told: Str) -> Text {
  expect told.contains("The century is over.")
  heading = "    a  b  c "
  heading + (told.split_text(heading).last() else panic("there was no map"))
}

// Plays a game whose end ann misses. Returns her `resume` line, bob's, and the result that he got.
fn end_game_without_ann() -> (Text, Text, Text) {
  ann = resume_line(send("ann", "join tor ann"))
  bob = resume_line(send("bob", "join tor bob\nstart"))
  for _ in 1..10 {
    _ = send("ann", "auto\ndone")
    _ = send("bob", "rest")
  }

  _ = send("ann", "rest\nquit")
  close("ann")
  _ = receive("ann")
  (ann, bob, result_in(send("bob", "rest")))
}

test "after the century, each player's key shows the result, and gives no seat" with scenarios {
  with_server(() => {
    (ann, bob, result) = end_game_without_ann()
    expect result.contains("\nArea: ann (A) ")
    for _ in 0..2 { expect send("ann", ann) == result }
    expect send("ann", "plan") == not_seated
    expect send("bob", bob) == result
    expect send("ann", "resume tor " + "0".repeat(32)) == no_such_seat
    expect send("ann", ann.replace("tor", "crag")) == no_such_seat
  })
}

test "a key shows its own game's result, even if another game has had that name" with scenarios {
  with_server(() => {
    (ann, _, result) = end_game_without_ann()
    cy = resume_line(send("cy", "join tor cy\nbot\nstart"))
    expect send("ann", ann) == result
    expect send("ann", "plan") == not_seated
    expect receive("cy") == ""
    expect send("cy", ann) == "Sorry, you're in a game already. `leave` it first.\n"

    new_result = result_in(send("cy", "rest\n".repeat(10)))
    expect new_result.contains("Area: cy (A) 3, ")
    expect send("cy", cy) == new_result
    expect send("ann", ann) == result
  })
}

test "a player who comes back just as the century ends gets the result once" with scenarios {
  with_server(() => {
    resume = resume_line(start_game())
    for _ in 1..10 { _ = send("ann", "rest") + send("bob", "rest") }
    _ = send("ann", "rest\nquit")
    replies = simulate(
      only: [],
      () => tasks.map(
        [("phone", resume[..]), ("bob", "rest")],
        ((name, line)) => send(name, line) + receive(name),
      ),
    )
    expect replies[0].count("The century is over.") == 1
    expect result_in(replies[0]) == result_in(replies[1])
  })
}

test "a player who left has no result, and nor has a game that was dropped" with scenarios {
  with_server(() => {
    ann = resume_line(start_game())
    _ = send("ann", "leave")
    expect send("bob", "rest\n".repeat(10)).contains("The century is over.")
    expect send("ann", ann) == no_such_seat

    bob = resume_line(send("bob", "join crag bob\nbot\nstart\nleave"))
    expect send("bob", bob) == no_such_seat
  })
}
