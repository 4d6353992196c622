// Planning decades, and playing a century to its end.
import tasks
import server/scenarios { wait }
import ../main { with_server }
import ./helpers { let_decade_1_run_out, not_seated, receive, send, start_game, too_late }

test "a game needs two players, and takes no more once it has begun" with scenarios {
  with_server(() => {
    _ = send("ann", "join tor ann")
    expect send("ann", "start").starts_with("Sorry, a game takes two.")
    for move in ["plan", "preview", "grow 1", "auto", "clear", "done", "rest"] {
      expect send("ann", move).starts_with("Sorry, the game hasn't begun.")
    }

    expect send("ann", "bot\nstart").contains("Area: ann (A) 3, wild-1 (B) 3\n")
    expect send("ann", "start\nbot") == "Sorry, that game has begun.\n".repeat(2)
    expect send("bob", "join tor bob").ends_with("Sorry, that game has begun.\n")
  })
}

test "a decade passes when everyone is done" with scenarios {
  with_server(() => {
    _ = start_game()
    expect send("ann", "grow 1 2 5=7").contains("0 saved + 8 earned - 7 planned = 1 left")
    expect send("ann", "grow 3") == "Sorry, stretch 3's colony has only 0 for it.\n"
    expect send("ann", "grow 9=5") == "Sorry, stretch 9 needs at least 6 to grow.\n"
    expect send("ann", "grow 9 13") == "Sorry, you have no stretch 13.\n"
    expect send("ann", "done\ndone") == "ann is done.\nYou're done already.\n"
    expect send("bob", "auto\nrest").contains("Area: ann (A) 6, bob (B) 3\n")
    expect receive("ann").contains("Decade 2 of 10. You are A.")
    expect send("ann", "done").starts_with("Sorry, you have planned nothing")
  })
}

test "a `grow` that names a stretch twice is refused whole" with scenarios {
  with_server(() => {
    _ = start_game()
    plan = send("ann", "grow 3")
    for (orders, number) in [
      ("1=12 2=6 1=6", 1),
      ("1 1", 1),
      ("1=7 01=0", 1),
      ("1 2 2 1", 2),
      ("99 99", 99),
      ("99 2=5 3=0 3=0", 3),
    ] {
      expect send("ann", "grow {orders}") == "Sorry, stretch {number} is named twice.\n"
    }

    expect send("ann", "plan").ends_with(plan)
    expect send("ann", "grow 3=0\ngrow 1=7").contains(" 7 planned")
    expect send("ann", "grow 1=6").contains(" 6 planned")
  })
}

test "a repeat is reported only if the `grow` could otherwise be tried" with scenarios {
  with_server(() => {
    expect send("cy", "grow 1 1").ends_with(not_seated)
    expect send("cy", "join crag cy\ngrow 1 1").contains("Sorry, the game hasn't begun.")
    let_decade_1_run_out()
    expect send("ann", "grow 1 1") == too_late
    wait(3s)
    expect send("ann", "grow 1 1 h8").starts_with("Sorry, give stretches by number")
  })
}

test "a `rest` after `done` shows that it took the plan back" with scenarios {
  with_server(() => {
    _ = start_game()
    _ = send("ann", "grow 1 2\ndone")
    expect send("ann", "rest").contains("0 saved + 12 earned - 0 planned = 12 left")
  })
}

test "a `clear` after `done` takes the plan back, and leaves its player done" with scenarios {
  with_server(() => {
    _ = start_game()
    _ = send("ann", "auto\ndone")
    expect send("ann", "clear").count(" 0 planned") == 3
    expect receive("bob") == "ann is done.\n"
    expect send("bob", "rest").contains("  ann: 0 grown, 0 crumbled, now 3 colonies\n")
  })
}

test "nobody else can see or change a plan" with scenarios {
  with_server(() => {
    _ = start_game()
    _ = send("bob", "grow 2")
    view = send("bob", "map\nplan\ngames")
    for move in ["grow 1=9 2=0", "auto", "clear"] {
      expect send("ann", move).starts_with("Colony at ")
      expect send("bob", "map\nplan\ngames") == view
    }
  })
}

test "players who finish at once end just one decade" with scenarios {
  with_server(() => {
    _ = start_game()
    replies = simulate(
      only: [],
      () => tasks.map(["ann", "bob"], name => send(name, "grow 1\ndone") + receive(name)),
    )
    for reply in replies {
      expect reply.count("Ten years pass.") == 1
      expect reply.contains("Area: ann (A) 4, bob (B) 4\n")
    }
  })
}

test "abandoned lichen grows wild to the century's end, which frees the game's name"
    with scenarios {
  with_server(() => {
    _ = start_game()
    _ = send("ann", "rest")
    _ = send("bob", "leave")
    expect receive("ann").contains("Decade 2 of 10.")
    for decade in 3..=10 {
      expect send("ann", "rest").contains("Decade {decade} of 10.")
    }

    expect send("ann", "rest").contains("The century is over. bob wins with ")
    expect send("ann", "join tor ann").starts_with("ann joins. Players: ann.\n")
  })
}

// Starts a game between ann, bob and cy, who have then read all that they were told.
fn start_game_of_three() {
  for name in ["ann", "bob", "cy"] { _ = send(name, "join tor {name}") }
  _ = send("cy", "start") + receive("ann") + receive("bob")
}

test "a player who leaves is told nothing more, and their lichen grows under their name"
    with scenarios {
  with_server(() => {
    start_game_of_three()
    expect send("ann", "leave") == "ann leaves.\n"
    for name in ["bob", "cy"] {
      expect receive(name) == "ann leaves.\nTheir lichen grows wild from now on.\n"
    }

    _ = send("bob", "rest")
    news = send("cy", "rest")
    expect news.contains("Ten years pass.\n  ann: ") and not news.contains("ann: 0 grown")
    expect receive("ann") == ""
  })
}

test "three players who rest all century tie" with scenarios {
  with_server(() => {
    start_game_of_three()
    for _ in 1..10 {
      _ = send("ann", "rest") + send("bob", "rest") + send("cy", "rest")
    }

    _ = send("ann", "rest") + send("bob", "rest")
    for told in [send("cy", "rest"), receive("ann"), receive("bob")] {
      expect told.ends_with("\nThe century is over. ann and bob and cy tie with 3 cells.\n")
    }
  })
}
