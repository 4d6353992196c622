// What a newcomer sees, and making, listing and joining games.
import tasks
import server/scenarios { close }
import ../main { with_server }
import ./helpers { not_seated, receive, send }

test "a newcomer is told how to play, in lines that fit a terminal" with scenarios {
  with_server(() => {
    expect receive("ann").contains("`join GAME NAME`")
    told = send("ann", "help\nrules")
    expect told.contains("grow 1 4 7=20") and told.contains("3 from a sunny cell, 2 from a damp")
    expect told.contains("\npreview  ") and told.contains("\npreview 1 4=0  ")
    expect told.contains("\nsay WORDS  ")
    expect told.contains("may each be worth 0")
    expect told.lines().all(line => line.size < 80)
  })
}

test "map prints the bare boulder" with scenarios {
  with_server(() => { expect send("ann", "map").count("~") == 108 })
}

test "players and bots gather in a game until it's full" with scenarios {
  with_server(() => {
    expect send("ann", "join tor ann").contains("ann joins. Players: ann.\n")
    expect send("bob", "games").ends_with("\ntor: ann\n")
    expect send("bob", "join tor ann") == "Sorry, someone in that game has that name.\n"
    expect send("bob", "bot") == not_seated
    _ = send("bob", "join tor bob")
    expect receive("ann") == "bob joins. Players: ann, bob.\n"
    expect send("ann", "join crag ann") == "Sorry, you're in a game already. `leave` it first.\n"
    expect send("ann", "bot\nbot").ends_with("Players: ann, bob, wild-1, wild-2.\n")
    expect send("ann", "bot") == "Sorry, that game is full.\n"
    expect send("ann", "games").starts_with("No game is waiting")
  })
}

test "`games` lists those that haven't begun, in order of name" with scenarios {
  with_server(() => {
    for game in ["tor", "9", "10", "crag"] { _ = send(game, "join {game} ann") }
    _ = send("crag", "bot") + receive("eve")
    expect send("eve", "games") == "10: ann\n9: ann\ncrag: ann, wild-1\ntor: ann\n"
    _ = send("crag", "start")
    expect send("eve", "games") == "10: ann\n9: ann\ntor: ann\n"
  })
}

test "`games` lists only the first 50, and the others can still be joined" with scenarios {
  with_server(() => {
    games = List.filled_by(51, index => "g{(index + 1).zero_pad(2)}")
    for game in games.reversed() { _ = send(game, "join {game} ann") }
    _ = receive("bob")
    expect send("bob", "games")
      == games[..50].map(game => "{game}: ann\n").join("") + "and 1 more\n"
    expect send("bob", "join g51 bob").starts_with("bob joins. Players: ann, bob.\n")
  })
}

test "when a game's maker leaves before the start, the others move up" with scenarios {
  with_server(() => {
    _ = receive("eve")
    bare_boulder = send("eve", "map")
    _ = send("ann", "join tor ann\nbot") + send("bob", "join tor bob")
    _ = send("ann", "leave") + receive("bob")
    expect send("bob", "bot") == "wild-2 joins. Players: wild-1, bob, wild-2.\n"
    expect send("bob", "map") == bare_boulder and not bare_boulder.contains("Area")
    begun = send("bob", "start")
    expect begun.contains("\nArea: wild-1 (A) 3, bob (B) 3, wild-2 (C) 3\n")
    expect begun.contains("You are B.")
  })
}

test "a game that everyone has left is gone" with scenarios {
  with_server(() => {
    _ = send("ann", "join tor ann\nbot")
    _ = send("bob", "join tor bob")
    close("ann")
    expect receive("bob") == "ann leaves.\n"
    expect send("bob", "leave\ngames").starts_with("bob leaves.\nNo game is waiting")
  })
}

test "when five people join at once, four get seats" with scenarios {
  with_server(() => {
    replies = simulate(
      only: [],
      () => tasks.map_index(5, i => send("p{i}", "join tor p{i}") + receive("p{i}")),
    )
    expect replies.count(reply => reply.contains(" joins.")) == 4
    expect replies.count(reply => reply.contains("that game is full")) == 1
  })
}
