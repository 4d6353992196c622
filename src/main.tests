// These tests run the real main on a simulated network and clock.
import tasks
import server/scenarios { checkpoint, close, send_sigterm, write_bytes }

fn with_server(scenario: fn()) {
  scenarios.run(main, settings: ["--listen", "127.0.0.1:8090"], scenario)
}

// Sends a line on the named connection, which stays open, and returns what arrives.
fn send(connection: Str, line: Str) -> Text {
  write_bytes(connection, "{line}\n", 1s).bytes().utf8_lossy()
}

fn receive(connection: Str) -> Text { write_bytes(connection, "", 1s).bytes().utf8_lossy() }

test "map prints the bare boulder" with scenarios {
  with_server(() => { expect send("ann", "map").count("~") == 108 })
}

test "a line that is too long closes the connection" with scenarios {
  with_server(() => {
    reply = write_bytes("ann", "x".repeat(2000), 1s)
    expect reply.bytes().ends_with("That line is too long. Goodbye.\n")
    expect reply.is_closed()
  })
}

test "a shutdown tells an idle client, and doesn't wait for it" with scenarios {
  with_server(() => {
    _ = send("ann", "map")
    since = checkpoint()
    send_sigterm()
    expect since.exit_codes() == [0]
    expect checkpoint().at - since.at < 1000
    expect receive("ann") == "The server is shutting down.\n"
  })
}

// ## Gathering

test "players and bots gather in a game until it's full" with scenarios {
  with_server(() => {
    expect send("ann", "join tor ann").contains("ann joins. Players: ann.\n")
    expect send("bob", "games").ends_with("\ntor: ann\n")
    expect send("bob", "join tor ann") == "Sorry, someone in that game has that name.\n"
    expect send("bob", "bot") == "Sorry, you aren't in a game. Try `join GAME NAME`.\n"
    _ = send("bob", "join tor bob")
    expect receive("ann") == "bob joins. Players: ann, bob.\n"
    expect send("ann", "join crag ann") == "Sorry, you're in a game already. `leave` it first.\n"
    expect send("ann", "bot\nbot").ends_with("Players: ann, bob, wild-1, wild-2.\n")
    expect send("ann", "bot") == "Sorry, that game is full.\n"
    expect send("ann", "games").starts_with("No game is waiting")
  })
}

test "a game that everyone has left is gone" with scenarios {
  with_server(() => {
    _ = send("ann", "join tor ann\nbot")
    _ = send("bob", "join tor bob")
    close("ann")
    expect receive("bob") == "ann leaves.\n"
    expect send("bob", "leave\ngames").starts_with("bob leaves.\nNo game is waiting")
  })
}

test "a typo or a blank line keeps the connection, and quit closes it" with scenarios {
  with_server(() => {
    _ = receive("ann")
    reply = write_bytes("ann", "mpa\r\n\r\nquit\r\nmap\r\n", 1s)
    expect reply.bytes() == "Sorry, that isn't a command. Try `help`.\nGoodbye.\n"
    expect reply.is_closed()
  })
}

test "when five people join at once, four get seats" with scenarios {
  with_server(() => {
    replies = simulate(
      only: [],
      () => tasks.map_index(5, i => send("p{i}", "join tor p{i}") + receive("p{i}")),
    )
    expect replies.count(reply => reply.contains(" joins.")) == 4
    expect replies.count(reply => reply.contains("that game is full")) == 1
  })
}
