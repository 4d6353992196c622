// These tests run the real main on a simulated network and clock.
import net
import random
import tasks
import server/scenarios { checkpoint, close, send_sigterm, wait, write_bytes }
import ./scenes/helpers {
  bad_remark, let_decade_1_run_out, no_such_seat, not_seated, read_all, receive, resume_line,
  seat_ann, send, start_game, too_late,
}
import ./scenes/realistic_net { AnnsLink, Link, RealisticNet }

fn with_server(scenario: fn()) { with_turns_of(60s, scenario) }

fn with_turns_of(turn: Duration, scenario: fn()) { run_server(main, turn, scenario) }

fn with_realistic_net(turn: Duration, scenario: fn()) {
  run_server(() => with Net = RealisticNet {} { main() }, turn, scenario)
}

fn run_server(server: concurrent fn() -> u8, turn: Duration, scenario: fn()) {
  scenarios.run(server, settings: ["--listen", "127.0.0.1:8090", "--turn", "{turn}"], scenario)
}

test "a newcomer is told how to play, in lines that fit a terminal" with scenarios {
  with_server(() => {
    expect receive("ann").contains("`join GAME NAME`")
    told = send("ann", "help\nrules")
    expect told.contains("grow 1 4 7=20") and told.contains("3 from a sunny cell, 2 from a damp")
    expect told.contains("\npreview  ") and told.contains("\npreview 1 4=0  ")
    expect told.contains("\nsay WORDS  ")
    expect told.contains("may each be worth 0")
    expect told.lines().all(line => line.size < 80)
  })
}

test "map prints the bare boulder" with scenarios {
  with_server(() => { expect send("ann", "map").count("~") == 108 })
}

test "a shutdown tells an idle client, and doesn't wait for it" with scenarios {
  with_server(() => {
    _ = send("ann", "map")
    since = checkpoint()
    send_sigterm()
    expect since.exit_codes() == [0]
    expect checkpoint().at - since.at < 1000
    expect receive("ann") == "The server is shutting down.\n"
  })
}

test "a bad option exits with 2 and a port in use with 1, and each says why" with scenarios {
  (arguments, code, reason) = each(
    ("--listen 127.0.0.1:8091 --turn 500ms", 2, "has to be at least 1s"),
    ("", 2, "--listen"),
    ("--listen 127.0.0.1:8090", 1, "in use"),
  )
  with_server(() => {
    ran = scenarios.run_command(arguments)
    expect ran.exit_code == code and ran.stderr.contains(reason) and ran.stdout == ""
  })
}

// ## Gathering

test "players and bots gather in a game until it's full" with scenarios {
  with_server(() => {
    expect send("ann", "join tor ann").contains("ann joins. Players: ann.\n")
    expect send("bob", "games").ends_with("\ntor: ann\n")
    expect send("bob", "join tor ann") == "Sorry, someone in that game has that name.\n"
    expect send("bob", "bot") == not_seated
    _ = send("bob", "join tor bob")
    expect receive("ann") == "bob joins. Players: ann, bob.\n"
    expect send("ann", "join crag ann") == "Sorry, you're in a game already. `leave` it first.\n"
    expect send("ann", "bot\nbot").ends_with("Players: ann, bob, wild-1, wild-2.\n")
    expect send("ann", "bot") == "Sorry, that game is full.\n"
    expect send("ann", "games").starts_with("No game is waiting")
  })
}

test "`games` lists those that haven't begun, in order of name" with scenarios {
  with_server(() => {
    for game in ["tor", "9", "10", "crag"] { _ = send(game, "join {game} ann") }
    _ = send("crag", "bot") + receive("eve")
    expect send("eve", "games") == "10: ann\n9: ann\ncrag: ann, wild-1\ntor: ann\n"
    _ = send("crag", "start")
    expect send("eve", "games") == "10: ann\n9: ann\ntor: ann\n"
  })
}

test "`games` lists only the first 50, and the others can still be joined" with scenarios {
  with_server(() => {
    games = List.filled_by(51, index => "g{(index + 1).zero_pad(2)}")
    for game in games.reversed() { _ = send(game, "join {game} ann") }
    _ = receive("bob")
    expect send("bob", "games")
      == games[..50].map(game => "{game}: ann\n").join("") + "and 1 more\n"
    expect send("bob", "join g51 bob").starts_with("bob joins. Players: ann, bob.\n")
  })
}

test "when a game's maker leaves before the start, the others move up" with scenarios {
  with_server(() => {
    _ = receive("eve")
    bare_boulder = send("eve", "map")
    _ = send("ann", "join tor ann\nbot") + send("bob", "join tor bob")
    _ = send("ann", "leave") + receive("bob")
    expect send("bob", "bot") == "wild-2 joins. Players: wild-1, bob, wild-2.\n"
    expect send("bob", "map") == bare_boulder and not bare_boulder.contains("Area")
    begun = send("bob", "start")
    expect begun.contains("\nArea: wild-1 (A) 3, bob (B) 3, wild-2 (C) 3\n")
    expect begun.contains("You are B.")
  })
}

test "a game that everyone has left is gone" with scenarios {
  with_server(() => {
    _ = send("ann", "join tor ann\nbot")
    _ = send("bob", "join tor bob")
    close("ann")
    expect receive("bob") == "ann leaves.\n"
    expect send("bob", "leave\ngames").starts_with("bob leaves.\nNo game is waiting")
  })
}

test "a typo or a blank line keeps the connection, and quit closes it" with scenarios {
  with_server(() => {
    _ = receive("ann")
    reply = write_bytes("ann", "mpa\r\n\r\nquit\r\nmap\r\n", 1s)
    expect reply.bytes() == "Sorry, that isn't a command. Try `help`.\nGoodbye.\n"
    expect reply.is_closed()
  })
}

test "when five people join at once, four get seats" with scenarios {
  with_server(() => {
    replies = simulate(
      only: [],
      () => tasks.map_index(5, i => send("p{i}", "join tor p{i}") + receive("p{i}")),
    )
    expect replies.count(reply => reply.contains(" joins.")) == 4
    expect replies.count(reply => reply.contains("that game is full")) == 1
  })
}

// ## Playing

test "a game needs two players, and takes no more once it has begun" with scenarios {
  with_server(() => {
    _ = send("ann", "join tor ann")
    expect send("ann", "start").starts_with("Sorry, a game takes two.")
    for move in ["plan", "preview", "grow 1", "auto", "clear", "done", "rest"] {
      expect send("ann", move).starts_with("Sorry, the game hasn't begun.")
    }

    expect send("ann", "bot\nstart").contains("Area: ann (A) 3, wild-1 (B) 3\n")
    expect send("ann", "start\nbot") == "Sorry, that game has begun.\n".repeat(2)
    expect send("bob", "join tor bob").ends_with("Sorry, that game has begun.\n")
  })
}

test "a decade passes when everyone is done" with scenarios {
  with_server(() => {
    _ = start_game()
    expect send("ann", "grow 1 2 5=7").contains("0 saved + 8 earned - 7 planned = 1 left")
    expect send("ann", "grow 3") == "Sorry, stretch 3's colony has only 0 for it.\n"
    expect send("ann", "grow 9=5") == "Sorry, stretch 9 needs at least 6 to grow.\n"
    expect send("ann", "grow 9 13") == "Sorry, you have no stretch 13.\n"
    expect send("ann", "done\ndone") == "ann is done.\nYou're done already.\n"
    expect send("bob", "auto\nrest").contains("Area: ann (A) 6, bob (B) 3\n")
    expect receive("ann").contains("Decade 2 of 10. You are A.")
    expect send("ann", "done").starts_with("Sorry, you have planned nothing")
  })
}

test "a `grow` that names a stretch twice is refused whole" with scenarios {
  with_server(() => {
    _ = start_game()
    plan = send("ann", "grow 3")
    for (orders, number) in [
      ("1=12 2=6 1=6", 1),
      ("1 1", 1),
      ("1=7 01=0", 1),
      ("1 2 2 1", 2),
      ("99 99", 99),
      ("99 2=5 3=0 3=0", 3),
    ] {
      expect send("ann", "grow {orders}") == "Sorry, stretch {number} is named twice.\n"
    }

    expect send("ann", "plan").ends_with(plan)
    expect send("ann", "grow 3=0\ngrow 1=7").contains(" 7 planned")
    expect send("ann", "grow 1=6").contains(" 6 planned")
  })
}

test "a repeat is reported only if the `grow` could otherwise be tried" with scenarios {
  with_server(() => {
    expect send("cy", "grow 1 1").ends_with(not_seated)
    expect send("cy", "join crag cy\ngrow 1 1").contains("Sorry, the game hasn't begun.")
    let_decade_1_run_out()
    expect send("ann", "grow 1 1") == too_late
    wait(3s)
    expect send("ann", "grow 1 1 h8").starts_with("Sorry, give stretches by number")
  })
}

test "a `rest` after `done` shows that it took the plan back" with scenarios {
  with_server(() => {
    _ = start_game()
    _ = send("ann", "grow 1 2\ndone")
    expect send("ann", "rest").contains("0 saved + 12 earned - 0 planned = 12 left")
  })
}

test "a `clear` after `done` takes the plan back, and leaves its player done" with scenarios {
  with_server(() => {
    _ = start_game()
    _ = send("ann", "auto\ndone")
    expect send("ann", "clear").count(" 0 planned") == 3
    expect receive("bob") == "ann is done.\n"
    expect send("bob", "rest").contains("  ann: 0 grown, 0 crumbled, now 3 colonies\n")
  })
}

test "nobody else can see or change a plan" with scenarios {
  with_server(() => {
    _ = start_game()
    _ = send("bob", "grow 2")
    view = send("bob", "map\nplan\ngames")
    for move in ["grow 1=9 2=0", "auto", "clear"] {
      expect send("ann", move).starts_with("Colony at ")
      expect send("bob", "map\nplan\ngames") == view
    }
  })
}

test "players who finish at once end just one decade" with scenarios {
  with_server(() => {
    _ = start_game()
    replies = simulate(
      only: [],
      () => tasks.map(["ann", "bob"], name => send(name, "grow 1\ndone") + receive(name)),
    )
    for reply in replies {
      expect reply.count("Ten years pass.") == 1
      expect reply.contains("Area: ann (A) 4, bob (B) 4\n")
    }
  })
}

test "abandoned lichen grows wild to the century's end, which frees the game's name"
    with scenarios {
  with_server(() => {
    _ = start_game()
    _ = send("ann", "rest")
    _ = send("bob", "leave")
    expect receive("ann").contains("Decade 2 of 10.")
    for decade in 3..=10 {
      expect send("ann", "rest").contains("Decade {decade} of 10.")
    }

    expect send("ann", "rest").contains("The century is over. bob wins with ")
    expect send("ann", "join tor ann").starts_with("ann joins. Players: ann.\n")
  })
}

// Starts a game between ann, bob and cy, who have then read all that they were told.
fn start_game_of_three() {
  for name in ["ann", "bob", "cy"] { _ = send(name, "join tor {name}") }
  _ = send("cy", "start") + receive("ann") + receive("bob")
}

test "a player who leaves is told nothing more, and their lichen grows under their name"
    with scenarios {
  with_server(() => {
    start_game_of_three()
    expect send("ann", "leave") == "ann leaves.\n"
    for name in ["bob", "cy"] {
      expect receive(name) == "ann leaves.\nTheir lichen grows wild from now on.\n"
    }

    _ = send("bob", "rest")
    news = send("cy", "rest")
    expect news.contains("Ten years pass.\n  ann: ") and not news.contains("ann: 0 grown")
    expect receive("ann") == ""
  })
}

test "three players who rest all century tie" with scenarios {
  with_server(() => {
    start_game_of_three()
    for _ in 1..10 {
      _ = send("ann", "rest") + send("bob", "rest") + send("cy", "rest")
    }

    _ = send("ann", "rest") + send("bob", "rest")
    for told in [send("cy", "rest"), receive("ann"), receive("bob")] {
      expect told.ends_with("\nThe century is over. ann and bob and cy tie with 3 cells.\n")
    }
  })
}

// ## Time

test "when time runs out, plans are carried out as they stand" with scenarios {
  with_server(() => {
    expect start_game().contains("You have 60s")
    _ = send("ann", "grow 1")
    wait(55s)
    expect receive("ann") == ""
    wait(5s)
    news = receive("ann")
    expect news.contains("Area: ann (A) 4, bob (B) 3\n")
    expect news.contains("Decade 2 of 10. You are A. You have 60s")
    expect receive("ann") == ""
  })
}

test "a move that comes just after time ran out is refused, and changes nothing" with scenarios {
  with_server(() => {
    let_decade_1_run_out()
    plan = send("ann", "plan")
    wait(1.7s)
    expect send("ann", "grow 1\nauto\ndone\nrest") == too_late.repeat(4)
    expect send("ann", "plan") == plan and plan.count(" 0 planned") == 3
    expect send("bob", "rest") == too_late
    expect receive("bob") == ""
    wait(700ms)
    expect send("ann", "grow 1").contains(" 6 planned")
    expect send("ann", "done") == "ann is done.\n"
  })
}

test "the pause lasts 3 seconds, or a tenth of the turn if that's shorter" with scenarios {
  (turn, inside, outside) = each((60s, 2.9s, 3.1s), (10s, 0.5s, 1.5s), (10s, 0.9s, 1.1s))
  with_turns_of(turn, () => {
    let_decade_1_run_out()
    wait(inside - 200ms)
    expect send("ann", "grow 1") == too_late
    wait(outside - inside - 100ms)
    expect send("ann", "grow 1").contains(" 6 planned")
  })
}

test "the pause leaves other commands alone, and gives the decade no extra time" with scenarios {
  with_server(() => {
    let_decade_1_run_out()
    expect send("ann", "grow h8").starts_with("Sorry, give stretches by number")
    expect send("ann", "grow 99") == too_late
    expect send("ann", "clear").starts_with("Colony at ")
    expect send("ann", "map").ends_with("Area: ann (A) 3, bob (B) 3\n")
    expect send("ann", "start\nbot") == "Sorry, that game has begun.\n".repeat(2)
    expect send("bob", "leave").starts_with("bob leaves.")
    wait(60.3s)
    expect receive("ann").contains("Decade 3 of 10.")
  })
}

test "a player who is given two hours may think for more than one" with scenarios {
  with_turns_of(2h, () => {
    expect start_game().contains("You have 7200s")
    wait(61m)
    expect receive("ann") == ""
    expect send("ann", "grow 1").starts_with("Colony at ")
  })
}

test "whatever the turn's length, a player who moves in every decade stays connected"
    with scenarios {
  turn = each(1m, 20m, 31m, 1h, 5h)
  with_turns_of(turn, () => {
    // The longest silence is from the start of one decade to the end of the next.
    _ = start_game()
    _ = send("ann", "rest")
    wait(turn * 2 - 5s)
    expect receive("ann").contains("Decade 2 of 10.")
    expect send("ann", "grow 1").starts_with("Colony at ")
  })
}

test "silence for an hour, or for three turns if that's longer, closes a connection"
    with scenarios {
  (turn, patience) = each((1m, 1h), (2h, 6h))
  with_turns_of(turn, () => {
    _ = send("ann", "map")
    wait(patience - 5s)
    expect receive("ann") == ""
    wait(5s)
    expect receive("ann") == "You have been silent for too long. Goodbye.\n"
  })
}

// ## Previews

const preview_key = "\n+ new, ! contestable, * crumbles, ? may crumble, - a rival's crumbles\n"

test "a preview works whenever `plan` does, and is shown to its player alone" with scenarios {
  with_server(() => {
    line = each("preview", "preview 1=0")
    expect send("cy", line).ends_with(not_seated)
    expect send("cy", "preview auto").starts_with("Sorry, give stretches by number")
    _ = send("cy", "join crag cy")
    expect send("cy", line) == "Sorry, the game hasn't begun. `start` begins it.\n"

    let_decade_1_run_out()
    expect send("ann", line).contains(preview_key)
    expect send("ann", "preview 99") == "Sorry, you have no stretch 99.\n"
    expect send("ann", "grow 1=0") == too_late
    expect receive("bob") == ""

    wait(3s)
    _ = send("ann", "grow 1\ndone")
    expect send("ann", "preview").contains("1 grown, 0 crumbled. You're sure of 4 cells.")
    expect send("ann", "preview 1=0").contains("0 grown, 0 crumbled. You're sure of 3 cells.")
    expect send("ann", "done") == "You're done already.\n"
    expect receive("bob") == "ann is done.\n"
  })
}

test "a preview that races the decade's end shows one decade or the other" with scenarios {
  with_server(() => {
    _ = start_game()
    _ = send("ann", "grow 1\ndone")
    replies = simulate(
      only: [],
      () => tasks.map(
        [("ann", "preview"), ("bob", "rest")],
        ((name, line)) => send(name, line) + receive(name),
      ),
    )
    (before, after) = replies[0].cut_text("Ten years pass.")
    expect before.contains("rest: 1 grown") != (after else "").contains("rest: 0 grown")
    expect replies[0].count(preview_key) == 1 and not replies[1].contains(preview_key)
    expect replies[1].contains("Area: ann (A) 4, bob (B) 3\n")
  })
}

// ## Talking

// Sends a line from ann or bob, and expects each of them to be told just this.
fn expect_both_get(speaker: Str, line: Str, told: Str) {
  expect send(speaker, line) == "{told}\n"
  expect receive(if speaker == "ann" { "bob" } else { "ann" }) == "{told}\n"
}

test "what's said reaches those who are in that game, and nobody else" with scenarios {
  with_server(() => {
    _ = send("ann", "join tor ann") + send("bob", "join tor bob") + send("cy", "join fell cy")
    _ = receive("ann") + receive("dee")
    expect_both_get("ann", "say Shall we wait for a third?", "ann says: Shall we wait for a third?")
    expect_both_get("bob", "SAY   Take   h8, NOT i8!  ", "bob says: Take h8, NOT i8!")
    expect_both_get("bob", "say from telnet\r", "bob says: from telnet")
    expect receive("cy") == "" and receive("dee") == ""
    joined = send("dee", "join tor dee")
    expect joined.starts_with("dee joins.") and not joined.contains("says")
  })
}

test "a `say` takes 1 to 200 plain characters, and isn't wrapped" with scenarios {
  with_server(() => {
    _ = start_game()
    for words in ["", "    ", " café", " " + "a".repeat(201)] {
      expect send("ann", "say{words}") == bad_remark
    }

    expect receive("bob") == ""
    expect_both_get("ann", "say " + "a".repeat(200), "ann says: " + "a".repeat(200))
  })
}

test "nobody can talk before they join, after they leave or after the century" with scenarios {
  with_server(() => {
    _ = receive("cy")
    expect send("cy", "say hello\nsay") == not_seated + bad_remark

    _ = start_game()
    _ = send("ann", "leave") + receive("bob")
    expect send("ann", "say hello") == not_seated
    expect send("bob", "say Bye") == "bob says: Bye\n" and receive("ann") == ""
    expect send("bob", "rest\n".repeat(10)).contains("The century is over.")
    expect send("bob", "say hello") == not_seated
  })
}

test "saying a move doesn't make it" with scenarios {
  with_server(() => {
    _ = start_game()
    plan = send("ann", "grow 1=6")
    _ = send("ann", "done") + receive("bob")
    expect_both_get("bob", "say done", "bob says: done")
    expect_both_get("ann", "say grow 1=0", "ann says: grow 1=0")
    expect send("ann", "done") == "You're done already.\n"
    expect send("ann", "plan").ends_with(plan) and plan.contains(" 6 planned")
  })
}

test "players can talk during the pause" with scenarios {
  with_server(() => {
    let_decade_1_run_out()
    expect_both_get("ann", "say That was close", "ann says: That was close")
    expect send("ann", "grow 1") == too_late
  })
}

test "someone who is away misses what's said, and can talk once they're back" with scenarios {
  with_server(() => {
    _ = send("ann", "join tor ann")
    resume = resume_line(send("bob", "join tor bob\nstart"))
    close("bob")
    _ = receive("ann")
    expect send("ann", "say Are you there?") == "ann says: Are you there?\n"
    back = send("bob", resume)
    expect back.ends_with("then be `done`.\n") and not back.contains("Are you there?")
    expect receive("ann") == "bob is back.\n"
    expect_both_get("bob", "say Sorry, back now", "bob says: Sorry, back now")
  })
}

const too_talkative = "Sorry, you're talking too fast. Wait a few seconds, and say it again.\n"

test "a player may say ten lines at once and then one every 5 seconds, whatever others say"
    with scenarios {
  with_server(() => {
    _ = start_game()
    expect send("bob", "say hi\n".repeat(12))
      == "bob says: hi\n".repeat(10) + too_talkative.repeat(2)
    expect receive("ann") == "bob says: hi\n".repeat(10)
    expect_both_get("ann", "say Hush", "ann says: Hush")
    expect send("bob", "grow 1").starts_with("Colony at ")
    wait(4s)
    expect send("bob", "say hi") == too_talkative
    wait(1s)
    expect send("bob", "say one\nsay two") == "bob says: one\n" + too_talkative
    expect receive("ann") == "bob says: one\n"
  })
}

test "steady talk can't disconnect a player who has stopped reading, and they miss none of it"
    with scenarios {
  with_server(() => {
    _ = send("ann", "join tor ann") + send("bob", "join tor bob") + receive("ann")
    var shown = "", reply = ""
    for _ in 0..500 {
      wait(5s)
      reply = send("bob", "say " + "a".repeat(200))
      for line in reply.lines() {
        if not line.starts_with("Sorry, ") { shown.add("{line}\n") }
      }
    }

    expect reply == "Sorry, someone in your game is too far behind to hear more. Try again later.\n"
    expect shown.size > 96 << 10  // The simulated network holds 64 KB.
    expect shown.count("ann is away.") == 1
    expect receive("ann") == shown + "ann is back.\n" and receive("bob") == "ann is back.\n"
    expect_both_get("bob", "say Back?", "bob says: Back?")
  })
}

test "players who talk at once are all shown the same lines, in the same order" with scenarios {
  with_server(() => {
    for i in 0..4 { _ = send("p{i}", "join tor p{i}") }
    for i in 0..4 { _ = receive("p{i}") }
    replies = simulate(only: [], () => tasks.map_index(4, i => send("p{i}", "say I'm {i}")))
    heard = List.filled_by(4, i => replies[i] + receive("p{i}"))
    expect heard.all(each => each == heard[0])
    expect heard[0].lines().size == 4
    for i in 0..4 { expect heard[0].lines().has("p{i} says: I'm {i}") }
  })
}

// ## Coming back

test "a player who is cut off gets their seat and plan back, with their key alone" with scenarios {
  with_server(() => {
    resume = resume_line(start_game())
    plan = send("ann", "grow 1=9")
    close("ann")
    expect receive("bob") == "ann is away.\n"
    for guess in [
      "resume tor " + "0".repeat(32),
      resume[..resume.size - 1],
      resume.replace("tor", "crag"),
    ] {
      expect send("eve", guess).ends_with(no_such_seat)
    }

    expect send("eve", "join tor ann") == "Sorry, that game has begun.\n"
    expect send("bob", resume).starts_with("Sorry, you're in a game already.")
    expect send("ann", resume).contains(plan)
    expect receive("bob") == "ann is back.\n"
  })
}

test "a player who comes back is told who is done, even if that's them" with scenarios {
  with_server(() => {
    resume = resume_line(start_game())
    _ = send("ann", "grow 1\ndone")
    close("ann")
    expect send("ann", resume).ends_with("then be `done`.\nann is done.\n")
  })
}

test "a key unseats a stale connection, and stops working once its player leaves" with scenarios {
  with_server(() => {
    resume = resume_line(start_game())
    _ = send("phone", resume)
    expect receive("ann") == "Another connection has taken over your seat.\n"
    expect send("ann", "grow 1") == not_seated
    close("ann")
    expect send("phone", "grow 1").starts_with("Colony at ")
    _ = send("phone", "leave")
    expect send("phone", resume) == no_such_seat
  })
}

test "someone who is away is waited for one turn's time, even across decades" with scenarios {
  with_server(() => {
    _ = start_game()
    wait(50s)
    close("ann")
    wait(15s)
    expect receive("bob").contains("Decade 2 of 10.")
    expect send("bob", "rest") == "bob is done.\n"
    wait(46s)
    expect receive("bob").contains("Decade 3 of 10.")
    expect send("bob", "rest").contains("Decade 4 of 10.")
  })
}

// Starts a game in which ann sends these lines at 2s, and bob does nothing until 70s. Returns the
// line that resumes her seat.
fn quit_in_decade_1(lines: Str) -> Text {
  resume = resume_line(start_game())
  wait(2s)
  expect send("ann", lines).ends_with("Goodbye.\n")
  close("ann")
  wait(68s)
  expect receive("bob").contains("Decade 2 of 10.")
  resume
}

test "someone who was done when they went finds the next decade waiting" with scenarios {
  with_server(() => {
    resume = quit_in_decade_1("auto\ndone\nquit")
    expect send("bob", "rest") == "bob is done.\n"
    wait(40s)
    back = send("ann", resume)
    expect back.contains("Decade 2 of 10.") and back.ends_with("be `done`.\nbob is done.\n")
  })
}

test "someone who was done when they went holds up only the next decade" with scenarios {
  with_server(() => {
    _ = quit_in_decade_1("auto\ndone\nquit")
    _ = send("bob", "rest")
    wait(47s)
    expect receive("bob") == ""
    wait(11s)
    expect receive("bob").contains("Decade 3 of 10.")
    expect send("bob", "rest").contains("Decade 4 of 10.")
  })
}

test "someone who wasn't done is waited for from when they went" with scenarios {
  with_server(() => {
    _ = quit_in_decade_1("quit")
    expect send("bob", "rest").contains("Decade 3 of 10.")
    expect send("bob", "rest").contains("Decade 4 of 10.")
  })
}

test "a deserted game goes by the clock, and ends by itself" with scenarios {
  with_server(() => {
    resume = resume_line(send("ann", "join tor ann\nbot\nstart"))
    close("ann")
    wait(150s)
    expect send("ann", resume).contains("Decade 3 of 10.")
    close("ann")
    wait(8m)
    expect send("ann", resume).contains("The century is over. wild-1 wins with ")
    expect send("ann", "plan") == not_seated
  })
}

test "each key is told to one player, and opens their seat even after the seats have moved up"
    with scenarios {
  with_server(() => {
    names: List<Text> = ["ann", "bob", "cy", "di"]
    resumes = names.map(name => resume_line(send(name, "join tor {name}")))
    _ = send("ann", "leave")
    _ = send("eve", "join tor eve\nstart")
    expect send("ann", resumes[0]).ends_with(no_such_seat)

    for joined in [3, 1, 2] {
      name = names[joined]
      expect not receive(name).contains("resume")
      plan = send(name, "grow 1={6 + joined}")
      back = send("{name}'s phone", resumes[joined])
      expect back.contains("{name} is back.") and back.contains(plan)
      expect back.contains("You are {"ABC"[joined - 1..joined]}.")
      expect send("{name}'s phone", "plan").ends_with(plan)
    }
  })
}

// ## Results

// Returns the last map, and all that came after it.
fn result_in(told: Str) -> Text {
  expect told.contains("The century is over.")
  heading = "    a  b  c "
  heading + (told.split_text(heading).last() else panic("there was no map"))
}

// Plays a game whose end ann misses. Returns her `resume` line, bob's, and the result that he got.
fn end_game_without_ann() -> (Text, Text, Text) {
  ann = resume_line(send("ann", "join tor ann"))
  bob = resume_line(send("bob", "join tor bob\nstart"))
  for _ in 1..10 {
    _ = send("ann", "auto\ndone")
    _ = send("bob", "rest")
  }

  _ = send("ann", "rest\nquit")
  close("ann")
  _ = receive("ann")
  (ann, bob, result_in(send("bob", "rest")))
}

test "after the century, each player's key shows the result, and gives no seat" with scenarios {
  with_server(() => {
    (ann, bob, result) = end_game_without_ann()
    expect result.contains("\nArea: ann (A) ")
    for _ in 0..2 { expect send("ann", ann) == result }
    expect send("ann", "plan") == not_seated
    expect send("bob", bob) == result
    expect send("ann", "resume tor " + "0".repeat(32)) == no_such_seat
    expect send("ann", ann.replace("tor", "crag")) == no_such_seat
  })
}

test "a key shows its own game's result, even if another game has had that name" with scenarios {
  with_server(() => {
    (ann, _, result) = end_game_without_ann()
    cy = resume_line(send("cy", "join tor cy\nbot\nstart"))
    expect send("ann", ann) == result
    expect send("ann", "plan") == not_seated
    expect receive("cy") == ""
    expect send("cy", ann) == "Sorry, you're in a game already. `leave` it first.\n"

    new_result = result_in(send("cy", "rest\n".repeat(10)))
    expect new_result.contains("Area: cy (A) 3, ")
    expect send("cy", cy) == new_result
    expect send("ann", ann) == result
  })
}

test "a player who comes back just as the century ends gets the result once" with scenarios {
  with_server(() => {
    resume = resume_line(start_game())
    for _ in 1..10 { _ = send("ann", "rest") + send("bob", "rest") }
    _ = send("ann", "rest\nquit")
    replies = simulate(
      only: [],
      () => tasks.map(
        [("phone", resume[..]), ("bob", "rest")],
        ((name, line)) => send(name, line) + receive(name),
      ),
    )
    expect replies[0].count("The century is over.") == 1
    expect result_in(replies[0]) == result_in(replies[1])
  })
}

test "a player who left has no result, and nor has a game that was dropped" with scenarios {
  with_server(() => {
    ann = resume_line(start_game())
    _ = send("ann", "leave")
    expect send("bob", "rest\n".repeat(10)).contains("The century is over.")
    expect send("ann", ann) == no_such_seat

    bob = resume_line(send("bob", "join crag bob\nbot\nstart\nleave"))
    expect send("bob", bob) == no_such_seat
  })
}

// ## Mistyped lines

test "a `join` or `resume` with too few or too many words is told what to give" with scenarios {
  with_server(() => {
    _ = start_game() + receive("cy")
    for name in ["cy", "ann"] {
      for line in ["join", "join tor", "join my game ann", "join tor!"] {
        expect send(name, line) == "Sorry, give a game and a name, one word each: `join tor ann`.\n"
      }

      for line in ["resume", "resume tor", "resume tor a b"] {
        expect send(name, line) == "Sorry, give a game and your key: `resume GAME KEY`.\n"
      }
    }
  })
}

test "a command that takes no words says so, ahead of any other refusal" with scenarios {
  with_server(() => {
    _ = receive("cy")
    expect send("cy", "bot 2") == "Sorry, `bot` takes no other words.\n"
    let_decade_1_run_out()
    expect send("ann", "DONE now") == "Sorry, `done` takes no other words.\n"
    wait(3s)
    _ = send("ann", "auto")
    expect send("ann", "DONE now") == "Sorry, `done` takes no other words.\n"
    expect send("ann", "quit now") == "Sorry, `quit` takes no other words.\n"
    expect send("ann", "sayhello\ndance now")
      == "Sorry, that isn't a command. Try `help`.\n".repeat(2)
    expect receive("bob") == ""
    expect send("ann", "done") == "ann is done.\n"
  })
}

const too_long = "Sorry, that line is too long.\n"

test "a pasted paragraph is refused as any long `say` is, and costs no seat" with scenarios {
  with_server(() => {
    _ = send("ann", "join tor ann") + send("bob", "join tor bob") + receive("ann")
    for line in ["say " + "a".repeat(1100), "SAY hi".pad_end(1100)] {
      expect send("ann", "{line}\nsay hi") == bad_remark + "ann says: hi\n"
      expect receive("bob") == "ann says: hi\n"
    }
  })
}

test "any other line over 1,024 bytes is refused whole, and once" with scenarios {
  with_server(() => {
    _ = start_game()
    plan = send("ann", "grow 1")
    for line in [
      "x".repeat(1025) + " leave",
      "x".repeat(1_000_000),
      "help".pad_end(1025),
      "say" + "a".repeat(1100),
      " ".repeat(1025),
    ] {
      expect send("ann", line) == too_long
    }

    for ending in ["", "\r"] {
      expect send("ann", "help".pad_end(1024) + ending).starts_with("games  ")
    }

    expect send("ann", "plan").ends_with(plan)
    expect receive("bob") == ""
  })
}

test "whatever its length and however it arrives, a mistyped line gets one refusal and no more" (
  seed: u32,
  has_begun: Bool,
) with scenarios {
  with_server(() => {
    var rng = random.new(seed)
    _ = send("ann", "join tor ann") + send("bob", "join tor bob")
    if has_begun { _ = send("ann", "start\ngrow 1") }
    _ = receive("ann") + receive("bob")
    standing = send("ann", "games\nplan")

    // Any part of such a line would be a command, if it were cut in the right place.
    words = ["leave", "quit", "clear", "rest", "say", "grow", "join"]
    for _ in 0..4 {
      size = [20, 1020, 4090, 20_000][rng.below(4)] + rng.below(10)
      (first, last) = (words[rng.below(words.size)], words[rng.below(words.size)])
      line = "{first} \u{7}".pad_end(size - last.size) + last + ["\n", "\r\n"][rng.below(2)]
      cut = if rng.chance(0.5) { rng.below(line.size) } else { line.size - 1 }
      told = write_bytes("ann", line[..cut], 100ms).bytes()
        + write_bytes("ann", line[cut..], 100ms).bytes()
      expect told.utf8_lossy().lines() is [refusal] and refusal.starts_with("Sorry, ")
    }

    expect send("ann", "games\nplan") == standing
    expect receive("bob") == ""
  })
}

// ## Moves that have reached the server

test "others' talk doesn't hold up the moves of a player who has stopped reading" with scenarios {
  set_time_limit(120s)
  with_turns_of(100s, () => {
    ann = seat_ann()
    rivals = ["bob", "cy", "dee"]
    for name in rivals { _ = send(name, "join tor {name}") }
    var told = send("bob", "start")
    start = Clock.monotonic()
    for step in 0..162 {
      wait(start + 5s * step - Clock.monotonic())
      if step % 20 == 16 { ann.add("auto\ndone\n") }
      for name in rivals {
        reply = send(name, "say " + "a".repeat(200))
        if name == "bob" { told.add(reply) }
      }
    }

    told.add(receive("bob"))
    decades = told.split_text("Ten years pass.").list()
    expect decades.size == 9
    for decade in decades[..8] { expect decade.count("ann is done.") == 1 }
    expect told.count("bob: 0 grown") == 8 and not told.contains("ann: 0 grown")

    heard = read_all(ann)
    expect heard.size > 96 << 10  // The simulated network holds 64 KB.
    expect heard.count(" says: ") == told.count(" says: ")
    expect heard.count("Ten years pass.") == 8
    expect not receive("bob").contains("ann is done.")
  })
}

test "a move counts at once, whatever she has left unread, others send, or she does next" (
  seed: u32,
) with scenarios, AnnsLink = Link {} {
  with_realistic_net(60s, () => {
    var rng = random.new(seed)
    ann = seat_ann()
    _ = send("bob", "join tor bob") + send("cy", "join tor cy\nstart")
    for _ in 0..[0, 30, 45][rng.below(3)] {  // The last fills her socket.
      ann.add("rules\n")
      wait(50ms)
    }

    _ = receive("bob")
    padding = ["", "map\n", "x".repeat(5000) + "\n"][rng.below(3)]
    ending = ["", "quit\n", "quit\nleave\n"][rng.below(3)]
    hangs_up = rng.chance(0.7)
    if hangs_up and rng.chance(0.7) { AnnsLink.reset() }
    _ = write_bytes("cy", ["say bye\n", "rest\n", "map\n"][rng.below(3)], 10ms)
    ann.add("{padding}auto\n{padding}done\n{ending}")
    if hangs_up { Net.shutdown(ann) }

    wait(400ms)
    expect receive("bob").lines().filter(line => line.starts_with("ann ")).join(" ")
      == if hangs_up or ending != "" { "ann is done. ann is away." } else { "ann is done." }
  })
}

test "a last line with no ending isn't carried out, but the whole ones before it are"
    with scenarios {
  with_server(() => {
    ann = seat_ann()
    _ = send("bob", "join tor bob\nstart")
    resume = resume_line(read_all(ann))
    ann.add("auto\ndone")
    Net.shutdown(ann)
    plan = read_all(ann)
    expect plan.starts_with("Colony at ") and not plan.contains(" 0 planned")
    expect receive("bob") == "ann is away.\n"
    back = send("phone", resume)
    expect back.contains(plan) and back.ends_with("then be `done`.\n")
  })
}

test "a player who reads a long burst's answers as they come gets them all" with scenarios {
  with_server(() => {
    ann = seat_ann()
    ann.add("map\n".repeat(300) + "quit\n")
    var told = List<u8>()
    while Net.read(ann, edit told, 16 << 10) is :ok(_) { wait(100ms) }
    expect told.utf8_lossy().count("~") == 300 * 108
    expect told.ends_with("\nGoodbye.\n")
  })
}

test "a player who falls too far behind is dismissed, once their moves have counted"
    with scenarios {
  with_server(() => {
    ann = seat_ann()
    _ = send("bob", "join tor bob\nstart")
    ann.add("rules\n".repeat(2000) + "auto\ndone\n")
    wait(1.5s)
    expect receive("bob") == "ann is done.\nann is away.\n"
    expect read_all(ann).ends_with("\nYou have fallen too far behind. Goodbye.\n")
  })
}

test "output that's stuck for a minute closes a connection, unless it's been sent talk"
    with scenarios {
  has_talked = each(false, true)
  with_turns_of(5h, () => {
    ann = seat_ann()
    _ = send("bob", "join tor bob" + if has_talked { "\nsay hi" } else { "" })
    ann.add("rules\n".repeat(45))
    wait(57s)
    expect receive("bob") == ""
    wait(5s)
    expect receive("bob") == if has_talked { "" } else { "ann leaves.\n" }
    expect (Net.peek(ann) is :broken) != has_talked
  })
}

test "a shutdown answers the lines that have arrived" with scenarios {
  with_server(() => {
    ann = seat_ann()
    ann.add("map\n".repeat(5))
    send_sigterm()
    told = read_all(ann)
    expect told.count("~") == 5 * 108 and told.ends_with("\nThe server is shutting down.\n")
  })
}

// ## Networks that fail

// Silences ann's network for 5 minutes, and returns all that bob is told in that time. He sends
// what `line_at` gives for each tenth second.
fn cut_off(ann: net.Conn, line_at: fn(Int) -> Text) -> Text {
  AnnsLink.set_silent(true)
  start = Clock.monotonic()
  var told = ""
  for second in 0..300 by 10 {
    // This is the longest that keepalive takes. It only runs while there's nothing to acknowledge.
    if second == 200 and AnnsLink.is_idle() { net.reset(ann) }
    line = line_at(second)
    told.add(write_bytes("bob", "{line}\n", 1s).bytes().utf8_lossy())
    wait(start + 1s * (second + 9) - Clock.monotonic())
    told.add(write_bytes("bob", "", 1ms).bytes().utf8_lossy())
    wait(start + 1s * (second + 10) - Clock.monotonic())
  }

  told
}

test "a player whose network goes silent is away within 5 minutes, and the usual wait follows"
    with scenarios, AnnsLink = Link {} {
  (line, first, period) =
    each(("", 0, 300), ("say Are you there?", 60, 300), ("rest", 180, 300), ("say hi", 0, 10))
  comes_back = each(false, true)
  with_realistic_net(5m, () => {
    ann = seat_ann()
    _ = send("bob", "join tor bob\nstart")
    resume = resume_line(read_all(ann))
    told = cut_off(ann, second => if (second - first) % period == 0 { line } else { "" })
    expect told.count("ann is away.") == 1

    wait(10s)
    expect receive("bob").contains("Decade 2 of 10.") or told.contains("Decade 2 of 10.")
    expect send("bob", "rest") == "bob is done.\n"
    if comes_back {
      expect send("phone", resume).contains("Decade 2 of 10. You are A.")
      expect receive("bob") == "ann is back.\n"
    } else {
      wait(280s)
      rest = send("bob", "rest\n".repeat(8))
      expect rest.contains("The century is over.") and not rest.contains("ann is away.")
    }
  })
}

test "an outage of 30 seconds costs nothing" with scenarios, AnnsLink = Link {} {
  with_realistic_net(5m, () => {
    ann = seat_ann()
    _ = send("bob", "join tor bob\nstart") + read_all(ann)
    wait(2m)
    AnnsLink.set_silent(true)
    expect send("bob", "say Still there?") == "bob says: Still there?\n"
    wait(65s)  // TCP doubles its wait after each try, so the next may come that much later.
    AnnsLink.set_silent(false)
    expect read_all(ann) == "bob says: Still there?\n"
    wait(100s)
    expect receive("bob") == ""
  })
}

// Starts a game, and returns once ann counts as away, 80 seconds into it.
fn make_ann_unresponsive() -> net.Conn {
  ann = seat_ann()
  _ = send("bob", "join tor bob\nstart") + read_all(ann)
  AnnsLink.set_silent(true)
  expect send("bob", "say hi") == "bob says: hi\n"
  wait(79s)
  expect write_bytes("bob", "", 2s).bytes() == "ann is away.\n"
  ann
}

test "someone who stopped responding is back as soon as they take output or send anything"
    with scenarios, AnnsLink = Link {} {
  sent = each("", "g", "\n")
  with_realistic_net(5m, () => {
    ann = make_ann_unresponsive()
    expect send("bob", "say Gone?") == "bob says: Gone?\n"
    if sent == "" { AnnsLink.set_silent(false) } else { ann.add(sent) }
    expect receive("bob") == "ann is back.\n"
    expect read_all(ann) == "bob says: hi\nann is away.\nbob says: Gone?\nann is back.\n"
    wait(75s)
    expect receive("bob") == ""
  })
}

test "when a silent connection finally breaks, nobody is told again, or waits any longer"
    with scenarios, AnnsLink = Link {} {
  with_realistic_net(5m, () => {
    ann = make_ann_unresponsive()
    wait(100s)
    AnnsLink.set_silent(false)  // A broken connection has nothing unacknowledged.
    net.reset(ann)
    expect send("bob", "rest") == "bob is done.\n"
    wait(195s)
    expect not receive("bob").contains("ann is ")
    expect send("bob", "rest") == "bob is done.\n"
    wait(6s)
    expect receive("bob").contains("Decade 3 of 10.")
  })
}

test "someone who joins is told of a player who has already stopped responding"
    with scenarios, AnnsLink = Link {} {
  with_realistic_net(5m, () => {
    _ann = seat_ann()
    AnnsLink.set_silent(true)
    _ = send("bob", "join tor bob")
    wait(81s)
    expect receive("bob") == "ann is away.\n"
    expect send("cy", "join tor cy").contains("Players: ann, bob, cy.\nann is away.\nWait ")
  })
}

test "whenever a rival's network fails, and whatever anyone does, I'm told within 5 minutes" (
  seed: u32,
) with scenarios, AnnsLink = Link {} {
  with_realistic_net(each(1m, 1h), () => {
    var rng = random.new(seed)
    ann = seat_ann()
    _ = send("bob", "join tor bob")
    resume = resume_line(send("eve", "join tor eve"))
    if rng.chance(0.7) { _ = send("bob", "start") }
    wait(1s * rng.below(30))
    _ = receive("bob") + read_all(ann)

    // eve may keep changing connections, which uses up the game's notices.
    (quiet_time, floods) = (10 * rng.below(25), rng.chance(0.5))
    lines = ["", "", "say hi", "rest", "start", "bot", "plan"]
    told = cut_off(ann, second => {
      if second < quiet_time { return "" }
      if floods {
        for turn in 0..if second == quiet_time { 22 } else { 2 } {
          _ = write_bytes("eve {turn % 2}", "{resume}\n", 1ms)
        }
      }

      lines[rng.below(lines.size)]
    })

    expect told.count("ann is away.") + told.count("ann leaves.") == 1
  })
}
