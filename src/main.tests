// These tests run the real main on a simulated network and clock.
import net
import random
import tasks
import server/scenarios { checkpoint, close, send_sigterm, wait, write_bytes }
import ./scenes/helpers {
  bad_remark, let_decade_1_run_out, no_such_seat, not_seated, read_all, receive, resume_line,
  seat_ann, send, start_game,
}
import ./scenes/realistic_net { AnnsLink, Link, RealisticNet }

pub fn with_server(scenario: fn()) { with_turns_of(60s, scenario) }

pub fn with_turns_of(turn: Duration, scenario: fn()) { run_server(main, turn, scenario) }

pub fn with_realistic_net(turn: Duration, scenario: fn()) {
  run_server(() => with Net = RealisticNet {} { main() }, turn, scenario)
}

fn run_server(server: concurrent fn() -> u8, turn: Duration, scenario: fn()) {
  scenarios.run(server, settings: ["--listen", "127.0.0.1:8090", "--turn", "{turn}"], scenario)
}

test "a newcomer is told how to play, in lines that fit a terminal" with scenarios {
  with_server(() => {
    expect receive("ann").contains("`join GAME NAME`")
    told = send("ann", "help\nrules")
    expect told.contains("grow 1 4 7=20") and told.contains("3 from a sunny cell, 2 from a damp")
    expect told.contains("\npreview  ") and told.contains("\npreview 1 4=0  ")
    expect told.contains("\nsay WORDS  ")
    expect told.contains("may each be worth 0")
    expect told.lines().all(line => line.size < 80)
  })
}

test "map prints the bare boulder" with scenarios {
  with_server(() => { expect send("ann", "map").count("~") == 108 })
}

test "a shutdown tells an idle client, and doesn't wait for it" with scenarios {
  with_server(() => {
    _ = send("ann", "map")
    since = checkpoint()
    send_sigterm()
    expect since.exit_codes() == [0]
    expect checkpoint().at - since.at < 1000
    expect receive("ann") == "The server is shutting down.\n"
  })
}

test "a bad option exits with 2 and a port in use with 1, and each says why" with scenarios {
  (arguments, code, reason) = each(
    ("--listen 127.0.0.1:8091 --turn 500ms", 2, "has to be at least 1s"),
    ("", 2, "--listen"),
    ("--listen 127.0.0.1:8090", 1, "in use"),
  )
  with_server(() => {
    ran = scenarios.run_command(arguments)
    expect ran.exit_code == code and ran.stderr.contains(reason) and ran.stdout == ""
  })
}

// ## Coming back

test "a player who is cut off gets their seat and plan back, with their key alone" with scenarios {
  with_server(() => {
    resume = resume_line(start_game())
    plan = send("ann", "grow 1=9")
    close("ann")
    expect receive("bob") == "ann is away.\n"
    for guess in [
      "resume tor " + "0".repeat(32),
      resume[..resume.size - 1],
      resume.replace("tor", "crag"),
    ] {
      expect send("eve", guess).ends_with(no_such_seat)
    }

    expect send("eve", "join tor ann") == "Sorry, that game has begun.\n"
    expect send("bob", resume).starts_with("Sorry, you're in a game already.")
    expect send("ann", resume).contains(plan)
    expect receive("bob") == "ann is back.\n"
  })
}

test "a player who comes back is told who is done, even if that's them" with scenarios {
  with_server(() => {
    resume = resume_line(start_game())
    _ = send("ann", "grow 1\ndone")
    close("ann")
    expect send("ann", resume).ends_with("then be `done`.\nann is done.\n")
  })
}

test "a key unseats a stale connection, and stops working once its player leaves" with scenarios {
  with_server(() => {
    resume = resume_line(start_game())
    _ = send("phone", resume)
    expect receive("ann") == "Another connection has taken over your seat.\n"
    expect send("ann", "grow 1") == not_seated
    close("ann")
    expect send("phone", "grow 1").starts_with("Colony at ")
    _ = send("phone", "leave")
    expect send("phone", resume) == no_such_seat
  })
}

test "someone who is away is waited for one turn's time, even across decades" with scenarios {
  with_server(() => {
    _ = start_game()
    wait(50s)
    close("ann")
    wait(15s)
    expect receive("bob").contains("Decade 2 of 10.")
    expect send("bob", "rest") == "bob is done.\n"
    wait(46s)
    expect receive("bob").contains("Decade 3 of 10.")
    expect send("bob", "rest").contains("Decade 4 of 10.")
  })
}

// Starts a game in which ann sends these lines at 2s, and bob does nothing until 70s. Returns the
// line that resumes her seat.
fn quit_in_decade_1(lines: Str) -> Text {
  resume = resume_line(start_game())
  wait(2s)
  expect send("ann", lines).ends_with("Goodbye.\n")
  close("ann")
  wait(68s)
  expect receive("bob").contains("Decade 2 of 10.")
  resume
}

test "someone who was done when they went finds the next decade waiting" with scenarios {
  with_server(() => {
    resume = quit_in_decade_1("auto\ndone\nquit")
    expect send("bob", "rest") == "bob is done.\n"
    wait(40s)
    back = send("ann", resume)
    expect back.contains("Decade 2 of 10.") and back.ends_with("be `done`.\nbob is done.\n")
  })
}

test "someone who was done when they went holds up only the next decade" with scenarios {
  with_server(() => {
    _ = quit_in_decade_1("auto\ndone\nquit")
    _ = send("bob", "rest")
    wait(47s)
    expect receive("bob") == ""
    wait(11s)
    expect receive("bob").contains("Decade 3 of 10.")
    expect send("bob", "rest").contains("Decade 4 of 10.")
  })
}

test "someone who wasn't done is waited for from when they went" with scenarios {
  with_server(() => {
    _ = quit_in_decade_1("quit")
    expect send("bob", "rest").contains("Decade 3 of 10.")
    expect send("bob", "rest").contains("Decade 4 of 10.")
  })
}

test "a deserted game goes by the clock, and ends by itself" with scenarios {
  with_server(() => {
    resume = resume_line(send("ann", "join tor ann\nbot\nstart"))
    close("ann")
    wait(150s)
    expect send("ann", resume).contains("Decade 3 of 10.")
    close("ann")
    wait(8m)
    expect send("ann", resume).contains("The century is over. wild-1 wins with ")
    expect send("ann", "plan") == not_seated
  })
}

test "each key is told to one player, and opens their seat even after the seats have moved up"
    with scenarios {
  with_server(() => {
    names: List<Text> = ["ann", "bob", "cy", "di"]
    resumes = names.map(name => resume_line(send(name, "join tor {name}")))
    _ = send("ann", "leave")
    _ = send("eve", "join tor eve\nstart")
    expect send("ann", resumes[0]).ends_with(no_such_seat)

    for joined in [3, 1, 2] {
      name = names[joined]
      expect not receive(name).contains("resume")
      plan = send(name, "grow 1={6 + joined}")
      back = send("{name}'s phone", resumes[joined])
      expect back.contains("{name} is back.") and back.contains(plan)
      expect back.contains("You are {"ABC"[joined - 1..joined]}.")
      expect send("{name}'s phone", "plan").ends_with(plan)
    }
  })
}

// ## Results

// Returns the last map, and all that came after it.
fn result_in(told: Str) -> Text {
  expect told.contains("The century is over.")
  heading = "    a  b  c "
  heading + (told.split_text(heading).last() else panic("there was no map"))
}

// Plays a game whose end ann misses. Returns her `resume` line, bob's, and the result that he got.
fn end_game_without_ann() -> (Text, Text, Text) {
  ann = resume_line(send("ann", "join tor ann"))
  bob = resume_line(send("bob", "join tor bob\nstart"))
  for _ in 1..10 {
    _ = send("ann", "auto\ndone")
    _ = send("bob", "rest")
  }

  _ = send("ann", "rest\nquit")
  close("ann")
  _ = receive("ann")
  (ann, bob, result_in(send("bob", "rest")))
}

test "after the century, each player's key shows the result, and gives no seat" with scenarios {
  with_server(() => {
    (ann, bob, result) = end_game_without_ann()
    expect result.contains("\nArea: ann (A) ")
    for _ in 0..2 { expect send("ann", ann) == result }
    expect send("ann", "plan") == not_seated
    expect send("bob", bob) == result
    expect send("ann", "resume tor " + "0".repeat(32)) == no_such_seat
    expect send("ann", ann.replace("tor", "crag")) == no_such_seat
  })
}

test "a key shows its own game's result, even if another game has had that name" with scenarios {
  with_server(() => {
    (ann, _, result) = end_game_without_ann()
    cy = resume_line(send("cy", "join tor cy\nbot\nstart"))
    expect send("ann", ann) == result
    expect send("ann", "plan") == not_seated
    expect receive("cy") == ""
    expect send("cy", ann) == "Sorry, you're in a game already. `leave` it first.\n"

    new_result = result_in(send("cy", "rest\n".repeat(10)))
    expect new_result.contains("Area: cy (A) 3, ")
    expect send("cy", cy) == new_result
    expect send("ann", ann) == result
  })
}

test "a player who comes back just as the century ends gets the result once" with scenarios {
  with_server(() => {
    resume = resume_line(start_game())
    for _ in 1..10 { _ = send("ann", "rest") + send("bob", "rest") }
    _ = send("ann", "rest\nquit")
    replies = simulate(
      only: [],
      () => tasks.map(
        [("phone", resume[..]), ("bob", "rest")],
        ((name, line)) => send(name, line) + receive(name),
      ),
    )
    expect replies[0].count("The century is over.") == 1
    expect result_in(replies[0]) == result_in(replies[1])
  })
}

test "a player who left has no result, and nor has a game that was dropped" with scenarios {
  with_server(() => {
    ann = resume_line(start_game())
    _ = send("ann", "leave")
    expect send("bob", "rest\n".repeat(10)).contains("The century is over.")
    expect send("ann", ann) == no_such_seat

    bob = resume_line(send("bob", "join crag bob\nbot\nstart\nleave"))
    expect send("bob", bob) == no_such_seat
  })
}

// ## Mistyped lines

test "a `join` or `resume` with too few or too many words is told what to give" with scenarios {
  with_server(() => {
    _ = start_game() + receive("cy")
    for name in ["cy", "ann"] {
      for line in ["join", "join tor", "join my game ann", "join tor!"] {
        expect send(name, line) == "Sorry, give a game and a name, one word each: `join tor ann`.\n"
      }

      for line in ["resume", "resume tor", "resume tor a b"] {
        expect send(name, line) == "Sorry, give a game and your key: `resume GAME KEY`.\n"
      }
    }
  })
}

test "a command that takes no words says so, ahead of any other refusal" with scenarios {
  with_server(() => {
    _ = receive("cy")
    expect send("cy", "bot 2") == "Sorry, `bot` takes no other words.\n"
    let_decade_1_run_out()
    expect send("ann", "DONE now") == "Sorry, `done` takes no other words.\n"
    wait(3s)
    _ = send("ann", "auto")
    expect send("ann", "DONE now") == "Sorry, `done` takes no other words.\n"
    expect send("ann", "quit now") == "Sorry, `quit` takes no other words.\n"
    expect send("ann", "sayhello\ndance now")
      == "Sorry, that isn't a command. Try `help`.\n".repeat(2)
    expect receive("bob") == ""
    expect send("ann", "done") == "ann is done.\n"
  })
}

const too_long = "Sorry, that line is too long.\n"

test "a pasted paragraph is refused as any long `say` is, and costs no seat" with scenarios {
  with_server(() => {
    _ = send("ann", "join tor ann") + send("bob", "join tor bob") + receive("ann")
    for line in ["say " + "a".repeat(1100), "SAY hi".pad_end(1100)] {
      expect send("ann", "{line}\nsay hi") == bad_remark + "ann says: hi\n"
      expect receive("bob") == "ann says: hi\n"
    }
  })
}

test "any other line over 1,024 bytes is refused whole, and once" with scenarios {
  with_server(() => {
    _ = start_game()
    plan = send("ann", "grow 1")
    for line in [
      "x".repeat(1025) + " leave",
      "x".repeat(1_000_000),
      "help".pad_end(1025),
      "say" + "a".repeat(1100),
      " ".repeat(1025),
    ] {
      expect send("ann", line) == too_long
    }

    for ending in ["", "\r"] {
      expect send("ann", "help".pad_end(1024) + ending).starts_with("games  ")
    }

    expect send("ann", "plan").ends_with(plan)
    expect receive("bob") == ""
  })
}

test "whatever its length and however it arrives, a mistyped line gets one refusal and no more" (
  seed: u32,
  has_begun: Bool,
) with scenarios {
  with_server(() => {
    var rng = random.new(seed)
    _ = send("ann", "join tor ann") + send("bob", "join tor bob")
    if has_begun { _ = send("ann", "start\ngrow 1") }
    _ = receive("ann") + receive("bob")
    standing = send("ann", "games\nplan")

    // Any part of such a line would be a command, if it were cut in the right place.
    words = ["leave", "quit", "clear", "rest", "say", "grow", "join"]
    for _ in 0..4 {
      size = [20, 1020, 4090, 20_000][rng.below(4)] + rng.below(10)
      (first, last) = (words[rng.below(words.size)], words[rng.below(words.size)])
      line = "{first} \u{7}".pad_end(size - last.size) + last + ["\n", "\r\n"][rng.below(2)]
      cut = if rng.chance(0.5) { rng.below(line.size) } else { line.size - 1 }
      told = write_bytes("ann", line[..cut], 100ms).bytes()
        + write_bytes("ann", line[cut..], 100ms).bytes()
      expect told.utf8_lossy().lines() is [refusal] and refusal.starts_with("Sorry, ")
    }

    expect send("ann", "games\nplan") == standing
    expect receive("bob") == ""
  })
}

// ## Moves that have reached the server

test "others' talk doesn't hold up the moves of a player who has stopped reading" with scenarios {
  set_time_limit(120s)
  with_turns_of(100s, () => {
    ann = seat_ann()
    rivals = ["bob", "cy", "dee"]
    for name in rivals { _ = send(name, "join tor {name}") }
    var told = send("bob", "start")
    start = Clock.monotonic()
    for step in 0..162 {
      wait(start + 5s * step - Clock.monotonic())
      if step % 20 == 16 { ann.add("auto\ndone\n") }
      for name in rivals {
        reply = send(name, "say " + "a".repeat(200))
        if name == "bob" { told.add(reply) }
      }
    }

    told.add(receive("bob"))
    decades = told.split_text("Ten years pass.").list()
    expect decades.size == 9
    for decade in decades[..8] { expect decade.count("ann is done.") == 1 }
    expect told.count("bob: 0 grown") == 8 and not told.contains("ann: 0 grown")

    heard = read_all(ann)
    expect heard.size > 96 << 10  // The simulated network holds 64 KB.
    expect heard.count(" says: ") == told.count(" says: ")
    expect heard.count("Ten years pass.") == 8
    expect not receive("bob").contains("ann is done.")
  })
}

test "a move counts at once, whatever she has left unread, others send, or she does next" (
  seed: u32,
) with scenarios, AnnsLink = Link {} {
  with_realistic_net(60s, () => {
    var rng = random.new(seed)
    ann = seat_ann()
    _ = send("bob", "join tor bob") + send("cy", "join tor cy\nstart")
    for _ in 0..[0, 30, 45][rng.below(3)] {  // The last fills her socket.
      ann.add("rules\n")
      wait(50ms)
    }

    _ = receive("bob")
    padding = ["", "map\n", "x".repeat(5000) + "\n"][rng.below(3)]
    ending = ["", "quit\n", "quit\nleave\n"][rng.below(3)]
    hangs_up = rng.chance(0.7)
    if hangs_up and rng.chance(0.7) { AnnsLink.reset() }
    _ = write_bytes("cy", ["say bye\n", "rest\n", "map\n"][rng.below(3)], 10ms)
    ann.add("{padding}auto\n{padding}done\n{ending}")
    if hangs_up { Net.shutdown(ann) }

    wait(400ms)
    expect receive("bob").lines().filter(line => line.starts_with("ann ")).join(" ")
      == if hangs_up or ending != "" { "ann is done. ann is away." } else { "ann is done." }
  })
}

test "a last line with no ending isn't carried out, but the whole ones before it are"
    with scenarios {
  with_server(() => {
    ann = seat_ann()
    _ = send("bob", "join tor bob\nstart")
    resume = resume_line(read_all(ann))
    ann.add("auto\ndone")
    Net.shutdown(ann)
    plan = read_all(ann)
    expect plan.starts_with("Colony at ") and not plan.contains(" 0 planned")
    expect receive("bob") == "ann is away.\n"
    back = send("phone", resume)
    expect back.contains(plan) and back.ends_with("then be `done`.\n")
  })
}

test "a player who reads a long burst's answers as they come gets them all" with scenarios {
  with_server(() => {
    ann = seat_ann()
    ann.add("map\n".repeat(300) + "quit\n")
    var told = List<u8>()
    while Net.read(ann, edit told, 16 << 10) is :ok(_) { wait(100ms) }
    expect told.utf8_lossy().count("~") == 300 * 108
    expect told.ends_with("\nGoodbye.\n")
  })
}

test "a player who falls too far behind is dismissed, once their moves have counted"
    with scenarios {
  with_server(() => {
    ann = seat_ann()
    _ = send("bob", "join tor bob\nstart")
    ann.add("rules\n".repeat(2000) + "auto\ndone\n")
    wait(1.5s)
    expect receive("bob") == "ann is done.\nann is away.\n"
    expect read_all(ann).ends_with("\nYou have fallen too far behind. Goodbye.\n")
  })
}

test "output that's stuck for a minute closes a connection, unless it's been sent talk"
    with scenarios {
  has_talked = each(false, true)
  with_turns_of(5h, () => {
    ann = seat_ann()
    _ = send("bob", "join tor bob" + if has_talked { "\nsay hi" } else { "" })
    ann.add("rules\n".repeat(45))
    wait(57s)
    expect receive("bob") == ""
    wait(5s)
    expect receive("bob") == if has_talked { "" } else { "ann leaves.\n" }
    expect (Net.peek(ann) is :broken) != has_talked
  })
}

test "a shutdown answers the lines that have arrived" with scenarios {
  with_server(() => {
    ann = seat_ann()
    ann.add("map\n".repeat(5))
    send_sigterm()
    told = read_all(ann)
    expect told.count("~") == 5 * 108 and told.ends_with("\nThe server is shutting down.\n")
  })
}

// ## Networks that fail

// Silences ann's network for 5 minutes, and returns all that bob is told in that time. He sends
// what `line_at` gives for each tenth second.
fn cut_off(ann: net.Conn, line_at: fn(Int) -> Text) -> Text {
  AnnsLink.set_silent(true)
  start = Clock.monotonic()
  var told = ""
  for second in 0..300 by 10 {
    // This is the longest that keepalive takes. It only runs while there's nothing to acknowledge.
    if second == 200 and AnnsLink.is_idle() { net.reset(ann) }
    line = line_at(second)
    told.add(write_bytes("bob", "{line}\n", 1s).bytes().utf8_lossy())
    wait(start + 1s * (second + 9) - Clock.monotonic())
    told.add(write_bytes("bob", "", 1ms).bytes().utf8_lossy())
    wait(start + 1s * (second + 10) - Clock.monotonic())
  }

  told
}

test "a player whose network goes silent is away within 5 minutes, and the usual wait follows"
    with scenarios, AnnsLink = Link {} {
  (line, first, period) =
    each(("", 0, 300), ("say Are you there?", 60, 300), ("rest", 180, 300), ("say hi", 0, 10))
  comes_back = each(false, true)
  with_realistic_net(5m, () => {
    ann = seat_ann()
    _ = send("bob", "join tor bob\nstart")
    resume = resume_line(read_all(ann))
    told = cut_off(ann, second => if (second - first) % period == 0 { line } else { "" })
    expect told.count("ann is away.") == 1

    wait(10s)
    expect receive("bob").contains("Decade 2 of 10.") or told.contains("Decade 2 of 10.")
    expect send("bob", "rest") == "bob is done.\n"
    if comes_back {
      expect send("phone", resume).contains("Decade 2 of 10. You are A.")
      expect receive("bob") == "ann is back.\n"
    } else {
      wait(280s)
      rest = send("bob", "rest\n".repeat(8))
      expect rest.contains("The century is over.") and not rest.contains("ann is away.")
    }
  })
}

test "an outage of 30 seconds costs nothing" with scenarios, AnnsLink = Link {} {
  with_realistic_net(5m, () => {
    ann = seat_ann()
    _ = send("bob", "join tor bob\nstart") + read_all(ann)
    wait(2m)
    AnnsLink.set_silent(true)
    expect send("bob", "say Still there?") == "bob says: Still there?\n"
    wait(65s)  // TCP doubles its wait after each try, so the next may come that much later.
    AnnsLink.set_silent(false)
    expect read_all(ann) == "bob says: Still there?\n"
    wait(100s)
    expect receive("bob") == ""
  })
}

// Starts a game, and returns once ann counts as away, 80 seconds into it.
fn make_ann_unresponsive() -> net.Conn {
  ann = seat_ann()
  _ = send("bob", "join tor bob\nstart") + read_all(ann)
  AnnsLink.set_silent(true)
  expect send("bob", "say hi") == "bob says: hi\n"
  wait(79s)
  expect write_bytes("bob", "", 2s).bytes() == "ann is away.\n"
  ann
}

test "someone who stopped responding is back as soon as they take output or send anything"
    with scenarios, AnnsLink = Link {} {
  sent = each("", "g", "\n")
  with_realistic_net(5m, () => {
    ann = make_ann_unresponsive()
    expect send("bob", "say Gone?") == "bob says: Gone?\n"
    if sent == "" { AnnsLink.set_silent(false) } else { ann.add(sent) }
    expect receive("bob") == "ann is back.\n"
    expect read_all(ann) == "bob says: hi\nann is away.\nbob says: Gone?\nann is back.\n"
    wait(75s)
    expect receive("bob") == ""
  })
}

test "when a silent connection finally breaks, nobody is told again, or waits any longer"
    with scenarios, AnnsLink = Link {} {
  with_realistic_net(5m, () => {
    ann = make_ann_unresponsive()
    wait(100s)
    AnnsLink.set_silent(false)  // A broken connection has nothing unacknowledged.
    net.reset(ann)
    expect send("bob", "rest") == "bob is done.\n"
    wait(195s)
    expect not receive("bob").contains("ann is ")
    expect send("bob", "rest") == "bob is done.\n"
    wait(6s)
    expect receive("bob").contains("Decade 3 of 10.")
  })
}

test "someone who joins is told of a player who has already stopped responding"
    with scenarios, AnnsLink = Link {} {
  with_realistic_net(5m, () => {
    _ann = seat_ann()
    AnnsLink.set_silent(true)
    _ = send("bob", "join tor bob")
    wait(81s)
    expect receive("bob") == "ann is away.\n"
    expect send("cy", "join tor cy").contains("Players: ann, bob, cy.\nann is away.\nWait ")
  })
}

test "whenever a rival's network fails, and whatever anyone does, I'm told within 5 minutes" (
  seed: u32,
) with scenarios, AnnsLink = Link {} {
  with_realistic_net(each(1m, 1h), () => {
    var rng = random.new(seed)
    ann = seat_ann()
    _ = send("bob", "join tor bob")
    resume = resume_line(send("eve", "join tor eve"))
    if rng.chance(0.7) { _ = send("bob", "start") }
    wait(1s * rng.below(30))
    _ = receive("bob") + read_all(ann)

    // eve may keep changing connections, which uses up the game's notices.
    (quiet_time, floods) = (10 * rng.below(25), rng.chance(0.5))
    lines = ["", "", "say hi", "rest", "start", "bot", "plan"]
    told = cut_off(ann, second => {
      if second < quiet_time { return "" }
      if floods {
        for turn in 0..if second == quiet_time { 22 } else { 2 } {
          _ = write_bytes("eve {turn % 2}", "{resume}\n", 1ms)
        }
      }

      lines[rng.below(lines.size)]
    })

    expect told.count("ann is away.") + told.count("ann leaves.") == 1
  })
}
