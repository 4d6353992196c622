import random { Rng }
import sim
import ./slow_clients { max_backlog }

const home = Address(1)

// As in the server, the lines run on a draft, which a refusal drops.
fn Hall.send(edit self, client: ClientId, lines: Str) {
  var draft = self, tx = Tx.for_test()
  for line in lines.lines() { draft.run(edit tx, client, command.parse(line)) }
  self = draft
}

// Returns why the line was refused, if it was.
fn Hall.refusal(edit self, client: ClientId, line: Str) -> Refusal? {
  @send(client, line) catch refusal { return refusal }
  none
}

// Returns the `resume` line that the client is given.
fn Hall.join_tor(edit self, client: ClientId, name: Str) -> Text {
  @send(client, "join tor {name}")
  @take_outbox(client).text.lines().last() else panic("no key was given")
}

fn Hall.start_against_a_bot(edit self, game: Name, address: Address = home) -> ClientId {
  client = @connect(address)
  @send(client, "join {game} ann\nbot\nstart")
  _ = @take_outbox(client)
  client
}

// The client hangs up, and a new connection takes their place.
fn Hall.reconnect(edit self, edit client: ClientId) {
  var tx = Tx.for_test()
  @disconnect(edit tx, client)
  client = @connect(home)
}

// The client reconnects with this chance, and otherwise sends one of the lines, which may be
// refused.
fn Hall.reconnect_or_send(
  edit self,
  edit client: ClientId,
  chance: F64,
  lines: [Text],
  edit rng: Rng,
) {
  if rng.chance(chance) { return @reconnect(edit client) }
  _ = @refusal(client, lines[rng.below(lines.size)])
}

// ## Seats and rooms

test "in a crowded hall, a new game replaces the one that has been deserted longest" {
  var hall = Hall { turn_time: 1h, max_deserted: 2 }, tx = Tx.for_test()
  for number in 0..=1000 {
    client = hall.connect(home)
    hall.send(client, "join g{number} ann")
    if number is 5 | 7 {
      hall.send(client, "bot\nstart")
      hall.disconnect(edit tx, client)
      _ = tasks.sleep(1s)
    }
  }

  expect hall.rooms.size() == 1000
  expect not hall.rooms.has("g5")
  expect hall.open_games().ends_with("\nand 949 more")
}

test "a game is deserted from when its last player leaves, and not from when another went away" {
  var hall = Hall { turn_time: 1h }, tx = Tx.for_test()
  (ann, bob) = (hall.connect(home), hall.connect(home))
  hall.send(ann, "join tor ann")
  hall.send(bob, "join tor bob\nstart")
  hall.disconnect(edit tx, ann)
  for number in 1..hall.max_deserted {
    _ = tasks.sleep(1s)
    hall.disconnect(edit tx, hall.start_against_a_bot("g{number}"))
  }

  hall.send(bob, "leave\njoin crag bob")
  expect hall.rooms.has("tor") and not hall.rooms.has("g1")
}

test "a deserted game gives way only to a crowd of them, at the cost of whoever has the most" (
  seed: u32,
) {
  var hall = Hall { turn_time: 1h, max_deserted: 4 }, tx = Tx.for_test(), rng = random.new(seed)
  var playing = List<(Name, Address, ClientId)>(), deserted = List<(Name, Address)>()
  for number in 0..30 {
    (game, address) = ("g{number}", Address(u64(rng.below(3))))
    playing.push((game, address, hall.start_against_a_bot(game, address)))

    lost = deserted.filter(each => not hall.rooms.has(each.0))
    expect lost.size == if deserted.size < 4 { 0 } else { 1 }
    if lost is [(name, loser)] {
      had = deserted.filter(each => each.1 == loser)
      expect had.size > 1 and had[0].0 == name
      expect deserted.group_by(each => each.1).all((_, games) => games.size <= had.size)
    }

    deserted.retain(each => hall.rooms.has(each.0))
    expect playing.all(each => hall.rooms.has(each.0))
    while not playing.is_empty() and rng.chance(0.5) {
      _ = tasks.sleep(1s)
      (left, maker, client) = playing.remove(rng.below(playing.size))
      hall.disconnect(edit tx, client)
      deserted.push((left, maker))
    }
  }
}

test "a client that doesn't read is dismissed before its outbox grows large" {
  var hall = Hall { turn_time: 1h }
  slow = hall.connect(home)
  hall.send(slow, "map\n".repeat(100))
  outbox = hall.take_outbox(slow)
  expect outbox.is_dismissed and outbox.text.size < max_backlog + 100
}

const some_lines: List<Text> = [
  "join tor ann",
  "join tor bob",
  "join tor cy",
  "join crag ann",
  "bot",
  "start",
  "map",
  "plan",
  "games",
  "say hello",
  "preview",
  "preview 1 2=7",
  "grow 1 2=7",
  "grow 9223372036854775807",
  "grow -9223372036854775808",
  "grow 1=72057594037927936",
  "auto",
  "clear",
  "done",
  "rest",
  "leave",
]

test "whatever clients do, each has at most one seat, and the hall knows which" (seed: u32) {
  var hall = Hall { turn_time: 1m }, tx = Tx.for_test(), rng = random.new(seed)
  var clients = List.filled_by(5, _ => hall.connect(home)), lines = copy some_lines
  for _ in 0..200 {
    edit client = clients[rng.below(clients.size)]
    match rng.below(20) {
      0 => {
        _ = tasks.sleep(40s)
        hall.time_out(edit tx, "tor")
      }
      1 => hall.check_on(edit tx, client, MonotonicTime.distant_past())
      2 => hall.hear_from(edit tx, client)
      else => hall.reconnect_or_send(edit client, 1.0 / 17.0, lines, edit rng)
    }

    for line in hall.take_outbox(client).text.lines() {
      if line.starts_with("  resume ") { lines.push(line) }
    }

    seated =
      hall.rooms.keys().flat_map(game => hall.rooms.at(game).clients().map(each => (each, game)))
    expect seated.sorted()
      == hall.seating.keys().map(each => (each, copy hall.seating.at(each))).sorted()
    expect hall.clients.size() == clients.size
  }
}

test "however a game is deserted, it knows when it last had someone in it" (seed: u32) {
  var hall = Hall { turn_time: 1h }, rng = random.new(seed)
  var clients = List.filled_by(2, _ => hall.connect(home)), lines = copy some_lines
  for seat, client in clients { lines.push(hall.join_tor(client, "p{seat}")) }
  hall.send(clients[0], "start")

  var last_attended = Clock.monotonic()
  for _ in 0..60 {
    _ = tasks.sleep(1s)
    if not hall.rooms.at("tor").is_deserted() { last_attended = Clock.monotonic() }
    edit client = clients[rng.below(clients.size)]
    hall.reconnect_or_send(edit client, 0.1, lines, edit rng)

    room = hall.rooms.get("tor") else return
    if room.is_deserted() { expect room.last_departure == last_attended }
  }
}

test "everyone in a game has been told just who is done" (seed: u32) {
  var hall = Hall { turn_time: 1h }, rng = random.new(seed)
  var clients = List.filled_by(3, _ => hall.connect(home))
  var lines: List<Text> = ["grow 1", "clear", "done", "rest"]
  for seat, client in clients { lines.push(hall.join_tor(client, "p{seat}")) }
  hall.send(clients[0], "start")

  var heard = Map<ClientId, Set<Text>>()
  for _ in 0..60 {
    edit actor = clients[rng.below(clients.size)]
    hall.reconnect_or_send(edit actor, 0.1, lines, edit rng)

    room = copy (hall.rooms.get("tor") else return)
    for client in room.clients() {
      edit done = heard.get_or_insert(client, Set())
      for line in hall.take_outbox(client).text.lines() {
        if line.starts_with("Decade ") { done = Set() }
        if line.strip_suffix(" is done.") is some(name) { done.add(name) }
      }

      expect done == Set.of(room.who_is_done())
    }
  }
}

// ## Floods

test "a rival who keeps changing connections can't get a slow reader dismissed" {
  var hall = Hall { turn_time: 1m }
  (ann, rival) = (hall.connect(home), [hall.connect(home), hall.connect(home)])
  hall.send(ann, "join tor ann")
  resume = hall.join_tor(rival[1], "a".repeat(16))
  hall.send(ann, "start")
  for turn in 0..3000 {
    hall.send(rival[turn % 2], resume)
    _ = hall.take_outbox(rival[turn % 2])
  }

  expect not hall.take_outbox(ann).is_dismissed
}

test "whatever others do in a moment, a player who does nothing is told only a little" (
  seed: u32,
  has_begun: Bool,
) {
  var hall = Hall { turn_time: 1m }, rng = random.new(seed)
  ann = hall.connect(home)
  _ = hall.join_tor(ann, "ann")
  var others = List.filled_by(3, _ => hall.connect(home))

  // Each run repeats a few commands, since some of them put an end to others.
  var lines = rng.sample(some_lines, 4) + ["join tor cy", hall.join_tor(others[0], "bob")]
  if has_begun { hall.send(ann, "start") }
  for _ in 0..1000 {
    edit other = others[rng.below(others.size)]
    hall.reconnect_or_send(edit other, 0.2, lines, edit rng)
    _ = hall.take_outbox(other)
  }

  told = hall.take_outbox(ann).text
  remarks = told.count(" says: hello\n")
  expect told.lines().size - remarks < 80  // The first briefing takes 34.
  expect remarks <= 30
}

test "a flood hides nothing from the one who comes, and notices return when it's over" {
  var hall = Hall { turn_time: 1m }
  (ann, eve) = (hall.connect(home), hall.connect(home))
  _ = hall.join_tor(ann, "ann")
  for _ in 0..30 { hall.send(eve, "join tor eve\nleave") }
  expect hall.take_outbox(eve).text.count("eve leaves.") == 30
  expect hall.take_outbox(ann).text.lines().size == 19  // Her own arrival was the first of 20.

  _ = tasks.sleep(10s)
  hall.send(eve, "join tor eve\nbot")
  expect hall.take_outbox(ann).text
    == "eve joins. Players: ann, eve.\nwild-1 joins. Players: ann, eve, wild-1.\n"
}

test "a rival can't say more by changing connections" {
  var hall = Hall { turn_time: 1m }
  (ann, rival) = (hall.connect(home), [hall.connect(home), hall.connect(home)])
  _ = hall.join_tor(ann, "ann")
  resume = hall.join_tor(rival[1], "bob")
  for turn in 0..50 {
    hall.send(rival[turn % 2], resume)
    _ = hall.refusal(rival[turn % 2], "say hello")
  }

  expect hall.take_outbox(ann).text.count(" says: ") == 10
}

test "a stranger who keeps rejoining can say no more than the free seats could" {
  var hall = Hall { turn_time: 1m }
  (ann, eve) = (hall.connect(home), hall.connect(home))
  _ = hall.join_tor(ann, "ann")
  for turn in 0..100 {
    hall.send(eve, "join tor eve{turn}")
    _ = hall.refusal(eve, "say hello")
    hall.send(eve, "leave")
  }

  expect hall.take_outbox(ann).text.count(" says: ") == 30
  expect hall.refusal(ann, "say hush\n".repeat(10)) is none
}

test "a chatterer who leaves silences neither the player who moves up, nor the next to join" {
  var hall = Hall { turn_time: 1m }
  (eve, ann, bob) = (hall.connect(home), hall.connect(home), hall.connect(home))
  _ = hall.join_tor(eve, "eve") + hall.join_tor(ann, "ann")
  hall.send(eve, "say hello\n".repeat(10) + "leave")
  _ = hall.join_tor(bob, "bob")
  expect hall.refusal(each(ann, bob), "say hello\n".repeat(10)) is none
}

test "talk that nobody else hears isn't limited, or counted" {
  var hall = Hall { turn_time: 1m }
  (ann, bob) = (hall.connect(home), hall.connect(home))
  hall.send(ann, "join tor ann\nbot" + "\nsay Anyone?".repeat(20))
  _ = hall.join_tor(bob, "bob")
  expect hall.refusal(ann, "say hello\n".repeat(10)) is none
}

test "talk reaches a player who is nearly too far behind, and takes them no closer to it" {
  var hall = Hall { turn_time: 1m }, tx = Tx.for_test()
  (ann, bob) = (hall.connect(home), hall.connect(home))
  _ = hall.join_tor(bob, "bob") + hall.join_tor(ann, "ann")
  hall.tell(edit tx, ann, "x".repeat(max_backlog - 5))
  hall.send(bob, "say hello")
  hall.tell(edit tx, ann, "fits")
  hall.tell(edit tx, ann, "doesn't")
  expect hall.take_outbox(ann).text.lines()[1..]
    == ["bob says: hello", "fits", "You have fallen too far behind. Goodbye."]
}

// ## Secrecy

const planning: List<Text> = [
  "grow 1", "grow 2=7 5", "grow 1=0 9", "grow 3=99", "auto", "clear", "plan",
]

const prying: List<Text> = [
  "map",
  "games",
  "done",
  "rest",
  "grow 13",
  "join tor ann",
  "resume tor 00",
  "preview",
  "preview 1=0 3",
  "say What's your plan?",
]

test "however a player plans, the others are told just the same" (seed: u32) {
  var hall = Hall { turn_time: 1m }, tx = Tx.for_test(), rng = random.new(seed)
  var others = List.filled_by(4, _ => hall.connect(home))  // The last of them gets no seat.
  for seat, name in ["ann", "bob", "cy"] { hall.send(others[seat], "join tor {name}") }
  hall.send(others[0], "bot\nstart")
  planner = others.remove(rng.below(3))

  var worlds = [copy hall, hall]
  for _ in 0..3 {
    for _ in 0..22 {
      _ = tasks.sleep(1s)  // After a time-out, the first two steps fall in the pause.
      for edit world in worlds {
        _ = world.refusal(planner, planning[rng.below(planning.size)])
        _ = world.take_outbox(planner)
      }

      (spy, lines) = (others[rng.below(others.size)], planning + prying)
      line = lines[rng.below(lines.size)]
      expect worlds[0].refusal(spy, line) == worlds[1].refusal(spy, line)
      for other in others {
        expect worlds[0].take_outbox(other) == worlds[1].take_outbox(other)
      }
    }

    // The plan that's carried out is no secret, but the drafts before it stay so.
    for edit world in worlds { world.send(planner, "clear\ngrow 1=6") }
    _ = tasks.sleep(1m)
    for edit world in worlds { world.time_out(edit tx, "tor") }
  }
}

test "what `auto` plans for one player doesn't show whether another has used it" {
  var hall = Hall { turn_time: 1m }
  (ann, bob) = (hall.connect(home), hall.connect(home))
  hall.send(ann, "join tor ann")
  hall.send(bob, "join tor bob\nstart")
  var undisturbed = copy hall
  hall.send(ann, "auto")
  hall.send(bob, "auto")
  undisturbed.send(bob, "auto")
  expect hall.take_outbox(bob) == undisturbed.take_outbox(bob)
}

test "a game goes just the same with previews as without them" (seed: u32) {
  var hall = Hall { turn_time: 1h }, rng = random.new(seed)
  clients = [hall.connect(home), hall.connect(home)]
  for seat, client in clients { hall.send(client, "join tor p{seat}") }
  hall.send(clients[0], "bot\nstart")
  for client in clients { _ = hall.take_outbox(client) }

  var undisturbed = copy hall
  lines: List<Text> = planning + ["auto\ndone", "auto\ndone", "auto\ndone", "rest"]
  for _ in 0..40 {
    viewer = clients[rng.below(2)]
    _ = hall.refusal(viewer, if rng.chance(0.5) { "preview" } else { "preview {rng.below(9)}" })
    _ = hall.take_outbox(viewer)

    (mover, line) = (clients[rng.below(2)], lines[rng.below(lines.size)])
    expect hall.refusal(mover, line) == undisturbed.refusal(mover, line)
    for client in clients {
      expect hall.take_outbox(client) == undisturbed.take_outbox(client)
    }
  }
}

// ## Talking

test "talk reaches just the speaker's game, which goes the same as it would without" (seed: u32) {
  var hall = Hall { turn_time: 1m }, tx = Tx.for_test(), rng = random.new(seed)
  var clients = List.filled_by(4, _ => hall.connect(home))
  resumes = List.filled_by(3, player => hall.join_tor(clients[player], "p{player}"))
  hall.send(clients[0], "bot\nstart")
  hall.send(clients[3], "join fell p0\nbot\nstart")
  for client in clients { _ = hall.take_outbox(client) }

  var silent = copy hall
  for _ in 0..60 {
    _ = tasks.sleep(1s * rng.below(12))
    speaker = rng.below(3)
    audience = silent.rooms.get("tor")?.clients() else []
    var heard = ""
    for number in 0..rng.below(13) {
      refusal = hall.refusal(clients[speaker], "say {number}")
      expect (refusal == :not_seated) == not audience.has(clients[speaker])
      if refusal is none { heard.add("p{speaker} says: {number}\n") }
    }

    for client in clients {
      expect hall.take_outbox(client).text == if audience.has(client) { heard } else { "" }
    }

    mover = rng.below(3)
    if rng.chance(0.1) {
      hall.disconnect(edit tx, clients[mover])
      silent.disconnect(edit tx, clients[mover])
      clients[mover] = hall.connect(home)
      expect silent.connect(home) == clients[mover]
    } else {
      lines: List<Text> = ["grow 1", "auto\ndone", "rest", resumes[mover]]
      line = lines[rng.below(lines.size)]
      expect hall.refusal(clients[mover], line) == silent.refusal(clients[mover], line)
    }

    hall.time_out(edit tx, "tor")
    silent.time_out(edit tx, "tor")
    for client in clients {
      expect hall.take_outbox(client) == silent.take_outbox(client)
    }
  }
}

// ## The clock

test "a decade passes just when its time is up, or nobody is left to wait for" (seed: u32) {
  var hall = Hall { turn_time: 1m }, tx = Tx.for_test(), rng = random.new(seed)
  var clients = List.filled_by(3, _ => hall.connect(home))
  resumes = List.filled_by(3, player => hall.join_tor(clients[player], "p{player}"))
  hall.send(clients[0], "start")

  var waited_until = Map<Int, MonotonicTime>()  // This has the players who are away.
  for _ in 0..9 {
    deadline = Clock.monotonic() + 1m
    var done = Set<Int>()
    loop {
      _ = tasks.sleep(5s * (1 + rng.below(2)))
      (player, now) = (rng.below(3), Clock.monotonic())
      if waited_until.has(player) {
        is_connected = hall.seating.has(clients[player])
        if rng.chance(0.3) {
          if is_connected and rng.chance(0.5) {
            hall.hear_from(edit tx, clients[player])
          } else {
            clients[player] = hall.connect(home)
            hall.send(clients[player], resumes[player])
          }

          _ = waited_until.swap_remove(player)
        } else if is_connected and rng.chance(0.3) {
          hall.disconnect(edit tx, clients[player])
        }
      } else {
        if rng.chance(0.6) {
          hall.send(clients[player], "rest")
          done.add(player)
        }

        if player > 0 and rng.chance(0.4) {  // The first player stays, to watch.
          if rng.chance(0.5) {
            hall.disconnect(edit tx, clients[player])
          } else {
            hall.in_room(edit tx, "tor", room => room.mark_unresponsive(clients[player], now))
          }

          waited_until[player] = now + 1m
        }
      }

      hall.time_out(edit tx, "tor")
      has_passed = hall.take_outbox(clients[0]).text.contains("Ten years pass.")
      is_everyone_ready = [0, 1, 2].all(
        each => done.has(each) or (waited_until.get(each) is some(end) and now >= end)
      )
      expect has_passed == (now >= deadline or is_everyone_ready)
      if has_passed { break }
    }

    for player in done {
      if waited_until.has(player) { waited_until[player] = Clock.monotonic() + 1m }
    }
  }
}

test "a game whose only player has stopped responding goes by the clock, and isn't dropped" {
  var hall = Hall { turn_time: 1m, max_deserted: 1 }, tx = Tx.for_test()
  (ann, start) = (hall.start_against_a_bot("tor"), Clock.monotonic())
  for _ in 0..330 {
    _ = tasks.sleep(1s)
    hall.check_on(edit tx, ann, start)
    hall.time_out(edit tx, "tor")
  }

  _ = hall.start_against_a_bot("crag")
  told = hall.take_outbox(ann).text
  expect told.count("ann is away.") == 1 and told.count("Ten years pass.") == 5
  expect hall.rooms.has("tor")
}

test "a move that beats a late clock counts for the old decade, and the pause still follows" {
  var hall = Hall { turn_time: 1m }
  ann = hall.start_against_a_bot("tor")
  _ = tasks.sleep(60.5s)
  hall.send(ann, "grow 1")
  expect hall.take_outbox(ann).text.contains("ann: 1 grown")
  expect hall.refusal(ann, "rest") == :too_late
}

test "neither a preview nor talk ends a decade that the clock is late for" {
  var hall = Hall { turn_time: 1m }
  ann = hall.start_against_a_bot("tor")
  _ = tasks.sleep(60.5s)
  hall.send(ann, each("preview", "preview 2", "say One more minute!"))
  expect not hall.take_outbox(ann).text.contains("Ten years pass.")
  hall.send(ann, "grow 1")
  expect hall.take_outbox(ann).text.contains("ann: 1 grown")
}

test "a panic in the clock ends that game, and the others go on" {
  sim.allow_panics(1)
  var hall = Hall { turn_time: 1m }
  earlier = hall.start_against_a_bot("crag")
  (ann, bob) = (hall.connect(home), hall.connect(home))
  hall.send(ann, "join tor ann")
  hall.send(bob, "join tor bob\nstart")
  later = hall.start_against_a_bot("wall")

  // This stands in for a bug. The clock panics once it has put the decade's results in ann's
  // outbox.
  _ = hall.take_outbox(ann)
  hall.clients.remove(bob)

  with Shared = shared_state.new(hall, Hall.visit_tables) {
    _ = tasks.cancel_when(() => tasks.sleep(150s), keep_time)
    hall = shared_state.read(Shared, after => copy after)
  }

  expect hall.take_outbox(ann) == Outbox { text: "A fault in the server has ended this game.\n" }
  for client in [earlier, later] {
    expect hall.take_outbox(client).text.count("Ten years pass.") == 2
  }

  expect hall.rooms.keys().sorted() == ["crag", "wall"]
  expect hall.seating.keys().sorted() == [earlier, later]
  expect hall.refusal(ann, "join tor ann") is none
}

// ## Results

// Plays a whole game, and returns its `resume` line.
fn Hall.finish_a_game(edit self, name: Str, address: Address) -> Text {
  var tx = Tx.for_test()
  client = @connect(address)
  resume = @join_tor(client, name)
  @send(client, "bot\nstart" + "\nrest".repeat(10))
  @disconnect(edit tx, client)
  resume
}

// What a newcomer is shown for this `resume` line, or none if it's refused.
fn Hall.result(take self, resume: Str) -> Text? {
  client = @connect(home)
  @send(client, resume) catch :no_such_seat { return none }
  @take_outbox(client).text
}

test "a result gives way only when there's no room, at the cost of whoever has the most" (
  seed: u32,
) {
  var hall = Hall { turn_time: 1h, results: Results(4) }, rng = random.new(seed)
  var resumes = List<Text>(), kept = List<(Int, Address)>()
  for number in 0..10 {
    address = Address(u64(rng.below(3)))
    resumes.push(hall.finish_a_game("p{number}", address))
    if kept.size == 4 {
      shares = kept.map(each => kept.count(other => other.1 == each.1))
      _ = kept.remove(shares.find_where(share => share == shares.max()) else panic("four are kept"))
    }

    kept.push((number, address))
    for asked, resume in resumes {
      if kept.any(each => each.0 == asked) {
        expect hall.result(resume) is some(text) and text.contains("Area: p{asked} (A) 3, ")
      } else {
        expect hall.result(resume) is none
      }
    }
  }
}

test "a game whose last player leaves as the century runs out takes no result's place" {
  var hall = Hall { turn_time: 1m, results: Results(1) }
  resume = hall.finish_a_game("bob", home)
  ann = hall.start_against_a_bot("crag")
  hall.send(ann, "rest\n".repeat(9))
  _ = tasks.sleep(1m)
  hall.send(ann, "leave")
  expect not hall.rooms.has("crag") and hall.result(resume) is not none
}

test "a game that a fault ends in its last decade has no result, and takes no other's place" {
  sim.allow_panics(1)
  var hall = Hall { turn_time: 1m, results: Results(1) }
  earlier = hall.finish_a_game("bob", home)
  ann = hall.connect(home)
  resume = hall.join_tor(ann, "ann")
  hall.send(ann, "bot\nstart" + "\nrest".repeat(9))

  hall.clients.remove(ann)  // The clock panics once it has added the result.
  with Shared = shared_state.new(hall, Hall.visit_tables) {
    _ = tasks.cancel_when(() => tasks.sleep(90s), keep_time)
    hall = shared_state.read(Shared, after => copy after)
  }

  expect hall.result(resume) is none and hall.result(earlier) is not none
}
