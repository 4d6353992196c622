fn Hall.say(edit self, client: ClientId, lines: Str) {
  var tx = Tx.for_test()
  for line in lines.lines() { @run(edit tx, client, command.parse(line)) }
}

test "in a crowded hall, a new game replaces the one that has been deserted longest" {
  var hall = Hall { turn_time: 1h }, tx = Tx.for_test()
  for number in 0..=crowded_games {
    client = hall.connect()
    hall.say(client, "join g{number} ann")
    if number is 5 | 7 {
      hall.say(client, "bot\nstart")
      hall.disconnect(edit tx, client)
      _ = tasks.sleep(1s)
    }
  }

  expect hall.rooms.size() == crowded_games
  expect not hall.rooms.has("g5")
  expect hall.open_games().ends_with("\nand 949 more")
}

test "a client that doesn't read is dropped before its outbox grows large" {
  var hall = Hall { turn_time: 1h }
  slow = hall.connect()
  hall.say(slow, "map\n".repeat(100))
  outbox = hall.take_outbox(slow)
  expect outbox.is_last and outbox.text.size < max_outbox_size + 100
}
