// Runs the real main on a simulated network and clock. The tests here are about starting and
// stopping it, and scenes/ has the rest, a subject to a file.
import server/scenarios { checkpoint, send_sigterm }
import ./scenes/helpers { read_all, receive, seat_ann, send }
import ./scenes/realistic_net { RealisticNet }

pub fn with_server(scenario: fn()) { with_turns_of(60s, scenario) }

pub fn with_turns_of(turn: Duration, scenario: fn()) { run_server(main, turn, scenario) }

pub fn with_realistic_net(turn: Duration, scenario: fn()) {
  run_server(() => with Net = RealisticNet {} { main() }, turn, scenario)
}

fn run_server(server: concurrent fn() -> u8, turn: Duration, scenario: fn()) {
  scenarios.run(server, settings: ["--listen", "127.0.0.1:8090", "--turn", "{turn}"], scenario)
}

test "a shutdown tells an idle client, and doesn't wait for it" with scenarios {
  with_server(() => {
    _ = send("ann", "map")
    since = checkpoint()
    send_sigterm()
    expect since.exit_codes() == [0]
    expect checkpoint().at - since.at < 1000
    expect receive("ann") == "The server is shutting down.\n"
  })
}

test "a bad option exits with 2 and a port in use with 1, and each says why" with scenarios {
  (arguments, code, reason) = each(
    ("--listen 127.0.0.1:8091 --turn 500ms", 2, "has to be at least 1s"),
    ("", 2, "--listen"),
    ("--listen 127.0.0.1:8090", 1, "in use"),
  )
  with_server(() => {
    ran = scenarios.run_command(arguments)
    expect ran.exit_code == code and ran.stderr.contains(reason) and ran.stdout == ""
  })
}

test "a shutdown answers the lines that have arrived" with scenarios {
  with_server(() => {
    ann = seat_ann()
    ann.add("map\n".repeat(5))
    send_sigterm()
    told = read_all(ann)
    expect told.count("~") == 5 * 108 and told.ends_with("\nThe server is shutting down.\n")
  })
}
