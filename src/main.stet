// lichen --listen HOST:PORT [--turn DURATION]
//
// Serves A Century of Lichen to players who connect with a plain line-by-line client.

import cli
import net
import tasks
import server/listener
import ./connections
import ./hall { Shared }
import ./room { TurnTime }

data Options is cli.Cli {
  listen: net.Address,  // where players connect
  turn: TurnTime = 5m,  // how long they have to plan each decade
}

// The exit code is 2 for a bad option, and 1 for any other failure.
fn main() {
  Options { listen: address, turn } = cli.read<Options>("lichen")
  with Shared = hall.new(turn) {
    has_listened = listener.serve(
      address.host,
      address.port,
      connections.options(turn),
      port => Console.line("listening on {address.line_with_port(port)}"),
      connection => connections.handle(edit connection),
      connections.send_goodbye,
      background: hall.keep_time,
    )
    if not has_listened { tasks.quit(1) }
  }
}
