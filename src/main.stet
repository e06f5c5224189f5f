// TOKENS=NAME:TOKEN,… leaderboard --listen HOST:PORT [--period DURATION] [--tick DURATION]
//
// Keeps many small views of one ranking current. README.md describes the protocol.
import cli
import net
import tasks
import server/config
import server/listener
import ./hub { Hub }
import ./talk
import ./turns { Turns }

// A score has no other way to the table than through the check of its connection's token.
claim never uses Hub.add_score except [talk.handle_connection]

type Interval = Duration where it > 0s, "has to be more than 0"

data Options is cli.Cli {
  listen: net.Address,    // where clients connect
  period: Interval = 1h,  // how long each score counts for
  tick: Interval = 50ms,  // how long changes are gathered before viewers are told
}

// The exit code is 2 for a bad option, and 1 for any other failure.
fn main() { serve(talk.options) }

fn serve(limits: listener.Options) {
  Options { listen: address, period, tick } = cli.read<Options>("leaderboard")
  tokens = config.tokens_from_env("TOKENS")  // The games that may post scores.
  with Hub = hub.new(period, limits.effective_max_connections()), Turns = turns.new() {
    has_listened = listener.serve(
      address.host,
      address.port,
      limits,
      port => Console.line("listening on {address.line_with_port(port)}"),
      connection => talk.handle_connection(edit connection, tokens),
      talk.send_goodbye,
      background: () => hub.tick_every(tick),
    )
    if not has_listened { tasks.quit(1) }
  }
}
