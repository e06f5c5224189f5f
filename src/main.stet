// TOKENS=NAME:TOKEN,… leaderboard --listen HOST:PORT [--data FOLDER] [--period TIME] [--tick TIME]
//
// Keeps many small views of one ranking current. README.md describes the protocol.
import cli
import net
import tasks
import server/config
import server/listener
import ./hub { Hub }
import ./journal
import ./keeper
import ./launch { Launch }
import ./memory
import ./saves { Saves }
import ./talk
import ./turns { Turns }

// A change has no other way to the table than through the check of its connection's token.
claim never uses Hub.add_score except [talk.handle_connection]
claim never uses Hub.remove except [talk.handle_connection]
claim never uses Saves.submit except [talk.handle_connection]
claim never uses Hub.apply_saved except [launch.load, keeper.Keeper.commit]

// Every write comes after launch.run's wait for the port.
claim never uses journal.Journal.append except [launch.run]

type Interval = Duration where it > 0s, "has to be more than 0"

data Options is cli.Cli {
  listen: net.Address,     // where clients connect
  data: cli.File? = none,  // the folder that keeps the table through a restart
  period: Interval = 1h,   // how long each score counts for
  tick: Interval = 50ms,   // how long changes are gathered before viewers are told
}

// The exit code is 2 for a bad option, and 1 for any other failure.
fn main() { serve(talk.options) }

fn serve(limits: listener.Options) {
  options = cli.read<Options>("leaderboard")
  tokens = config.tokens_from_env("TOKENS")  // The games that may change the table.
  with Hub = hub.new(options.period, limits.effective_max_connections(), Size(memory.limit())),
      Turns = turns.new(),
      Saves = saves.new(),
      Launch = launch.new() {
    has_listened = if options.data is some(folder) {
      var table_keeper = launch.load(folder.path(), options.period)
      tasks.race(() => launch.run(edit table_keeper), () => listen(options, limits, tokens)).1
    } else {
      listen(options, limits, tokens)
    }

    if not has_listened { tasks.quit(1) }
  }
}

// Returns false if it can't.
fn listen(options: Options, limits: listener.Options, tokens: config.Tokens) -> Bool {
  listener.serve(
    options.listen.host,
    options.listen.port,
    limits,
    port => {
      if options.data is not none { launch.wait_until_saved() }
      Console.line("listening on {options.listen.line_with_port(port)}")
    },
    connection => talk.handle_connection(edit connection, tokens, options.data is not none),
    talk.send_goodbye,
    background: () => hub.tick_every(options.tick),
  )
}
