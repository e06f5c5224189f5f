// What the scripts share: starting the built server, and talking to it on real sockets.
import error
import exec
import net
import random
import system
import tasks
import unix

// How long a game may wait for a reply, whatever else the server has to do.
pub const longest_wait = 250ms

// Runs `check` with a new server, and a connection to it that has signed in.
pub fn with_server(
  port: net.Port,
  period: Str,
  memory: system.Setting,
  check: fn(net.Conn) fails error.Error,
  tick: Str = "50ms",
  data: Str? = none,
) {
  var arguments: List<Text> = ["--period", period, "--tick", tick]
  if data is some(folder) { arguments.extend(["--data", folder]) }
  server = start_server(port, memory, arguments)
  check(sign_in(port))
  stop(server)
}

// Returns once it's listening.
pub fn start_server(port: net.Port, memory: system.Setting, arguments: [Text]) -> exec.Child {
  server = launch(port, memory, arguments)
  if Exec.stream(server, :output)?.next() is none { panic("the server didn't start") }
  server
}

pub fn launch(port: net.Port, memory: system.Setting, arguments: [Text]) -> exec.Child {
  program = Env.get("PROGRAM") else panic("PROGRAM isn't set")
  address: List<Text> = ["--listen", "127.0.0.1:{port}"]
  start = exec.Start {
    output: :pipe,
    error: :inherit,
    settings: [
      exec.EnvVar { name: "TOKENS", value: "game:a-token-for-the-tests" },
      exec.EnvVar { name: "STET_MEMORY", value: memory },
    ],
  }

  :started(server) = exec.start(exec.any_program(program, address + arguments), start)
    else panic("the server didn't start")
  server
}

pub fn stop(server: exec.Child) {
  // On Windows, :term is a kill.
  if exec.stop(server, :term, 10s) is not :exited(0) and Process.system() is not :windows {
    panic("the server didn't stop cleanly")
  }
}

pub fn kill(server: exec.Child) {
  if exec.stop(server, :kill, 10s) is :timed_out { panic("the server wasn't killed") }
}

pub fn sign_in(port: net.Port) -> net.Conn {
  game = net.connect("127.0.0.1", port)
  game.add("auth a-token-for-the-tests\n")
  if read_some(game) != "ok\n" { panic("a game couldn't sign in") }
  game
}

pub fn read_some(socket: net.Conn) -> Text {
  bytes = tasks.limit_waits(30s, () => socket.next()) else panic("the server hung up")
  bytes.utf8_lossy()
}

// Returns all that arrives up to the reply to `sync`.
pub fn ask_and_sync(socket: net.Conn, commands: Str) -> Text {
  socket.add("{commands}sync\n")
  var text = ""
  while not text.ends_with("ok\n") { text.add(read_some(socket)) }
  text
}

// Sends commands that each get one line, and returns those.
pub fn ask(socket: net.Conn, commands: [Text]) -> List<Text> {
  tasks.all(() => read_lines(socket, commands.size), () => socket.add(commands.join(""))).0
}

// Returns at least that many lines.
pub fn read_lines(socket: net.Conn, count: Size) -> List<Text> {
  var text = "", line_count = 0
  while line_count < count {
    more = read_some(socket)
    line_count += more.count("\n")
    text.add(more)
  }

  text.cut_last('\n').0.lines().map(line => Text(line))
}

pub fn random_name(edit rng: random.Rng, size: Size) -> Text {
  List.filled_by(size, _ => u8('a' + rng.below(26))).utf8_lossy()
}

// The server closes its side once it has dropped the connection's views.
pub fn hang_up(socket: net.Conn) {
  _ = Net.shutdown(socket)
  while tasks.limit_waits(30s, () => socket.next()) is not none {}
}
