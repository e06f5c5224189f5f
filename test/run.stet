// A short check of the built server, on real sockets. The program's path is in PROGRAM, and a free
// port is in PORT.
import exec
import net
import settings
import unix

const token = "a-token-for-the-tests"

fn main() {
  program = Env.get("PROGRAM") else panic("PROGRAM isn't set")
  port = settings.port("PORT") else panic("PORT isn't set")
  command = exec.any_program(program, ["--listen", "127.0.0.1:{port}"])
  start = exec.Start {
    output: :pipe,
    error: :inherit,
    settings: [exec.EnvVar { name: "TOKENS", value: "game:a-token-for-the-tests" }],
  }

  :started(server) = exec.start(command, start) else panic("the server didn't start")
  if Exec.stream(server, :output)?.next() is none { panic("the server didn't start") }

  var clients = List<net.Conn>(), totals = List<Int>()
  for _ in 0..100 { clients.push(net.connect("127.0.0.1", port)) }
  for client in clients {
    client.add("auth {token}\n".bytes)
    if client.next() != "ok\n".bytes { panic("not signed in") }
  }

  for client in clients { client.add("score ann 1\n".bytes) }
  for client in clients {
    totals.push(
      (client.next() else []).utf8_lossy().trim_prefix("ok ").trim().to_int() else panic("no total")
    )
  }

  if totals.sorted() != List.filled_by(100, i => i + 1) { panic("wrong totals") }

  // On Windows, :term is a kill.
  stopped = exec.stop(server, :term, 10s)
  if stopped is not :exited(0) and Process.system() is not :windows {
    panic("the server didn't stop cleanly")
  }
}
