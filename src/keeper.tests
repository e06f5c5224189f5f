// These tests run the real main with --data, on a simulated disk, network and clock.
import server/scenarios {
  checkpoint, kill, power_loss, send_sigterm, set_disk_fault, start, wait, write_bytes,
}
import ./main

with scenarios

const arena_token = "the-token-of-the-arena"
const kart_token = "the-token-of-the-karts"

fn arguments(period: Str) -> List<Text> {
  ["--listen", "127.0.0.1:8090", "--data", "scores/live", "--period", period, "--tick", "50ms"]
}

// Starts the server on an empty disk, and signs in the connection named "arena".
fn with_server(period: Str, scenario: fn()) {
  settings = arguments(period) + ["TOKENS=arena:{arena_token},kart:{kart_token}"]
  scenarios.run(main.main, settings: settings.map(setting => setting[..]), () => {
    sign_in("arena")
    scenario()
  })
}

// Sends text on the named connection, and returns what arrives within a second.
fn send(connection: Str, text: Str, timeout: Duration = 1s) -> Text {
  write_bytes(connection, text, timeout).bytes().utf8_lossy()
}

// Signs in on a new connection.
fn sign_in(connection: Str, token: Str = arena_token) {
  reconnect(connection)
  expect send(connection, "auth {token}\n") == "ok\n"
}

fn reconnect(connection: Str) { scenarios.connect_to(connection, scenarios.port) }

// What a new viewer is first sent.
fn view(command: Str = "watch-scores top 10") -> Text {
  reconnect("fan")
  send("fan", "{command}\n")
}

type Stop = kill | sigterm | power_cut

fn restart(how: Stop) {
  match how {
    :kill => kill()
    :sigterm => send_sigterm()
    :power_cut => power_loss()
  }

  start([])
}

test "the table is there after any restart" {
  with_server("1h", () => {
    expect send("arena", "score ann 90\nscore bob 70 m1\nscore cy 70 m2\nscore dee 0\n")
      == "ok 90\nok 70\nok 70\nok 0\n"
    how = each(Stop.all)
    for _ in 0..3 {
      restart(how)
      expect view() == "view 1 4\nenter 1 ann 90\nenter 2 bob 70\nenter 2 cy 70\nenter 4 dee 0\n"
    }
  })
}

test "a second server can't have the folder" {
  with_server("1h", () => {
    expect send("arena", "score ann 90\n") == "ok 90\n"
    second = scenarios.run_command("--listen 127.0.0.1:8091 --data scores/live")
    expect second.exit_code == 1 and second.stderr.contains("in use") and second.stdout == ""
    expect send("arena", "score ann 1\n") == "ok 91\n"
  })
}

test "an id belongs to its game's name, through a restart with a new token" {
  with_server("1h", () => {
    expect send("arena", "score ann 5 m1\nscore ann 2\n") == "ok 5\nok 7\n"
    expect view("watch-scores top 2") == "view 1 1\nenter 1 ann 7\n"
    sign_in("arena again")
    expect send("arena again", "score ann 5 m1\nscore ann 6 m1\nscore bob 5 m1\n")
      == "ok 7\nerror id-used\nerror id-used\n"
    expect send("fan", "") == ""

    expect send("arena", "score ann 5 M1\n") == "ok 12\n"
    sign_in("kart", kart_token)
    expect send("kart", "score ann 5 m1\n") == "ok 17\n"
    expect send("arena", "score ann 5 {"x".repeat(65)}\n") == "bye bad-command\n"

    start(["TOKENS=arena:new-{arena_token},kart:{kart_token}"])
    sign_in("arena", "new-{arena_token}")
    expect send("arena", "score ann 5 m1\n") == "ok 17\n"
  })
}

test "a burst keeps its order, and is answered whatever follows it" {
  with_server("1h", () => {
    (last, goodbye) =
      each(("score ann\n", "bad-command"), ("{"score ann 1".pad_end(8193)}\n", "line-too-long"))
    burst = "score ann 1 a\r\nscore ann 1 a\nscore ann 2 a\nwatch top 1\nscore ann 1\nscore an"
    expect send("arena", burst) == "ok 1\nok 1\nerror id-used\nview 1 1\nenter 1 ann\nok 2\n"
    expect send("arena", "n 1\nscore ann 1 a\n{last}score ann 1\n") == "ok 3\nok 3\nbye {goodbye}\n"
    expect send("cheat", "score ann 1\n") == "error denied\n"
    expect view() == "view 1 1\nenter 1 ann 3\n"
  })
}
