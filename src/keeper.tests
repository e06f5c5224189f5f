// These tests run the real main with --data, on a simulated disk, network and clock.
import server/scenarios {
  checkpoint, count_files_containing, kill, move_clock, power_loss, send_sigterm, set_disk_fault,
  start, wait, write_bytes,
}
import ./main

with scenarios

const arena_token = "the-token-of-the-arena"
const kart_token = "the-token-of-the-karts"

fn arguments(period: Str) -> List<Text> {
  ["--listen", "127.0.0.1:8090", "--data", "scores/live", "--period", period, "--tick", "50ms"]
}

// Starts the server on an empty disk, and signs in the connection named "arena".
fn with_server(period: Str, scenario: fn()) {
  settings = arguments(period) + ["TOKENS=arena:{arena_token},kart:{kart_token}"]
  scenarios.run(main.main, settings: settings.map(setting => setting[..]), () => {
    sign_in("arena")
    scenario()
  })
}

// Sends text on the named connection, and returns what arrives within a second.
fn send(connection: Str, text: Str, timeout: Duration = 1s) -> Text {
  write_bytes(connection, text, timeout).bytes().utf8_lossy()
}

// Signs in on a new connection.
fn sign_in(connection: Str, token: Str = arena_token) {
  reconnect(connection)
  expect send(connection, "auth {token}\n") == "ok\n"
}

fn reconnect(connection: Str) { scenarios.connect_to(connection, scenarios.port) }

// What a new viewer is first sent.
fn view(command: Str = "watch-scores top 10") -> Text {
  reconnect("fan")
  send("fan", "{command}\n")
}

type Stop = kill | sigterm | power_cut

fn restart(how: Stop) {
  match how {
    :kill => kill()
    :sigterm => send_sigterm()
    :power_cut => power_loss()
  }

  start([])
}

test "the table is there after any restart" {
  with_server("1h", () => {
    expect send("arena", "score ann 90\nscore bob 70 m1\nscore cy 70 m2\nscore dee 0\n")
      == "ok 90\nok 70\nok 70\nok 0\n"
    how = each(Stop.all)
    for _ in 0..3 {
      restart(how)
      expect view() == "view 1 4\nenter 1 ann 90\nenter 2 bob 70\nenter 2 cy 70\nenter 4 dee 0\n"
    }
  })
}

test "a second server can't have the folder" {
  with_server("1h", () => {
    expect send("arena", "score ann 90\n") == "ok 90\n"
    second = scenarios.run_command("--listen 127.0.0.1:8091 --data scores/live")
    expect second.exit_code == 1 and second.stderr.contains("in use") and second.stdout == ""
    expect send("arena", "score ann 1\n") == "ok 91\n"
  })
}

test "an id belongs to its game's name, through a restart with a new token" {
  with_server("1h", () => {
    expect send("arena", "score ann 5 m1\nscore ann 2\n") == "ok 5\nok 7\n"
    expect view("watch-scores top 2") == "view 1 1\nenter 1 ann 7\n"
    sign_in("arena again")
    expect send("arena again", "score ann 5 m1\nscore ann 6 m1\nscore bob 5 m1\n")
      == "ok 7\nerror id-used\nerror id-used\n"
    expect send("fan", "") == ""

    expect send("arena", "score ann 5 M1\n") == "ok 12\n"
    sign_in("kart", kart_token)
    expect send("kart", "score ann 5 m1\n") == "ok 17\n"
    expect send("arena", "score ann 5 {"x".repeat(65)}\n") == "bye bad-command\n"

    start(["TOKENS=arena:new-{arena_token},kart:{kart_token}"])
    sign_in("arena", "new-{arena_token}")
    expect send("arena", "score ann 5 m1\n") == "ok 17\n"
  })
}

test "a burst keeps its order, and is answered whatever follows it" {
  with_server("1h", () => {
    (last, goodbye) =
      each(("score ann\n", "bad-command"), ("{"score ann 1".pad_end(8193)}\n", "line-too-long"))
    burst = "score ann 1 a\r\nscore ann 1 a\nscore ann 2 a\nwatch top 1\nscore ann 1\nscore an"
    expect send("arena", burst) == "ok 1\nok 1\nerror id-used\nview 1 1\nenter 1 ann\nok 2\n"
    expect send("arena", "n 1\nscore ann 1 a\n{last}score ann 1\n") == "ok 3\nok 3\nbye {goodbye}\n"
    expect send("cheat", "score ann 1\n") == "error denied\n"
    expect view() == "view 1 1\nenter 1 ann 3\n"
  })
}

// ## Time

// Waits until this long after `zero`, by the date.
fn wait_until(zero: Int, time: Duration) { wait(Duration.from_ms(zero - checkpoint().at) + time) }

test "time spent stopped counts toward the period, for scores and for ids" {
  with_server("10s", () => {
    zero = checkpoint().at
    expect send("arena", "score ann 5 m1\n") == "ok 5\n"
    wait_until(zero, 4s)
    expect send("arena", "score bob 3 m2\n") == "ok 3\n"
    wait_until(zero, 5s)
    kill()
    wait_until(zero, 7s)
    start([])
    expect view("watch top 2") == "view 1 2\nenter 1 ann\nenter 2 bob\n"
    sign_in("arena")
    wait_until(zero, 8s)
    expect send("arena", "score ann 5 m1\n") == "ok 5\n"

    expect send("fan", "", 5s) == "update 1 2\nleave ann\nchange 1 bob\n"
    heard_at = checkpoint().at - zero - 100  // A scene waits that long for more of a reply.
    expect 10_000 <= heard_at < 10_100

    wait_until(zero, 11s)
    expect send("arena", "score cy 9 m1\n") == "ok 9\n"
    wait_until(zero, 12s)
    send_sigterm()
    wait_until(zero, 15s)
    start([])
    expect view("watch top 2") == "view 1 1\nenter 1 cy\n"
    sign_in("arena")
    expect send("arena", "score ann 5 m1\n") == "error id-used\n"
  })
}

test "a changed period applies to the points that still count, and brings none back" {
  with_server("4s", () => {
    zero = checkpoint().at
    expect send("arena", "score ann 5\n") == "ok 5\n"
    wait_until(zero, 3s)
    expect send("arena", "score bob 3\n") == "ok 3\n"
    wait_until(zero, 5s)
    kill()

    only_bob = "view 1 1\nenter 1 bob\n"
    for (time, period, expected) in [
      (6s, "20s", only_bob),
      (10s, "20s", only_bob),
      (12s, "5s", "view 1 0\n"),
      (14s, "20s", "view 1 0\n"),
    ] {
      wait_until(zero, time)
      start(arguments(period))
      expect view("watch top 2") == expected
    }
  })
}

test "points that ran out while the server was stopped don't come back with a longer period" {
  with_server("4s", () => {
    expect send("arena", "score ann 5\n") == "ok 5\n"
    kill()
    wait(5s)
    start(arguments("1h"))
    expect view() == "view 1 0\n"
  })
}

test "a date that changes while the server runs moves no expiry, even after a restart" {
  with_server("10s", () => {
    change = each(1h, -1h, 3s)
    zero = checkpoint().at + change.ms()
    expect send("arena", "score ann 5\n") == "ok 5\n"
    wait(3s)
    move_clock(change)
    wait(300ms)
    restart(each(Stop.all))
    wait_until(zero, 9700ms)
    expect view() == "view 1 1\nenter 1 ann 5\n"
    wait_until(zero, 10_100ms)
    expect view() == "view 1 0\n"
  })
}

test "a date that's set back while the server is stopped gives no more time, and brings nothing back" {
  with_server("10s", () => {
    expect send("arena", "score ann 5\n") == "ok 5\n"
    wait(6s)
    expect send("arena", "score bob 3\n") == "ok 3\n"
    wait(6s)
    power_loss()
    move_clock(-1h)
    start([])
    expect view() == "view 1 1\nenter 1 bob 3\n"
    wait(6s)
    expect view() == "view 1 0\n"
  })
}

// ## Space

test "expired scores leave the disk while the server runs, even if it's full" {
  with_server("10s", () => {
    expect send("arena", "score annabel 5 m1\n") == "ok 5\n"
    wait(8s)
    expect send("arena", "score roberto 3 m2\n") == "ok 3\n"
    if each(true, false) { set_disk_fault(:full) }
    wait(5s)
    expect count_files_containing("roberto") == 1
    wait(8s)
    expect count_files_containing("annabel") == 0 and count_files_containing("roberto") == 0

    // The date can't make the folder look as if it had lost them.
    power_loss()
    move_clock(-1h)
    start([])
    expect view() == "view 1 0\n"
  })
}

test "an idle server stops writing" {
  with_server("1h", () => {
    expect send("arena", "score ann 5\n") == "ok 5\n"
    wait(3s)
    count = Disk.write_at.calls.size
    wait(10s)
    expect Disk.write_at.calls.size == count
  })
}
