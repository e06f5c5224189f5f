// These tests run the real main with --data, on a simulated disk, network and clock.
import io
import tasks
import server/scenarios {
  checkpoint, count_files_containing, kill, move_clock, power_loss, send_sigterm, set_disk_fault,
  start, wait, write_bytes, write_bytes_until,
}
import ./main
import ./scenes { arena_token, kart_token, send, two_games, wait_until }

with scenarios

fn arguments(period: Str) -> List<Text> {
  ["--listen", "127.0.0.1:8090", "--data", "scores/live", "--period", period, "--tick", "50ms"]
}

// Starts the server on an empty disk, and signs in the connection named "arena".
fn with_server(period: Str, scenario: fn()) {
  settings = arguments(period) + [Text(two_games)]
  scenarios.run(main.main, settings: settings.map(setting => setting[..]), () => {
    sign_in("arena")
    scenario()
  })
}

// Signs in on a new connection.
fn sign_in(connection: Str, token: Str = arena_token) {
  reconnect(connection)
  expect send(connection, "auth {token}\n") == "ok\n"
}

fn reconnect(connection: Str) { scenarios.connect_to(connection, scenarios.port) }

// What a new viewer is first sent.
fn view(command: Str = "watch-scores top 10") -> Text {
  reconnect("fan")
  send("fan", "{command}\n")
}

type Stop = kill | sigterm | power_cut

fn restart(how: Stop) {
  match how {
    :kill => kill()
    :sigterm => send_sigterm()
    :power_cut => power_loss()
  }

  start([])
}

test "the table is there after any restart" {
  with_server("1h", () => {
    expect send("arena", "score ann 90\nscore bob 70 m1\nscore cy 70 m2\nscore dee 0\n")
      == "ok 90\nok 70\nok 70\nok 0\n"
    how = each(Stop.all)
    for _ in 0..3 {
      restart(how)
      expect view() == "view 1 4\nenter 1 ann 90\nenter 2 bob 70\nenter 2 cy 70\nenter 4 dee 0\n"
    }
  })
}

test "a second server can't have the folder" {
  with_server("1h", () => {
    expect send("arena", "score ann 90\n") == "ok 90\n"
    second = scenarios.run_command("--listen 127.0.0.1:8091 --data scores/live")
    expect second.exit_code == 1 and second.stderr.contains("in use") and second.stdout == ""
    expect send("arena", "score ann 1\n") == "ok 91\n"
  })
}

test "an id belongs to its game's name, through a restart with a new token" {
  with_server("1h", () => {
    expect send("arena", "score ann 5 m1\nscore ann 2\n") == "ok 5\nok 7\n"
    expect view("watch-scores top 2") == "view 1 1\nenter 1 ann 7\n"
    sign_in("arena again")
    expect send("arena again", "score ann 5 m1\nscore ann 6 m1\nscore bob 5 m1\n")
      == "ok 7\nerror id-used\nerror id-used\n"
    expect send("fan", "") == ""

    expect send("arena", "score ann 5 M1\n") == "ok 12\n"
    sign_in("kart", kart_token)
    expect send("kart", "score ann 5 m1\n") == "ok 17\n"
    expect send("arena", "score ann 5 {"x".repeat(65)}\n") == "bye bad-command\n"

    start(["TOKENS=arena:new-{arena_token},kart:{kart_token}"])
    sign_in("arena", "new-{arena_token}")
    expect send("arena", "score ann 5 m1\n") == "ok 17\n"
  })
}

test "a burst keeps its order, and is answered whatever follows it" {
  with_server("1h", () => {
    (last, goodbye) =
      each(("score ann\n", "bad-command"), ("{"score ann 1".pad_end(8193)}\n", "line-too-long"))
    burst = "score ann 1 a\r\nscore ann 1 a\nscore ann 2 a\nwatch top 1\nscore ann 1\nscore an"
    expect send("arena", burst) == "ok 1\nok 1\nerror id-used\nview 1 1\nenter 1 ann\nok 2\n"
    expect send("arena", "n 1\nscore ann 1 a\n{last}score ann 1\n") == "ok 3\nok 3\nbye {goodbye}\n"
    expect send("cheat", "score ann 1\n") == "error denied\n"
    expect view() == "view 1 1\nenter 1 ann 3\n"
  })
}

// ## Time

test "time spent stopped counts toward the period, for scores and for ids" {
  with_server("10s", () => {
    zero = checkpoint().at
    expect send("arena", "score ann 5 m1\n") == "ok 5\n"
    wait_until(zero, 4s)
    expect send("arena", "score bob 3 m2\n") == "ok 3\n"
    wait_until(zero, 5s)
    kill()
    wait_until(zero, 7s)
    start([])
    expect view("watch top 2") == "view 1 2\nenter 1 ann\nenter 2 bob\n"
    sign_in("arena")
    wait_until(zero, 8s)
    expect send("arena", "score ann 5 m1\n") == "ok 5\n"

    expect send("fan", "", 5s) == "update 1 2\nleave ann\nchange 1 bob\n"
    heard_at = checkpoint().at - zero - 100  // A scene waits that long for more of a reply.
    expect 10_000 <= heard_at < 10_100

    wait_until(zero, 11s)
    expect send("arena", "score cy 9 m1\n") == "ok 9\n"
    wait_until(zero, 12s)
    send_sigterm()
    wait_until(zero, 15s)
    start([])
    expect view("watch top 2") == "view 1 1\nenter 1 cy\n"
    sign_in("arena")
    expect send("arena", "score ann 5 m1\n") == "error id-used\n"
  })
}

test "a changed period applies to the points that still count, and brings none back" {
  with_server("4s", () => {
    zero = checkpoint().at
    expect send("arena", "score ann 5\n") == "ok 5\n"
    wait_until(zero, 3s)
    expect send("arena", "score bob 3\n") == "ok 3\n"
    wait_until(zero, 5s)
    kill()

    only_bob = "view 1 1\nenter 1 bob\n"
    for (time, period, expected) in [
      (6s, "20s", only_bob),
      (10s, "20s", only_bob),
      (12s, "5s", "view 1 0\n"),
      (14s, "20s", "view 1 0\n"),
    ] {
      wait_until(zero, time)
      start(arguments(period))
      expect view("watch top 2") == expected
    }
  })
}

test "points that ran out while the server was stopped don't come back with a longer period" {
  with_server("4s", () => {
    expect send("arena", "score ann 5\n") == "ok 5\n"
    kill()
    wait(5s)
    start(arguments("1h"))
    expect view() == "view 1 0\n"
  })
}

test "a date that changes while the server runs moves no expiry, even after a restart" {
  with_server("10s", () => {
    change = each(1h, -1h, 3s)
    zero = checkpoint().at + change.ms()
    expect send("arena", "score ann 5\n") == "ok 5\n"
    wait(3s)
    move_clock(change)
    wait(300ms)
    restart(each(Stop.all))
    wait_until(zero, 9700ms)
    expect view() == "view 1 1\nenter 1 ann 5\n"
    wait_until(zero, 10_100ms)
    expect view() == "view 1 0\n"
  })
}

test "a date that's set back while the server is stopped gives no more time, and brings nothing back" {
  with_server("10s", () => {
    expect send("arena", "score ann 5\n") == "ok 5\n"
    wait(6s)
    expect send("arena", "score bob 3\n") == "ok 3\n"
    wait(6s)
    power_loss()
    move_clock(-1h)
    start([])
    expect view() == "view 1 1\nenter 1 bob 3\n"
    wait(6s)
    expect view() == "view 1 0\n"
  })
}

test "all the time up to a clean stop counts, whatever then happens to the date" {
  with_server("10s", () => {
    expect send("arena", "score ann 5\n") == "ok 5\n"
    wait(8s)
    send_sigterm()
    move_clock(-1h)
    start([])
    expect view() == "view 1 1\nenter 1 ann 5\n"
    wait(2s)
    expect view() == "view 1 0\n"
  })
}

// ## Space

test "expired scores leave the disk while the server runs, even if it's full" {
  with_server("10s", () => {
    expect send("arena", "score annabel 5 m1\n") == "ok 5\n"
    wait(8s)
    expect send("arena", "score roberto 3 m2\n") == "ok 3\n"
    if each(true, false) { set_disk_fault(:full) }
    wait(5s)
    expect count_files_containing("roberto") == 1
    wait(8s)
    expect count_files_containing("annabel") == 0 and count_files_containing("roberto") == 0

    // The date can't make the folder look as if it had lost them.
    power_loss()
    move_clock(-1h)
    start([])
    expect view() == "view 1 0\n"
  })
}

test "an idle server stops writing" {
  with_server("1h", () => {
    expect send("arena", "score ann 5\n") == "ok 5\n"
    wait(3s)
    count = Disk.write_at.calls.size
    wait(10s)
    expect Disk.write_at.calls.size == count
  })
}

// ## A disk that fails

test "a full disk refuses scores, which change nothing, and takes them again once it has room" {
  with_server("1h", () => {
    expect send("arena", "score ann 5 m1\n") == "ok 5\n"
    set_disk_fault(:full)
    expect send("arena", "score bob 9 m2\n") == "error not-saved\n"
    if each(true, false) {
      restart(each(Stop.all))
      sign_in("arena")
    }

    expect send("arena", "score bob 9 m2\nscore bob 9 m2\nscore cy 1 m2\nscore cy 1\n")
      == "error not-saved\n".repeat(4)
    expect view("watch top 2") == "view 1 1\nenter 1 ann\n"

    set_disk_fault(:ok)
    expect send("arena", "score bob 8 m2\n") == "ok 8\n"
    restart(:kill)
    expect view() == "view 1 2\nenter 1 bob 8\nenter 2 ann 5\n"
  })
}

test "a saved score can be repeated on a full disk, even after a restart" {
  with_server("1h", () => {
    expect send("arena", "score ann 5 m1\n") == "ok 5\n"
    set_disk_fault(:full)
    wait(2s)
    for _ in 0..2 {
      expect send("arena", "score bob 1\nscore ann 5 m1\nscore ann 6 m1\n")
        == "error not-saved\nok 5\nerror id-used\n"
      restart(:kill)
      sign_in("arena")
    }
  })
}

test "a full disk can't take a new period, which a restart would forget" {
  with_server("1h", () => {
    expect send("arena", "score ann 5\n") == "ok 5\n"
    wait(2s)
    kill()
    set_disk_fault(:full)
    expect scenarios.run_command(arguments("1s").join(" ")).exit_code == 1
    start([])
    expect view() == "view 1 1\nenter 1 ann 5\n"
  })
}

test "a score that may have been saved is neither confirmed nor refused until the disk works" {
  with_server("1h", () => {
    expect send("arena", "score ann 5 m1\n") == "ok 5\n"
    set_disk_fault(:error)
    reply = write_bytes("arena", "score ann 5 m1\nscore ann 2 m2\nscore ann 5 m1\n", 1s)
    expect reply.bytes() == "ok 5\nbye not-saved\n" and reply.is_closed()
    for _ in 0..2 {
      sign_in("arena")
      expect send("arena", "score bob 1 m3\nscore ann 2 m2\n") == "error not-saved\nbye not-saved\n"
      expect view() == "view 1 1\nenter 1 ann 5\n"
      wait(3s)
    }

    is_killed = each(true, false)
    if is_killed { kill() }
    set_disk_fault(:ok)
    if is_killed { start([]) }
    sign_in("arena")
    expect send("arena", "score ann 2 m2\n") == "ok 7\n"
    restart(:power_cut)
    expect view() == "view 1 1\nenter 1 ann 7\n"
  })
}

test "a score with no id that may have been saved isn't refused either" {
  with_server("1h", () => {
    set_disk_fault(:error)
    expect send("arena", "score ann 2\n") == "bye not-saved\n"
  })
}

test "while the disk is slow or has hung, viewers are served, and so are a game's own views" {
  with_server("10s", () => {
    expect send("arena", "score ann 5\nwatch top 1\n") == "ok 5\nview 1 1\nenter 1 ann\n"
    wait(8s)
    set_disk_fault(each(scenarios.DiskFault.slow(4s), scenarios.DiskFault.stalled("scores")))
    expect send("arena", "score bob 1\n", 500ms) == ""
    expect view() == "view 1 1\nenter 1 ann 5\n"
    for name in ["fan", "arena"] { expect send(name, "", 2s) == "update 1 1\nleave ann\n" }

    set_disk_fault(:ok)
    expect send("arena", "", 5s) == "ok 1\nupdate 1 1\nenter 1 bob\n"
  })
}

test "a game doesn't wait for ever for a disk that has hung" {
  with_server("1h", () => {
    set_disk_fault(:stalled("scores"))
    for _ in 0..2 {
      expect send("arena", "score ann 2 m1\n", 19s) == ""
      expect send("arena", "", 2s) == "bye not-saved\n"
      sign_in("arena")
    }

    set_disk_fault(:ok)
    expect send("arena", "score ann 2 m1\n") == "ok 2\n"
  })
}

test "a shutdown answers the score that's being saved, unless the disk has hung" {
  with_server("1h", () => {
    (fault, expected) = each<(scenarios.DiskFault, Str)>(
      (:slow(1s), "ok 2\nbye stopping\n"),
      (:stalled("scores"), "bye not-saved\n"),
    )
    set_disk_fault(fault)
    expect send("arena", "score ann 2 m1\n", 200ms) == ""
    since = checkpoint()
    send_sigterm()
    expect since.exit_codes() == [0] and send("arena", "") == expected
  })
}

test "a damaged folder stops the server before it listens, and is left as it was" {
  with_server("1h", () => {
    expect send("arena", "score annabel 5\n") == "ok 5\n"
    if each(true, false) {
      send_sigterm()
    } else {
      wait(1500ms)
      kill()
    }

    path = "scores/live/000000000001.scores"
    saved = scenarios.read_file_bytes(path) else panic("the first segment is missing")
    scenarios.write_file(path, saved.replace("annabel", "annabal"))
    attempt = scenarios.run_command(arguments("1s").join(" "))
    expect attempt.exit_code == 1 and attempt.stderr.contains("damaged") and attempt.stdout == ""

    scenarios.write_file(path, saved)
    start([])
    expect view() == "view 1 1\nenter 1 annabel 5\n"
  })
}

// ## A start that fails

fn take_other_port() {
  _ = scenarios.start_command("--listen 127.0.0.1:9000")
  wait(100ms)
}

// Runs the server on a port that's in use, until it gives up.
fn start_on_taken_port(period: Str) {
  take_other_port()
  attempt = scenarios.run_command("--listen 127.0.0.1:9000 --data scores/live --period {period}")
  expect attempt.exit_code == 1 and attempt.stdout == ""
}

test "a shorter period only applies if the server gets to listen" {
  with_server("7d", () => {
    expect send("arena", "score ann 90 m1\n") == "ok 90\n"
    send_sigterm()
    wait(2s)
    start_on_taken_port("1s")
    start([])
    expect view() == "view 1 1\nenter 1 ann 90\n"
    sign_in("arena")
    expect send("arena", "score ann 90 m1\n") == "ok 90\n"

    for period in ["1s", "7d"] { start(arguments(period)) }
    expect view("watch top 10") == "view 1 0\n"
  })
}

test "nor does a longer one keep any points alive" {
  with_server("4s", () => {
    zero = checkpoint().at
    expect send("arena", "score ann 5\n") == "ok 5\n"
    send_sigterm()
    wait_until(zero, 2s)
    start_on_taken_port("1h")
    wait_until(zero, 6s)
    start(arguments("1h"))
    expect view("watch top 10") == "view 1 0\n"
  })
}

type Obstacle = taken_port | full_disk | failing_syncs(after: Int)

test "whatever a start gives up at, the next finds what it would have without it" {
  set_time_limit(120s)
  with_server("20s", () => {
    zero = checkpoint().at
    expect send("arena", "score ann 90 m1\n") == "ok 90\n"
    if each(true, false) { send_sigterm() } else { kill() }
    wait(2s)

    obstacles: List<Obstacle> =
      [:taken_port, :full_disk] + List.filled_by(8, n => :failing_syncs(n))
    match each(obstacles) {
      :taken_port => take_other_port()
      :full_disk => set_disk_fault(:full)
      :failing_syncs(after) => set_disk_fault(:error_after(after), optional: true)
    }

    // The mistake may be in the period or in the date.
    (period, date_error) = each(("1s", 0s), ("1h", 0s), ("20s", 1h))
    move_clock(date_error)
    attempt =
      scenarios.start_command("--listen 127.0.0.1:9000 --data scores/live --period {period}")
    exit_code = attempt.wait_for_exit(1s)
    set_disk_fault(:ok)
    if attempt.stdout().contains("listening") { return }
    expect exit_code == 1
    move_clock(-date_error)
    if each(true, false) { power_loss() }

    (time, expected) = each((19s, "view 1 1\nenter 1 ann 90\n"), (21s, "view 1 0\n"))
    wait_until(zero, time)
    start(arguments("1h"))
    expect view() == expected
  })
}

// ## A folder that's changed under the server

type Files = Map<Text, List<u8>>

fn files_in(folder: Path = "scores/live") -> Files {
  scenarios.main_host().run_function(() => {
    Map.of(io.list_names(folder), name => (name, io.read("{folder}/{name}")))
  })
}

fn replace_files(files: Files) {
  for name, _ in files_in() { scenarios.remove_file("scores/live/{name}") }
  for name, contents in files { scenarios.write_file("scores/live/{name}", contents) }
}

fn move(from: Path, to: Path) {
  scenarios.main_host().run_function(() => io.rename(from, to))
}

fn expect_five_refusals() {
  for _ in 0..5 {
    expect send("arena", "score cy 5\n") == "error not-saved\n"
    wait(1s)
  }
}

test "a backup that's put in place, or nothing at all, stops the scores and is left alone" {
  with_server("1h", () => {
    expect send("arena", "score ann 90\n") == "ok 90\n"
    send_sigterm()
    (backup, expected) =
      each<(Files, Str)>((files_in(), "view 1 1\nenter 1 ann 90\n"), (Map(), "view 1 0\n"))
    start([])
    sign_in("arena")
    expect send("arena", "score bob 70\n") == "ok 70\n"
    wait(3s)

    replace_files(backup)
    expect_five_refusals()
    expect send("arena", "remove bob\n") == "error not-saved\n"
    expect view() == "view 1 2\nenter 1 ann 90\nenter 2 bob 70\n"
    send_sigterm()
    expect files_in() == backup
    start([])
    expect view() == expected
  })
}

test "a server whose folder is moved away doesn't write in the one that takes its place" {
  with_server("1h", () => {
    expect send("arena", "score ann 90\n") == "ok 90\n"
    wait(3s)
    move("scores/live", "scores/moved")
    second = scenarios.start_command("--listen 127.0.0.1:9000 --data scores/live")
    wait(1s)
    scenarios.connect_to("other", 9000)
    expect send("other", "auth {arena_token}\nscore bob 70\n") == "ok\nok 70\n"
    expect_five_refusals()
    second.signal(:term)
    expect second.wait_for_exit(5s) == 0

    start([])
    expect view() == "view 1 1\nenter 1 bob 70\n"
    start(["--listen", "127.0.0.1:8090", "--data", "scores/moved"])
    expect view() == "view 1 1\nenter 1 ann 90\n"
  })
}

type Meddling =
  | remove_one(at: Size)
  | overwrite_one(at: Size)
  | add_one(name: Text)
  | copy_of_folder
  | no_folder

// The folder has two files of scores, and then the one named keep-….
fn meddle(how: Meddling) {
  files = files_in()
  expect files.size == 3
  match how {
    :remove_one(at) => scenarios.remove_file("scores/live/{files.key_at(at)}")
    :overwrite_one(at) =>
      scenarios.write_file("scores/live/{files.key_at(at)}", files.value_at(at).reversed())
    :add_one(name) => scenarios.write_file("scores/live/{name}", [])
    :copy_of_folder => {
      move("scores/live", "scores/moved")
      for name, contents in files { scenarios.write_file("scores/live/{name}", contents) }
    }
    :no_folder => move("scores/live", "scores/moved")
  }
}

test "however the files are changed, nothing new is taken, the log says why, and they're left alone" {
  set_time_limit(120s)
  with_server("20s", () => {
    expect send("arena", "score ann 90 m1\n") == "ok 90\n"
    restart(:kill)
    sign_in("arena")
    expect send("arena", "score bob 70\n") == "ok 70\n"
    wait(3s)
    was_failing = each(false, true)
    if was_failing {
      set_disk_fault(:full)
      expect send("arena", "score cy 5\n") == "error not-saved\n"
      set_disk_fault(:ok)
    }

    since = checkpoint()
    how = each<Meddling>(
      :remove_one(0),
      :remove_one(1),
      :remove_one(2),
      :overwrite_one(0),
      :overwrite_one(1),
      :add_one("000000000099.scores"),
      :add_one("keep-000000000001-000000000099"),
      :copy_of_folder,
      :no_folder,
    )
    meddle(how)
    watched: Path = if how is :no_folder { "scores/moved" } else { "scores/live" }
    before = files_in(watched)
    for command in ["score cy 5 m2\n", "remove bob\n", "remove nobody\n", "score cy 5\n"] {
      expect send("arena", command) == "error not-saved\n"
    }

    expect send("arena", "score ann 90 m1\n") == "ok 90\n"
    expect since.was_logged("the data folder isn't as this server left it")
    expect view() == "view 1 2\nenter 1 ann 90\nenter 2 bob 70\n"

    wait(22s)
    expect send("fan", "").contains("leave bob")
    send_sigterm()
    expect files_in(watched) == before and since.exit_codes() == [0]
  })
}

test "scores are taken again once the folder is back, and other files in it don't matter" {
  with_server("1h", () => {
    expect send("arena", "score ann 90\n") == "ok 90\n"
    move("scores/live", "scores/moved")
    expect_five_refusals()
    move("scores/moved", "scores/live")
    scenarios.write_file("scores/live/notes.txt", "x")
    expect send("arena", "score bob 70\n") == "ok 70\n"
    restart(:power_cut)
    expect view() == "view 1 2\nenter 1 ann 90\nenter 2 bob 70\n"
  })
}

test "while the folder is away, a used id gets its usual answer, and a refused one stays free" {
  with_server("1h", () => {
    expect send("arena", "score ann 90 m1\n") == "ok 90\n"
    wait(3s)
    move("scores/live", "scores/moved")
    expect send("arena", "score ann 90 m1\nscore ann 1 m1\nscore bob 5 m2\nremove ann\n")
      == "ok 90\nerror id-used\nerror not-saved\nerror not-saved\n"
    move("scores/moved", "scores/live")
    expect send("arena", "score bob 6 m2\n") == "ok 6\n"
    restart(:kill)
    expect view() == "view 1 2\nenter 1 ann 90\nenter 2 bob 6\n"
  })
}

test "a score isn't confirmed if its file goes while it's being written" {
  with_server("1h", () => {
    set_disk_fault(:slow(2s))
    expect send("arena", "score ann 90\n") == ""
    replace_files(Map())
    expect send("arena", "", 5s) == "bye not-saved\n" and files_in().is_empty()
  })
}

// ## Removals

test "a removal holds after any restart, and takes nothing that came after it" {
  with_server("1h", () => {
    expect send("arena", "score ann 9\nscore mal 100 m1\nscore zed 0\n") == "ok 9\nok 100\nok 0\n"
    expect send("arena", "score mal 1\nremove mal\nscore mal 4 m2\n") == "ok 101\nok 101\nok 4\n"
    expect send("arena", "remove zed\n") == "ok 0\n"
    how = each(Stop.all)
    for _ in 0..3 {
      restart(how)
      sign_in("arena")
      expect send("arena", "score mal 100 m1\nscore mal 1 m1\nremove zed\n")
        == "ok 4\nerror id-used\nerror no-such-player\n"
      expect view() == "view 1 2\nenter 1 ann 9\nenter 2 mal 4\n"
    }
  })
}

test "removed points don't come back with a longer period or an earlier date" {
  with_server("10s", () => {
    expect send("arena", "score mal 100\n") == "ok 100\n"
    restart(:kill)  // The removal goes in another file.
    sign_in("arena")
    expect send("arena", "remove mal\n") == "ok 100\n"
    wait(each(0s, 9s, 13s))
    power_loss()
    move_clock(each(0s, -1h))
    start(arguments("1h"))
    expect view() == "view 1 0\n"
  })
}

test "a removal leaves the disk after a period, and later points stay" {
  with_server("10s", () => {
    expect send("arena", "score mallory 100\nremove mallory\nscore annabel 1\n")
      == "ok 100\nok 100\nok 1\n"
    wait(5s)
    expect send("arena", "remove annabel\n") == "ok 1\n"
    wait(7s)
    expect send("arena", "score mallory 4\n") == "ok 4\n"
    wait(6s)
    expect count_files_containing("annabel") == 0
    restart(:power_cut)
    expect view() == "view 1 1\nenter 1 mallory 4\n"
  })
}

test "a full disk refuses a removal, which changes nothing" {
  with_server("1h", () => {
    expect send("arena", "score mal 5\n") == "ok 5\n"
    expect view() == "view 1 1\nenter 1 mal 5\n"
    set_disk_fault(:full)
    expect send("arena", "remove nobody\n") == "error no-such-player\n"
    expect send("arena", "remove mal\nremove mal\nscore bob 1\nremove bob\n")
      == "error not-saved\n".repeat(3) + "error no-such-player\n"
    expect send("fan", "") == ""

    set_disk_fault(:ok)
    if each(true, false) { restart(each(Stop.all)) }
    sign_in("arena")
    expect send("arena", "remove mal\n") == "ok 5\n"
  })
}

test "a removal that may have been saved is neither confirmed nor refused until the disk works" {
  with_server("1h", () => {
    expect send("arena", "score ann 1\nscore mal 5\n") == "ok 1\nok 5\n"
    set_disk_fault(:error)
    expect send("arena", "remove mal\n") == "bye not-saved\n"
    sign_in("arena")
    expect send("arena", "remove ann\nremove mal\n") == "error not-saved\nbye not-saved\n"
    expect view() == "view 1 2\nenter 1 mal 5\nenter 2 ann 1\n"

    // The table went on without that removal, so a restart mustn't find it.
    set_disk_fault(:ok)
    sign_in("arena")
    expect send("arena", "score mal 2\n") == "ok 7\n"
    restart(each(Stop.all))
    expect view() == "view 1 2\nenter 1 mal 7\nenter 2 ann 1\n"
  })
}

test "a player isn't said to be gone while a power cut could bring them back" {
  with_server("1h", () => {
    expect send("arena", "score mal 5\n") == "ok 5\n"
    set_disk_fault(:error)
    expect send("arena", "remove mal\n") == "bye not-saved\n"
    kill()
    set_disk_fault(:full)
    start([])
    sign_in("arena")
    expect send("arena", "remove mal\n") == "bye not-saved\n"

    set_disk_fault(:ok)
    sign_in("arena")
    expect send("arena", "remove mal\n") == "error no-such-player\n"
    restart(:power_cut)
    expect view() == "view 1 0\n"
  })
}

test "nobody hears of a removal until it's saved, and a score that follows it is kept" {
  with_server("1h", () => {
    sign_in("kart", kart_token)
    expect send("arena", "score mal 5\n") == "ok 5\n"
    expect view() == "view 1 1\nenter 1 mal 5\n"
    set_disk_fault(:stalled("scores"))
    expect send("arena", "remove mal\n") == "" and send("kart", "score mal 2\n") == ""
    expect send("fan", "") == ""

    set_disk_fault(:ok)
    expect send("arena", "") == "ok 5\n" and send("kart", "") == "ok 2\n"
    expect view() == "view 1 1\nenter 1 mal 2\n"
  })
}

// ## Any failure, at any point

// The lines that arrive, which may be none if the server is down.
fn try_to_post(connection: Str, scores: Str) -> List<Text> {
  reconnect(connection)
  reply = write_bytes_until(
    connection,
    "auth {arena_token}\n{scores}",
    30s,
    so_far => so_far.body.count("\n") > scores.count("\n"),
  )
  reply.body.lines().map(line => Text(line))
}

fn total_of(name: Str) -> Int {
  view("watch-scores friends {name}")
      .words()
      .list()
      .get(6)
      .map(word => word.to_int() else panic("that isn't a score"))
    else 0
}

test "whatever fails, a score with an ok counts, a refused one doesn't, and none counts twice" {
  with_server("1h", () => {
    expect send("arena", "score ann 1 m0\n") == "ok 1\n"
    scores = ["score bob 2 m1\n", "score bob 2 m1\n", "score cy 3\n"]
    replies = simulate(() => {
      first = tasks.map_index(3, i => try_to_post("game-{i}", scores[i]).get(1) else "")
      first + [try_to_post("game-0", scores[0]).get(1) else ""]
    })

    expect try_to_post("arena", "score dee 4 m2\n") == ["ok", "ok 4"]
    restart(:power_cut)
    expect total_of("ann") == 1 and total_of("dee") == 4
    check_total("bob", 2, [replies[0], replies[1], replies[3]])
    check_total("cy", 3, [replies[2]])
    expect try_to_post("arena", scores[0]) == ["ok", "ok 2"]
  })
}

test "whatever fails, a removal with an ok holds, a refused one doesn't, and none takes more" {
  with_server("1h", () => {
    expect send("arena", "score ann 1\nscore mal 100 m1\n") == "ok 1\nok 100\n"
    commands = ["remove mal\n", "score mal 4 m2\n"]
    replies =
      simulate(() => commands.map(command => Text(try_to_post("game", command).get(1) else "")))
    (removal, score) = (replies[0], replies[1])

    // Both scores now count once, unless they've been removed.
    again = try_to_post("arena", "score mal 100 m1\nscore mal 4 m2\n")
    restart(:power_cut)
    total = total_of("mal")
    expect total_of("ann") == 1 and again.last() == "ok {total}"
    expect score == "ok {total}"
      or score is "error not-saved" | "bye not-saved" | "bye stopping" | ""
    match removal {
      "ok 100" => expect total == 4
      "error not-saved" => expect total == 104
      else => expect removal is "bye not-saved" | "bye stopping" | "" and total is 4 | 104
    }
  })
}

fn check_total(name: Str, points: Int, replies: [Text]) {
  total = total_of(name)
  expect replies.all(
    reply => reply == "ok {points}"
      or reply is "error not-saved" | "bye not-saved" | "bye stopping" | ""
  )
  if replies.has("ok {points}") {
    expect total == points
  } else if replies.last() == "error not-saved" {
    expect total == 0
  } else {
    expect total == 0 or total == points
  }
}

test "whatever fails as the server restarts or gives space back, the folder opens with every score" {
  set_time_limit(120s)
  with_server("20s", () => {
    expect send("arena", "score ann 1\n") == "ok 1\n"
    restart(:kill)
    wait(19s)
    expect try_to_post("arena", "score bob 2 m1\n") == ["ok", "ok 2"]
    sent_at = checkpoint().at

    // A date that jumps while the server is stopped can't be told from time that has passed.
    simulate(except: [:clock_jump], () => {
      restart(:kill)
      wait(2500ms)
    })

    restart(:power_cut)
    age = checkpoint().at - sent_at
    if age < 19_000 { expect view() == "view 1 1\nenter 1 bob 2\n" }
    if age > 20_000 { expect view() == "view 1 0\n" }
  })
}
