// What the tests of the real main share.
import server/scenarios { checkpoint, wait, write_bytes }
import ./main

pub const arena_token = "the-token-of-the-arena"
pub const kart_token = "the-token-of-the-karts"
pub const two_games = "TOKENS=arena:{arena_token},kart:{kart_token}"

// Starts the server, with and without --data, and signs in the connections "arena" and "kart".
pub fn with_each_server(scenario: fn(), period: Str = "1h", tick: Str = "50ms") {
  var settings: List<Str> = [two_games, "--listen", "127.0.0.1:8090", "--period", period]
  settings.extend(["--tick", tick])
  if each(false, true) { settings.extend(["--data", "scores"]) }
  scenarios.run(main.main, settings: settings, () => {
    expect send("arena", "auth {arena_token}\n") == "ok\n"
    expect send("kart", "auth {kart_token}\n") == "ok\n"
    scenario()
  })
}

// Sends text on the named connection, which stays open, and returns what arrives in that time.
pub fn send(connection: Str, text: Str, timeout: Duration = 1s) -> Text {
  write_bytes(connection, text, timeout).bytes().utf8_lossy()
}

pub fn receive(connection: Str) -> Text { send(connection, "") }

// Waits until this long after `zero`, which is a checkpoint's date in ms.
pub fn wait_until(zero: Int, time: Duration) {
  wait(Duration.from_ms(zero - checkpoint().at) + time)
}
