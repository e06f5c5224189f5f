// Runs the built server, and removes players while its memory is full or its table is large.
import net
import settings
import ./support/crowds { gather, lurk, stall }
import ./support/harness {
  ask, ask_and_sync, kill, longest_wait, read_some, sign_in, start_server, stop, with_server,
}
import ./support/tally { fill_table }

fn expect_removals(game: net.Conn, players: [Text], expected: Str) {
  if not ask(game, players.map(name => "remove {name}\n")).all(reply => reply == expected) {
    panic("a removal got the wrong reply")
  }
}

// With the memory full, first one player is removed, and then all the rest at once.
fn check_full_memory(port: net.Port, name_size: Size, arguments: [Text]) {
  server = start_server(port, "100M", arguments)
  game = sign_in(port)
  if ask(game, ["score mal 50\n"]) != ["ok 50"] { panic("a total is wrong") }
  fan = net.connect("127.0.0.1", port)
  if ask_and_sync(fan, "watch friends mal\n") != "view 1 1\nenter 1 mal\nok\n" {
    panic("the viewer didn't get its row")
  }

  players = fill_table(game, name_size).players()
  expect_removals(game, ["mal"], "ok 50")
  if read_some(fan) != "update 1 1\nleave mal\n" { panic("the viewer wasn't told") }
  expect_removals(game, players, "ok 1")
  if ask_and_sync(fan, "") != "ok\n" { panic("the viewer was bothered for nothing") }
  kill(server)

  if arguments.has("--data") {
    restarted = start_server(port, "100M", arguments)
    expect_removals(sign_in(port), players + ["mal"], "error no-such-player")
    stop(restarted)
  }
}

// The memory is as full as it gets, with a crowd that has stopped reading, and nobody is cut off.
fn check_stalled_crowd(port: net.Port, game: net.Conn) {
  players = fill_table(game, 64).players()
  crowd = gather(port, is_signed_in: false)
  stall(crowd, game, :long_lines)
  _lurkers = lurk(port, 390 - crowd.size)
  expect_removals(game, players, "ok 1")
  if crowd.any(socket => Net.peek(socket) is :broken) { panic("the server ran out of memory") }
}

// A removal is prompt however many scores it takes away, and however many others there are.
fn check_large_table(game: net.Conn) {
  for first in 0..1_000_000 by 1000 {
    _ = ask(game, List.filled_by(1000, i => "score p{first + i} 1\n"))
    _ = ask(game, List.filled_by(1000, _ => "score mal 1000000000\n"))
  }

  start = Clock.monotonic()
  expect_removals(game, ["mal"], "ok 1000000000000000")
  expect_removals(game, List.filled_by(1000, i => "p{1000 * i}"), "ok 1")
  waited = Clock.monotonic() - start
  if waited > longest_wait { panic("the removals took {waited}") }
}

fn main() {
  port = settings.port("PORT") else panic("PORT isn't set")
  for name_size in [64, 6] {
    check_full_memory(port, name_size, [])
    check_full_memory(port, name_size, ["--data", "full-{name_size}"])
  }

  with_server(port, "1h", "100M", game => check_stalled_crowd(port, game))
  with_server(port, "1h", "1G", check_large_table)
}
