// These tests run the real main with and without --data, and send it many lines together.
import server/scenarios { write_bytes }
import ./scenes { arena_token, kart_token, send, with_each_server }

with scenarios

test "an empty line ends a burst and its connection, and only the scores before it count" {
  with_each_server(() => {
    expect send("arena", "score\tann 007\n") == "ok 7\n"
    reply = write_bytes("arena", "score ann 1\n\nscore ann 1\n", 1s)
    expect reply.bytes() == "ok 8\nbye bad-command\n" and reply.is_closed()
    expect send("fan", "watch-scores top 1\n") == "view 1 1\nenter 1 ann 8\n"
  })
}

test "within a burst, an id belongs to the game that signed in last, and a bad token ends it" {
  with_each_server(() => {
    score = "score ann 5 m1\n"
    burst =
      "{score}auth {kart_token}\n{score}auth {arena_token}\n{score}auth a-guess\nscore ann 1\n"
    reply = write_bytes("arena", burst, 1s)
    expect reply.bytes() == "ok 5\nok\nok 10\nok\nok 10\nbye bad-token\n" and reply.is_closed()
    expect send("fan", "watch-scores top 1\n") == "view 1 1\nenter 1 ann 10\n"
  })
}
