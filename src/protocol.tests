expect parse_command("score ann 0") == :score("ann", 0, none)
expect parse_command("  score  Ann#7  1000000000 ") == :score("Ann#7", 1_000_000_000, none)

test "points have to be a number in range" {
  points = each("", "-1", "+1", "1.5", "ten", "1000000001", "99999999999999999999", "1 2 3")
  expect parse_command("score ann {points}") is none
  expect parse_command("score ann {points} m1") is none
}

test "an id is up to 64 visible ASCII characters" {
  expect parse_command("score ann 1 2") == :score("ann", 1, "2")
  expect parse_command("score ann 1 {"~".repeat(64)}") == :score("ann", 1, "~".repeat(64))
  id = each("a".repeat(65), "zoë", "a\x1bb", "a\x7f", "a b")
  expect parse_command("score ann 1 {id}") is none
}

test "a name is up to 64 visible ASCII characters" {
  expect parse_command("score {"a".repeat(64)} 1") is not none
  name = each("a".repeat(65), "zoë", "a\x1bb", "a\x7f")
  expect parse_command("score {name} 1") is none and parse_command("remove {name}") is none
}

expect parse_command("remove {"A".repeat(64)}") == :remove("A".repeat(64))
expect parse_command("remove") is none and parse_command("remove ann bob") is none

expect parse_command("watch top 101") == :watch(:top(101), :ranks)
expect parse_command("watch-scores top 1") == :watch(:top(1), :ranks_and_scores)
expect parse_command("watch around ann 50") == :watch(:around("ann", 50), :ranks)

expect parse_command("watch friends bob ann bob")
  == :watch(:friends(Set.of(["ann", "bob"])), :ranks)

test "a view has to be small, and to name its players properly" {
  query =
    each("", "top", "top 0", "top 102", "around ann 51", "around é 1", "friends", "friends a é")
  expect parse_command("watch {query}") is none
}

test "the largest circle of friends fits on a line" {
  line = "watch friends {List.filled_by(101, i => i.zero_pad(64)).join(" ")}"
  expect line.size <= max_line_size and parse_command(line) is not none
  expect parse_command("{line} one-more") is none
}
