expect parse_command("score ann 0") == :score("ann", 0)
expect parse_command("  score  Ann#7  1000000000 ") == :score("Ann#7", 1_000_000_000)

test "points have to be a number in range" {
  points = each("", "-1", "+1", "1.5", "ten", "1000000001", "99999999999999999999", "1 2")
  expect parse_command("score ann {points}") is none
}

test "a name is up to 64 visible ASCII characters" {
  expect parse_command("score {"a".repeat(64)} 1") is not none
  name = each("a".repeat(65), "zoë", "a\x1bb", "a\x7f")
  expect parse_command("score {name} 1") is none
}
