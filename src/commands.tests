with Hub = hub.new(1h, 100)

// It takes nine million scores to reach the limit, so the hub's answer is set here.
test "a score that would be too large is refused in so many words" {
  Hub.add_score.answer_next(:too_large)
  expect add_score(Posting { name: "ann", points: 1 }) == "error score-too-large\n"
  expect add_score(Posting { name: "ann", points: 1 }) == "ok 1\n"
}
