// Stops 0, 1 and 2, and a junction 3.
fn sample() -> Roads {
  Roads(3, 4, [
    Road { from: 0, to: 1, minutes: 100 },
    Road { from: 0, to: 3, minutes: 30 },
    Road { from: 3, to: 1, minutes: 40 },
    Road { from: 1, to: 3, minutes: 90 },
  ])
}

test "the quickest way may pass a junction" {
  expect sample().minutes(0, 1) == 70 and sample().passed(0, 1) == [3]
}

test "a road runs both ways, and the way back may have its own time" {
  expect sample().minutes(1, 0) == 100 and sample().passed(1, 0) == []
}

test "a place with no roads reaches only itself" {
  expect sample().minutes(0, 2) is none and sample().minutes(2, 2) == 0
}
