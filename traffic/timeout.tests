test "it follows the round trips, with a margin for how much they vary" {
  var timeout = Timeout()
  timeout.measure(80ms)
  expect timeout.duration == 280ms
  timeout.measure(880ms)
  expect timeout.duration == 180ms + 230ms * 4
}

test "it doubles up to a minute, until a round trip is measured again" {
  var timeout = Timeout()
  for seconds in [2, 4, 8, 16, 32, 60, 60] {
    timeout.back_off()
    expect timeout.duration == seconds * 1s
  }

  timeout.measure(20ms)
  expect timeout.duration == 220ms
}

test "backing off never shortens it, even on a very slow link" {
  var timeout = Timeout()
  timeout.measure(1m)
  timeout.back_off()
  expect timeout.duration == 3m
}
