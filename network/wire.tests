test "a packet takes as long as its bits need" {
  var wire = Wire(Link { bits_per_second: 256_000, delay: 0s })
  expect wire.transmit(1500) == 46_875us
}

test "a fast link keeps its speed, though each packet takes less than a microsecond" {
  var wire = Wire(Link { bits_per_second: 10_000_000_000, delay: 0s }), total = 0s
  for _ in 0..1000 { total += wire.transmit(200) }
  expect total == 160us
}

type Tick = Int where 0 <= it <= 20

test "a link is down just when some outage says so" (spans: List<(Tick, Tick)>) {
  outages = spans.map(((start, length)) => Outage { start: start * 3us, duration: length * 1us })
  wire = Wire(Link { bits_per_second: 1, delay: 0s, outages })
  for first in 0..85 {
    var is_up = true
    for last in first..first + 5 {
      if spans.any(((start, length)) => 0 <= last - start * 3 < length) { is_up = false }
      expect wire.stays_up(first * 1us, last * 1us) == is_up
    }
  }
}
