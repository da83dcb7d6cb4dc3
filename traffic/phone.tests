import /scenario { Time, max_time }

// How late each of a call's 4,000 packets is offered.
fn lateness(jitter: Time, seed: Seed, position: Size) -> List<Int> {
  call = Call {
    traffic_class: 0,
    start: 1s,
    duration: 80s,
    packet_bytes: 200,
    packet_interval: 20ms,
    playout_delay: 150ms,
    jitter,
  }

  List.filled_by(4000, number => {
    (offer_time(call, seed, position, number) - 1s - number * 20ms).micros()
  })
}

test "lateness is spread evenly from 0 to the jitter, including both" {
  drawn = lateness(3us, each(0, 1, u64.max_value()), each(0, 1))

  // A count's standard deviation is 27.
  for late in 0..=3 { expect 900 < drawn.count(micros => micros == late) < 1100 }
}

test "calls and seeds don't share a pattern, even one that's shifted" {
  var seen = Set<(Int, Int, Int, Int)>()
  seeds: List<Seed> = [0, 1, 2, 3, 1 << 32, 1 << 63]
  for seed in seeds {
    for position in 0..4 {
      drawn = lateness(19_999us, seed, position)
      for at in 3..drawn.size {
        seen.add((drawn[at - 3], drawn[at - 2], drawn[at - 1], drawn[at]))
      }
    }
  }

  expect seen.size == seeds.size * 4 * 3997
}

test "one call's lateness says nothing about another's, or about another seed's" {
  first = lateness(1us, 0, 0)
  other = if each(false, true) { lateness(1us, 1, 0) } else { lateness(1us, 0, 1) }
  var same = 0
  for number, late in first { same += Int(late == other[number]) }

  // Its standard deviation is 32.
  expect 1880 < same < 2120
}

test "the longest jitter is drawn from its whole range" {
  call = Call {
    traffic_class: 0,
    start: max_time,
    duration: max_time,
    packet_bytes: 1,
    packet_interval: max_time,
    playout_delay: 0s,
    jitter: max_time - 1us,
  }

  tenths = List.filled_by(200, position => {
    (offer_time(call, 0, position, 0) - max_time) / (max_time / 10)
  })

  expect Set.of(tenths) == Set.of([0, 1, 2, 3, 4, 5, 6, 7, 8, 9])
}

// A change to how lateness is drawn would change the results of every study that has jitter.
test "a seed gives the same draws in every build" {
  expect lateness(5ms, 7, 2)[..4] == [4512, 3333, 315, 1755]
}
