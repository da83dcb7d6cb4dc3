// Its ten packets are played at 1100ms, 1120ms and so on.
const short_call = Call {
  traffic_class: 0,
  start: 1s,
  duration: 190ms,
  packet_bytes: 200,
  packet_interval: 20ms,
  playout_delay: 100ms,
}

test "lost and late packets that are next to each other make one gap" {
  var listener = Listener(short_call)
  listener.receive(0, 1100ms)
  listener.receive(2, 1140ms + 1us)
  for number in 3..9 { listener.receive(number, 1160ms) }
  expect listener.report(1h, :completed(1.2s)) == CallReport {
    packets_due: 10,
    packets_missed: 3,
    silence: 60ms,
    longest_gap: 40ms,
    gaps: [Gap { start: 1120ms, duration: 40ms }, Gap { start: 1280ms, duration: 20ms }],
    outcome: :completed(1.2s),
  }
}

test "a packet isn't missed until it's due" {
  listener = Listener(short_call)
  expect listener.report(1100ms - 1us, :in_progress).gaps == []
  expect listener.report(1100ms, :in_progress).gaps == [Gap { start: 1100ms, duration: 20ms }]
}

test "a second copy of a packet changes nothing" {
  var listener = Listener(short_call)
  for number in [0, 1, 2, 1, 0, 2] { listener.receive(number, 1100ms) }
  expect listener.report(1160ms, :in_progress).gaps == [Gap { start: 1160ms, duration: 20ms }]
}

test "a packet that was overtaken splits the longest gap" {
  var listener = Listener(short_call)
  for number in [0, 6, 9] { listener.receive(number, 1100ms) }
  expect listener.totals(1h, :in_progress).longest_gap == 100ms

  listener.receive(2, 1100ms)
  totals = listener.totals(1h, :in_progress)
  expect totals.longest_gap == 60ms and totals.packets_missed == 6
}

type DelayMs = Int where 0 <= it <= 130
type NowMs = Int where 1050 <= it <= 1350

test "the gaps are just the packets that were lost or late" (delays: [DelayMs?; 10], now: NowMs) {
  var arrivals = List<(Int, Size)>(), expected = List<Gap>(), was_silent = false
  for number, delay in delays {
    if delay is some(ms) { arrivals.push((1000 + number * 20 + ms, number)) }
    played = 1100 + number * 20
    is_silent = played <= now and not (delay is some(ms) and ms <= 100)
    if is_silent and not was_silent { expected.push(Gap { start: played * 1ms, duration: 0s }) }
    if is_silent { expected[expected.size - 1].duration += 20ms }
    was_silent = is_silent
  }

  var listener = Listener(short_call)
  for (at, number) in arrivals.sorted() {
    if at <= now { listener.receive(number, at * 1ms) }
  }

  expect listener.report(now * 1ms, :in_progress).gaps == expected

  totals = listener.totals(now * 1ms, :in_progress)
  expect totals.silence.micros() == expected.sum(gap => gap.duration.micros())
  expect totals.longest_gap == (expected.map(gap => gap.duration).max() else 0s)
}
