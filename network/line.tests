import /scenario { Outage }

// A packet of 1,000 bytes takes 1ms to send on the main link, and 10ms on the standby.
fn line_with(outages: List<Outage>) -> Line {
  Line(
    Link { bits_per_second: 8_000_000, delay: 5ms, outages },
    Link { bits_per_second: 800_000, delay: 50ms },
    [TrafficClass { service: :round_robin(1500), queue_limit: 3 }],
    Allowance { bits_per_second: 0, burst_bytes: 0 },
    none,
  )
}

fn numbered(number: Size) -> Packet {
  Packet {
    flow: :transfer(0),
    number,
    serial: number,
    traffic_class: 0,
    bytes: 1000,
    offered_at: 0s,
  }
}

test "a packet is counted in one place at each stage" {
  var line = line_with([])
  for number in 0..5 { expect line.offer(numbered(number)) == (number < 3) }
  _ = line.send(:main, 0s)
  expect line.next_send(0s) == 1ms
  _ = line.send(:main, 1ms)
  expect line.land(:main, 6ms).ends_at == 6ms
  expect line.counts(0) == PacketCounts {
    offered: 5,
    delivered: 1,
    dropped_by_queue: 2,
    dropped_by_outage: 0,
    queued: 1,
    in_flight: 1,
  }

  expect line.counts(1) is none
}

test "an outage drops a packet that's already on its way" {
  var line = line_with([Outage { start: 3ms, duration: 1us }])
  expect line.offer(numbered(0))
  _ = line.send(:main, 0s)
  expect line.land(:main, 6ms).is_lost
  expect line.counts(0) is some(PacketCounts { delivered: 0, dropped_by_outage: 1, .. })
  expect line.next_send(6ms) is none and line.next_landing() is none
}

test "a packet on the main link overtakes one on the standby" {
  var line = line_with([])
  for number in 0..2 { expect line.offer(numbered(number)) }
  _ = line.send(:standby, 0s)
  _ = line.send(:main, 10ms)
  expect line.next_landing()?.ends_at == 16ms
  expect line.land(:main, 16ms).packet.number == 1
  expect line.next_landing()?.ends_at == 60ms
}
