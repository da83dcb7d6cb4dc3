import /scenario { Link, Outage }

test "a probe fails if an outage touches any of its round trip" {
  main = Wire(Link {
    bits_per_second: 1,
    delay: 10ms,
    outages: [Outage { start: 20ms, duration: 980ms }],
  })

  expect send_probe(main, sent_at: 0s, timeout: 200ms)
    == Probe { sent_at: 0s, known_at: 200ms, succeeded: false }
  expect send_probe(main, sent_at: 1s, timeout: 200ms)
    == Probe { sent_at: 1s, known_at: 1020ms, succeeded: true }
}

test "a reply after the timeout is too late" {
  delay = each(100ms, 100ms + 1us)
  main = Wire(Link { bits_per_second: 1, delay })
  expect send_probe(main, sent_at: 0s, timeout: 200ms).succeeded == (delay == 100ms)
}
