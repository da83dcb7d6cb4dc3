import /scenario { Link, Outage }

const probing = Probing {
  interval: 1s,
  timeout: 200ms,
  failures_to_leave: 2,
  successes_to_return: 3,
}

// Takes a + or a - for each probe, and returns the first letter of the link that's in use after it.
fn links_after(results: Str) -> Text {
  var failover = Failover(probing), links = ""
  for sign in results.bytes {
    failover.record(sign == '+')
    failover.choose_link(is_in_drill: false)
    links.add(failover.link.name.first_bytes(1))
  }

  links
}

test links_after {
  "-+-+-+"      => "mmmmmm"
  "--+++"       => "msssm"
  "--++-++-+++" => "msssssssssm"
  "--+++--+++"  => "msssmmsssm"
}

test "a probe fails if an outage touches any of its round trip" {
  main = Wire(Link {
    bits_per_second: 1,
    delay: 10ms,
    outages: [Outage { start: 20ms, duration: 980ms }],
  })

  expect Failover(probing).probe(main, 0s)
    == Probe { sent_at: 0s, known_at: 200ms, succeeded: false }
  expect Failover(probing).probe(main, 1s)
    == Probe { sent_at: 1s, known_at: 1020ms, succeeded: true }
}

test "a reply after the timeout is too late" {
  delay = each(100ms, 100ms + 1us)
  main = Wire(Link { bits_per_second: 1, delay })
  expect Failover(probing).probe(main, 0s).succeeded == (delay == 100ms)
}
