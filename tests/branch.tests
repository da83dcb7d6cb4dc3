// The usual branch, which the worked examples start from.

import /scenario { Allowance, Call, Link, LinkSpeed, Outage, Probing, Scenario, Time, TrafficClass }

// It takes 80,000 bits a second.
pub const usual_call = Call {
  traffic_class: 0,
  start: 0s,
  duration: 1m,
  packet_bytes: 200,
  packet_interval: 20ms,
  playout_delay: 150ms,
}

// On the main link, it moves traffic at 11.5s and 32.02s.
pub const the_outage = Outage { start: 10s, duration: 20s }

pub fn branch_with(calls: Size, jitter: Time = 0s, main_speed: LinkSpeed = 8_000_000) -> Scenario {
  Scenario {
    main: Link { bits_per_second: main_speed, delay: 10ms },
    standby: Link { bits_per_second: 1_000_000, delay: 10ms },
    probing: Probing { interval: 1s, timeout: 500ms, failures_to_leave: 2, successes_to_return: 3 },
    classes: [
      TrafficClass { service: :priority, queue_limit: 16 },
      TrafficClass { service: :round_robin(1500), queue_limit: 64 },
    ],
    priority_allowance: Allowance { bits_per_second: 2_000_000, burst_bytes: 8000 },
    calls: List.filled(calls, Call { ..usual_call, jitter }),
  }
}
