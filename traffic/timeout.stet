// How long a sender waits for an acknowledgment before it gives its packets up for lost (RFC 6298).

const initial_timeout = 1s
const max_backoff = 60s

// As in Linux, a sender waits at least this much longer than a usual round trip.
const min_margin = 200ms

data RoundTrip { mean: Duration, deviation: Duration }

pub type Timeout { pub readonly duration: Duration = initial_timeout, estimate: RoundTrip? = none }

pub fn Timeout.new() -> Timeout { Timeout {} }

pub fn Timeout.measure(edit self, sample: Duration) {
  estimate = match @estimate {
    none => RoundTrip { mean: sample, deviation: sample / 2 }
    some(last) => RoundTrip {
      mean: (last.mean * 7 + sample) / 8,
      deviation: (last.deviation * 3 + (last.mean - sample).abs()) / 4,
    }
  }

  self = Timeout { duration: estimate.mean + max(estimate.deviation * 4, min_margin), estimate }
}

pub fn Timeout.back_off(edit self) {
  if @duration < max_backoff { @duration = min(@duration * 2, max_backoff) }
}
