// One link's timing: how long a packet takes to send, and whether an outage catches it.

import ./packet { microbits_per_byte }
import /scenario { Link, LinkSpeed, Outage, PacketBytes, Time }

data Downtime { start: Duration, end: Duration }

pub type Wire {
  bits_per_second: LinkSpeed,
  pub readonly delay: Time,
  // The outages, merged and in order.
  downtimes: List<Downtime>,
  // The part of a microsecond that earlier packets weren't charged, in millionths of a bit.
  owed: Size = 0,
  pub readonly link: ProofOnly<Link>,
}
  claim @delay == @link.delay and @bits_per_second == @link.bits_per_second
  claim @owed < @bits_per_second
  claim is_merged(@downtimes, @link.outages)

// Whether some outage covers a moment from `first` to `last`, including both.
pub spec fn is_down(outages: [Outage], first: Duration, last: Duration) -> Bool {
  any outage in outages {
    outage.duration > 0s and outage.start <= last and first < outage.start + outage.duration
  }
}

// Whether the downtimes are apart and in order, and cover the same moments as the outages.
spec fn is_merged(downtimes: [Downtime], outages: [Outage]) -> Bool {
  are_apart(downtimes) and every first: Duration {
    every last: Duration {
      if first <= last {
        touches(downtimes, first, last) == is_down(outages, first, last)
      }
    }
  }
}

spec fn are_apart(downtimes: [Downtime]) -> Bool {
  every index, downtime in downtimes {
    downtime.start < downtime.end
      and every earlier in 0..index { downtimes[earlier].end < downtime.start }
  }
}

spec fn touches(downtimes: [Downtime], first: Duration, last: Duration) -> Bool {
  any downtime in downtimes { downtime.start <= last and first < downtime.end }
}

pub fn Wire.new(link: Link) -> Wire {
  claim result.link == link

  Wire {
    bits_per_second: link.bits_per_second,
    delay: link.delay,
    downtimes: merged(link.outages),
    link: proof_only(link),
  }
}

fn merged(outages: [Outage]) -> List<Downtime> {
  claim is_merged(result, outages)

  var downtimes = List<Downtime>()
  sorted = outages.sorted_by(each => each.start)
  for index, outage in sorted {
    invariant is_merged(downtimes, sorted[..index])
    invariant every downtime in downtimes {
      every later in sorted[index..] { downtime.start <= later.start }
    }

    end = outage.start + outage.duration
    if edit downtimes.last() is some(last) and outage.start <= last.end {
      last.end = max(last.end, end)
    } else if outage.duration > 0s {
      downtimes.push(Downtime { start: outage.start, end })
    }
  }

  downtimes
}

// Whether the link is up at every moment from `first` to `last`, including both.
pub fn Wire.stays_up(self, first: Duration, last: Duration) -> Bool {
  claim if first <= last { result == not is_down(@link.outages, first, last) }

  next = @downtimes.get(@downtimes.partition_point(each => each.end <= first)) else return true
  next.start > last
}

// Returns how long the link is busy with a packet. Fractions of a microsecond carry over to the
// next one, so that rounding doesn't change a fast link's speed.
pub fn Wire.transmit(edit self, bytes: PacketBytes) -> Duration {
  claim is_sending_time(@link, bytes, result)

  microbits = @owed + bytes * microbits_per_byte
  @owed = microbits % @bits_per_second
  microbits / @bits_per_second * 1us
}

// Whether that's how long the link's speed needs for those bytes, to within a microsecond.
pub spec fn is_sending_time(link: Link, bytes: Int, time: Duration) -> Bool {
  (time.micros() - 1) * link.bits_per_second
    < bytes * 8 * 1s.micros()
    < (time.micros() + 1) * link.bits_per_second
}
