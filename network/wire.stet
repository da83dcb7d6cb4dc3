// One link's timing: how long a packet takes to send, and whether an outage catches it.

import ./packet { microbits_per_byte }
import /scenario { Link, LinkSpeed, Outage, PacketBytes, Time }

data Downtime { start: Duration, end: Duration }

pub type Wire {
  bits_per_second: LinkSpeed,
  pub readonly delay: Time,
  // The outages, merged and in order.
  downtimes: List<Downtime>,
  // The part of a microsecond that earlier packets weren't charged, in millionths of a bit.
  owed: Size = 0,
}

pub fn Wire.new(link: Link) -> Wire {
  Wire { bits_per_second: link.bits_per_second, delay: link.delay, downtimes: merged(link.outages) }
}

fn merged(outages: [Outage]) -> List<Downtime> {
  var downtimes = List<Downtime>()
  for outage in outages.sorted_by(each => each.start) {
    end = outage.start + outage.duration
    if edit downtimes.last() is some(last) and outage.start <= last.end {
      last.end = max(last.end, end)
    } else if outage.duration > 0s {
      downtimes.push(Downtime { start: outage.start, end })
    }
  }

  downtimes
}

// Whether the link is up at every moment from `first` to `last`, including both.
pub fn Wire.stays_up(self, first: Duration, last: Duration) -> Bool {
  next = @downtimes.get(@downtimes.partition_point(each => each.end <= first)) else return true
  next.start > last
}

// Returns how long the link is busy with a packet. Fractions of a microsecond carry over to the
// next one, so that rounding doesn't change a fast link's speed.
pub fn Wire.transmit(edit self, bytes: PacketBytes) -> Duration {
  microbits = @owed + bytes * microbits_per_byte
  @owed = microbits % @bits_per_second
  microbits / @bits_per_second * 1us
}
