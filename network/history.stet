// The terms that the rules are claimed in. Each is worked out from the events that a watcher sees.

import ./journal { PacketEvent }
import /scenario { Allowance, Flow, TrafficClass }

// Whether a copy of that part of the flow has been delivered by the deadline.
pub spec fn has_arrived(
  history: [PacketEvent],
  flow: Flow,
  number: Int,
  deadline: Duration,
) -> Bool {
  any event in history {
    event.stage is :delivered
      and event.packet.flow == flow
      and event.packet.number == number
      and event.at <= deadline
  }
}

// How many of a class's packets are in its queue at the end of the history.
pub spec fn waiting(history: [PacketEvent], class: Int) -> Int {
  history.count(event => event.packet.traffic_class == class and event.stage is :queued)
    - history.count(event => event.packet.traffic_class == class and event.stage is :sent(_))
}

pub spec fn others_wait(history: [PacketEvent], classes: [TrafficClass]) -> Bool {
  any index, class in classes {
    class.service is not :priority and waiting(history, index) > 0
  }
}

// The bytes of priority traffic that were sent while others waited.
pub spec fn bytes_ahead(history: [PacketEvent], classes: [TrafficClass]) -> Int {
  last = history.last() else return 0
  before = history[..history.size - 1]
  is_ahead = last.stage is :sent(_)
    and classes.get(last.packet.traffic_class) is some(class)
    and class.service is :priority
    and others_wait(before, classes)
  bytes_ahead(before, classes) + if is_ahead { last.packet.bytes } else { 0 }
}

// From any event to any later one, those bytes are at most the burst plus the rate for that time.
pub spec fn keeps_to_allowance(
  history: [PacketEvent],
  classes: [TrafficClass],
  allowance: Allowance,
) -> Bool {
  every last in 0..history.size {
    every first in 0..=last {
      (
        bytes_ahead(history[..last + 1], classes) - bytes_ahead(history[..first], classes)
          - allowance.burst_bytes
      ) * 8 * 1s.micros()
        <= allowance.bits_per_second * (history[last].at.micros() - history[first].at.micros())
    }
  }
}
