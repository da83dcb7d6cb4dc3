// The terms that the rules are claimed in. Each is worked out from the events that a watcher sees.

import ./journal { PacketEvent, Stage }
import ./packet { Packet }
import /scenario { Allowance, Flow, LinkName, TrafficClass, max_packet_bytes }

// Whether a copy of that part of the flow has been delivered by the deadline.
pub spec fn has_arrived(
  history: [PacketEvent],
  flow: Flow,
  number: Int,
  deadline: Duration,
) -> Bool {
  any event in history {
    event.stage is :delivered
      and event.packet.flow == flow
      and event.packet.number == number
      and event.at <= deadline
  }
}

pub spec fn count_at(history: [PacketEvent], class: Int, stage: Stage) -> Int {
  history.count(event => event.packet.traffic_class == class and event.stage == stage)
}

// How many of a class's packets are in its queue at the end of the history.
pub spec fn waiting(history: [PacketEvent], class: Int) -> Int {
  history.count(event => event.packet.traffic_class == class and event.stage is :queued)
    - history.count(event => event.packet.traffic_class == class and event.stage is :sent(_))
}

pub spec fn others_wait(history: [PacketEvent], classes: [TrafficClass]) -> Bool {
  any index, class in classes {
    class.service is not :priority and waiting(history, index) > 0
  }
}

// Whether a packet that's sent next is priority traffic that others wait for.
pub spec fn goes_ahead(packet: Packet, history: [PacketEvent], classes: [TrafficClass]) -> Bool {
  classes.get(packet.traffic_class) is some(class)
    and class.service is :priority
    and others_wait(history, classes)
}

// The links whose traffic is counted toward an allowance.
pub type Links = only(LinkName) | both

// The bytes of priority traffic that were sent on those links while others waited.
pub spec fn bytes_ahead(history: [PacketEvent], classes: [TrafficClass], links: Links) -> Int {
  last = history.last() else return 0
  before = history[..history.size - 1]
  is_ahead = last.stage is :sent(link)
    and (links is :both or links == :only(link))
    and goes_ahead(last.packet, before, classes)
  bytes_ahead(before, classes, links) + if is_ahead { last.packet.bytes } else { 0 }
}

// From any event to any later one, those bytes are at most the burst plus the rate for that time.
pub spec fn keeps_to_allowance(
  history: [PacketEvent],
  classes: [TrafficClass],
  links: Links,
  allowance: Allowance,
) -> Bool {
  every last in 0..history.size {
    every first in 0..=last {
      (
        bytes_ahead(history[..last + 1], classes, links)
          - bytes_ahead(history[..first], classes, links) - allowance.burst_bytes
      ) * 8 * 1s.micros()
        <= allowance.bits_per_second * (history[last].at.micros() - history[first].at.micros())
    }
  }
}

pub spec fn bytes_sent(events: [PacketEvent], class: Int) -> Int {
  events.sum(event => if event.packet.traffic_class == class and event.stage is :sent(_) {
    event.packet.bytes
  } else {
    0
  })
}

// Whether the class's queue is never empty, from just before event `first` to just before `end`.
pub spec fn stays_busy(history: [PacketEvent], class: Int, first: Int, end: Int) -> Bool {
  0 <= first
    and end <= history.size
    and every at in first..=end { waiting(history[..at], class) > 0 }
}

// While two round robin classes stay busy, they send in proportion to their quanta. Neither gets
// ahead by as much as a round, plus a packet for each.
pub spec fn shares_fairly(history: [PacketEvent], classes: [TrafficClass]) -> Bool {
  every a, ahead in classes {
    every b, behind in classes {
      if ahead.service is :round_robin(quantum_a) and behind.service is :round_robin(quantum_b) {
        every end in 0..=history.size {
          every first in 0..=end {
            if stays_busy(history, a, first, end) and stays_busy(history, b, first, end) {
              (bytes_sent(history[first..end], a) - quantum_a - max_packet_bytes) * quantum_b
                < (bytes_sent(history[first..end], b) + max_packet_bytes) * quantum_a
            }
          }
        }
      }
    }
  }
}
