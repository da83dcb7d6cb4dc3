// The terms that the rules are claimed in. Each is worked out from the events that a watcher sees.

import ./journal { PacketEvent }
import /scenario { Flow }

// Whether a copy of that part of the flow has been delivered by the deadline.
pub spec fn has_arrived(
  history: [PacketEvent],
  flow: Flow,
  number: Int,
  deadline: Duration,
) -> Bool {
  any event in history {
    event.stage is :delivered
      and event.packet.flow == flow
      and event.packet.number == number
      and event.at <= deadline
  }
}
