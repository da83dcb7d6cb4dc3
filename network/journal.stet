// Keeps what has happened to packets until a watcher has been told.

import ./packet { Packet }
import /scenario { LinkName }

// A packet is first queued or dropped. Once it has been sent, it's delivered or dropped.
pub type Stage = queued | dropped_by_queue | sent(LinkName) | delivered | dropped_by_outage

pub data PacketEvent { at: Duration, packet: Packet, stage: Stage }

pub type Journal {
  pub readonly unreported: List<PacketEvent> = [],
  pub readonly reported: ProofOnly<List<PacketEvent>> = proof_only([]),
  // Everything since time 0, which is what the simulation's rules are claimed of.
  pub readonly history: ProofOnly<List<PacketEvent>> = proof_only([]),
}
  claim @history == @reported + @unreported

pub fn Journal.new() -> Journal { Journal {} }

pub fn Journal.note(edit self, at: Duration, packet: Packet, stage: Stage) {
  event = PacketEvent { at, packet, stage }
  @unreported.push(event)
  @history = proof_only(@history + [event])
}

pub fn Journal.mark_reported(edit self) {
  @unreported.clear()
  @reported = proof_only(@history)
}
