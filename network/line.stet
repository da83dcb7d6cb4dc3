// The branch's connection. One set of queues feeds whichever link is in use, a packet at a time.

part proofs/line

import ./bucket { Bucket, Buckets, earns_its_rate }
import ./history {
  Links, bytes_ahead, bytes_sent, count_at, goes_ahead, keeps_to_allowance, others_wait,
  shares_fairly, stays_busy, waiting,
}
import ./journal { Journal, PacketEvent }
import ./packet { Packet }
import ./scheduler { Scheduler, leads_are_small }
import ./wire { Wire, is_down, is_sending_time }
import /scenario { Allowance, Link, LinkName, Time, TrafficClass, max_time }

// Where a class's packets are. `offered` is the sum of the others.
pub data PacketCounts {
  offered: Int,
  delivered: Int,
  dropped_by_queue: Int,
  dropped_by_outage: Int,
  queued: Int,
  // Being sent, or on the way. One that an outage catches counts until it would have arrived.
  in_flight: Int,
}

pub data Flight { packet: Packet, link: LinkName, ends_at: Duration, is_lost: Bool }

data Tally {
  offered: Size = 0,
  delivered: Size = 0,
  dropped_by_queue: Size = 0,
  dropped_by_outage: Size = 0,
}

// A link never reorders its packets, so the first flight is the next to end.
data Route { wire: Wire, flights: Deque<Flight> = Deque() }

pub type Line {
  scheduler: Scheduler,
  main: Route,
  standby: Route,
  // When the last bit of the latest packet leaves.
  busy_until: Duration = 0s,
  tallies: List<Tally>,
  pub readonly journal: Journal = Journal(),
  pub readonly classes: ProofOnly<List<TrafficClass>>,
}
  // The scenario's settings never change.
  claim every method {
    @classes == old @classes
      and @allowances() == (old self).allowances()
      and @wire(:main).link == old @wire(:main).link
      and @wire(:standby).link == old @wire(:standby).link
  }
  claim @scheduler.has_classes(@classes) and @tallies.size == @scheduler.class_count()
  claim every method except [send] { @busy_until == old @busy_until }
  // No packet goes missing.
  claim every class, tally in @tallies {
    tally.offered
      == tally.delivered
        + tally.dropped_by_queue
        + tally.dropped_by_outage
        + @scheduler.queued(class)
        + @main.in_flight(class)
        + @standby.in_flight(class)
  }
  // The queues and the tallies agree with the history.
  claim every class, tally in @tallies {
    @scheduler.queued(class) == waiting(@journal.history, class)
      and tally.offered == count_at(@journal.history, class, :queued) + tally.dropped_by_queue
      and tally.dropped_by_queue == count_at(@journal.history, class, :dropped_by_queue)
      and tally.delivered == count_at(@journal.history, class, :delivered)
      and tally.dropped_by_outage == count_at(@journal.history, class, :dropped_by_outage)
  }
  // The rules on the allowances and on fair shares, each with the fact that keeps it true.
  claim all_pay(@scheduler.buckets, @journal.history, @classes)
  claim shares_fairly(@journal.history, @classes)
  claim leads_cover(@scheduler, @journal.history, @classes)

pub fn Line.new(
  main: Link,
  standby: Link,
  classes: [TrafficClass],
  allowance: Allowance,
  standby_allowance: Allowance?,
) -> Line {
  claim result.classes == classes
    and result.allowances() == (allowance, standby_allowance)
    and result.journal.history.is_empty()

  Line {
    scheduler: Scheduler(classes, allowance, standby_allowance),
    main: Route { wire: Wire(main) },
    standby: Route { wire: Wire(standby) },
    tallies: List.filled(classes.size, Tally {}),
    classes: proof_only(classes),
  }
}

pub spec fn Line.allowances(self) -> (Allowance, Allowance?) { @scheduler.buckets.allowances() }

pub spec fn Line.latest(self) -> Duration { latest(@journal.history) }

pub fn Line.wire(self, link: LinkName) -> read Wire {
  if link is :main { @main.wire } else { @standby.wire }
}

// Returns false if the packet is dropped, because its queue is full.
pub fn Line.offer(edit self, packet: Packet) -> Bool {
  proved require @latest() <= packet.offered_at <= max_time

  claim every class, tally in @tallies {
    tally.offered == (old @tallies)[class].offered + Int(class == packet.traffic_class)
  }

  claim @has_noted(old self, PacketEvent {
    at: packet.offered_at,
    packet,
    stage: if result { :queued } else { :dropped_by_queue },
  })

  spec before = self
  is_queued = @scheduler.enqueue(packet)
  edit tally = @tallies[packet.traffic_class]
  tally.offered += 1
  if not is_queued { tally.dropped_by_queue += 1 }
  @journal.note(packet.offered_at, packet, if is_queued { :queued } else { :dropped_by_queue })
  proof stays_within_allowances(
    before.scheduler.buckets, @scheduler.buckets, @journal.history, @classes,
  )
  proof stays_fair(before.scheduler, @scheduler, @journal.history, @classes)
  is_queued
}

// Returns when the next packet can leave, or none if no packet waits.
pub fn Line.next_send(self, now: Time) -> Duration? {
  if @scheduler.is_empty() { none } else { max(now, @busy_until) }
}

// Starts to send the packet whose turn it is, and returns it.
pub fn Line.send(edit self, link: LinkName, now: Time) -> Packet {
  require @next_send(now) == now
  proved require @latest() <= now

  claim @has_noted(old self, PacketEvent { at: now, packet: result, stage: :sent(link) })

  // One packet is sent at a time, at the link's speed.
  claim old @busy_until <= now
    and is_sending_time(@wire(link).link, result.bytes, @busy_until - now)

  // The packet takes that link's delay, and is lost just if that link is down on the way.
  claim (if link is :main { @main } else { @standby }).flights.last() is some(flight)
    and flight.packet == result
    and flight.link == link
    and flight.ends_at == @busy_until + @wire(link).link.delay
    and flight.is_lost == is_down(@wire(link).link.outages, now, flight.ends_at)

  spec before = self
  packet = @scheduler.dequeue(link, now) else panic("next_send found a packet")
  edit route = if link is :main { @main } else { @standby }
  @busy_until = now + route.wire.transmit(packet.bytes)
  ends_at = @busy_until + route.wire.delay
  is_lost = not route.wire.stays_up(now, ends_at)
  route.flights.push_back(Flight { packet, link, ends_at, is_lost })
  @journal.note(now, packet, :sent(link))
  prove before.scheduler.others_wait() == others_wait(before.journal.history, @classes)
  proof stays_within_allowances(
    before.scheduler.buckets, @scheduler.buckets, @journal.history, @classes,
  )

  // This step makes the search much shorter.
  prove every class in 0..@classes.size {
    bytes_sent(@journal.history[before.journal.history.size..], class)
      == if class == packet.traffic_class { packet.bytes } else { 0 }
  }

  proof stays_fair(before.scheduler, @scheduler, @journal.history, @classes)
  packet
}

// Returns the flight that ends next, on either link.
pub fn Line.next_landing(self) -> Flight? {
  on_main = @main.flights.first() else return @standby.flights.first()
  on_standby = @standby.flights.first() else return on_main
  if on_standby.ends_at < on_main.ends_at { on_standby } else { on_main }
}

// Ends the first flight on a link, which has to have one.
pub fn Line.land(edit self, link: LinkName, now: Time) -> Flight {
  proved require @latest() <= now

  claim result == (if link is :main { old @main } else { old @standby }).flights.first()
  claim @has_noted(old self, PacketEvent {
    at: now,
    packet: result.packet,
    stage: if result.is_lost { :dropped_by_outage } else { :delivered },
  })

  edit route = if link is :main { @main } else { @standby }
  flight = route.flights.pop_front() else panic("next_landing found a flight on this link")
  edit tally = @tallies[flight.packet.traffic_class]
  if flight.is_lost { tally.dropped_by_outage += 1 } else { tally.delivered += 1 }
  @journal.note(now, flight.packet, if flight.is_lost { :dropped_by_outage } else { :delivered })
  proof stays_within_allowances(@scheduler.buckets, @scheduler.buckets, @journal.history, @classes)
  proof stays_fair(@scheduler, @scheduler, @journal.history, @classes)
  flight
}

pub fn Line.mark_reported(edit self) {
  claim @journal.history == old @journal.history and @journal.reported == @journal.history

  @journal.mark_reported()
}

pub spec fn Line.has_noted(self, before: Line, event: PacketEvent) -> Bool {
  @journal.history == before.journal.history + [event]
    and @journal.reported == before.journal.reported
}

// Returns none if there's no such class.
pub fn Line.counts(self, class: Size) -> PacketCounts? {
  claim (result is none) == (class >= @tallies.size)
  claim if result is some(counts) {
    counts.add_up() and counts.agree_with(@journal.history, class)
  }

  tally = try @tallies.get(class)
  PacketCounts {
    offered: tally.offered,
    delivered: tally.delivered,
    dropped_by_queue: tally.dropped_by_queue,
    dropped_by_outage: tally.dropped_by_outage,
    queued: @scheduler.queued(class),
    in_flight: @main.in_flight(class) + @standby.in_flight(class),
  }
}

pub spec fn PacketCounts.add_up(self) -> Bool {
  @offered == @delivered + @dropped_by_queue + @dropped_by_outage + @queued + @in_flight
}

pub spec fn PacketCounts.agree_with(self, history: [PacketEvent], class: Int) -> Bool {
  @offered == count_at(history, class, :queued) + @dropped_by_queue
    and @dropped_by_queue == count_at(history, class, :dropped_by_queue)
    and @delivered == count_at(history, class, :delivered)
    and @dropped_by_outage == count_at(history, class, :dropped_by_outage)
    and @queued == waiting(history, class)
}

// Whether the line could be sending a packet that waits, before `time`.
pub spec fn Line.idles_before(self, time: Duration) -> Bool {
  @busy_until < time and any class in 0..@classes.size { waiting(@journal.history, class) > 0 }
}

fn Route.in_flight(self, class: Int) -> Int {
  @flights.count(flight => flight.packet.traffic_class == class)
}

spec fn latest(history: [PacketEvent]) -> Duration { history.last()?.at else 0s }
