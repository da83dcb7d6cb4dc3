// What the caller supplies: the links, the classes and the traffic.

import ./traffic/segments

// The largest packet, with its headers, as on Ethernet.
pub const max_packet_bytes = 1500

// Each kind of number has its own type, since that's the name C is given when one is out of range.
pub type PacketBytes = Int where 1 <= it <= max_packet_bytes
pub type LinkSpeed = Size where it >= 1
pub type QueueLimit = Size where it >= 1
pub type Quantum = Size where it >= 1
pub type ProbeCount = Size where it >= 1
pub type TransferBytes = Size where it >= 1
pub type Seed = u64
pub type CallBudget = Int where it >= 0
pub type Rank = Int where it >= 0

// A century, which is far enough below a Duration's limit that sums of times are exact.
pub const max_time = 876_600h

// A length of time, or a moment counted from the start of the simulation. C gives it in
// microseconds.
pub type Time = Duration where 0s <= it <= max_time
pub type Interval = Time where it > 0s

// From `start` up to, but not including, `start + duration`.
pub data Outage { start: Time, duration: Time }

pub data Link {
  bits_per_second: LinkSpeed,
  // How long a packet travels after its last bit is sent. A reply takes as long to come back.
  delay: Time,
  // They can be in any order, and can overlap.
  outages: List<Outage> = [],
  // How many bits a second the calls in progress may need while this link is in use. Without one,
  // every call is admitted.
  call_budget: CallBudget? = none,
}

pub type LinkName = main | standby

// The router probes the main link at time 0 and after each interval, whichever link it's using. A
// probe succeeds if the link stays up for its round trip, and otherwise fails after `timeout`.
pub data Probing {
  interval: Interval,
  // It can't be longer than the interval, or the verdicts could come out of order. Nor can it be
  // shorter than the main link's round trip, which is twice its delay.
  timeout: Time,
  // How many probes in a row have to fail before traffic moves to the standby link.
  failures_to_leave: ProbeCount,
  // How many in a row have to succeed before it moves back.
  successes_to_return: ProbeCount,
}

// A rehearsal, which keeps traffic on the standby link from `start` up to, but not including,
// `start + duration`. Traffic then returns as soon as the latest probes are the required run of
// successes. One of no length does nothing.
pub data Drill { start: Time, duration: Time }

pub const no_drill = Drill { start: 0s, duration: 0s }

pub fn Drill.covers(self, time: Duration) -> Bool { @start <= time < @start + @duration }

// How a class gets its turn on the line.
pub type Service =
  // Goes first, within the allowance. Of two priority classes, the one that's listed first wins.
  | priority
  // Deficit round robin. The number is the quantum: the bytes that the class earns in each round.
  // It isn't a rate, and README.md says how large it may be.
  | round_robin(Quantum)

// Priority traffic earns nothing in the round robin.
pub spec fn Service.quantum(self) -> Int {
  if self is :round_robin(bytes) { bytes } else { 0 }
}

pub data TrafficClass {
  service: Service,
  // How many packets can wait. One that finds the queue full is dropped.
  queue_limit: QueueLimit,
}

// What all the priority classes together may send while another class waits: in any stretch of
// time, the burst plus the rate for that long.
pub data Allowance { bits_per_second: Size, burst_bytes: Size }

// A caller hangs up at the first moment when gaps cover `silence` of the window that ends then. The
// silence can't be longer than the window.
pub data Patience { silence: Interval, window: Interval }

// A steady stream of speech, which is never sent again and never slows down.
pub data Call {
  // A position in the scenario's classes.
  traffic_class: Size,
  start: Time,
  // It's rounded up to a whole number of packets.
  duration: Time,
  // Including headers. G.711 sends 200 bytes every 20 ms, and G.729 sends 60.
  packet_bytes: PacketBytes,
  packet_interval: Interval,
  // Each packet is played this long after a phone without jitter would offer it. One that arrives
  // later isn't heard.
  playout_delay: Time,
  // Each packet is offered late by a time that's drawn evenly from 0 to this, including both. It
  // has to be less than the packet interval.
  jitter: Time = 0s,
  // Calls of higher rank have the first claim on a budget. It changes nothing in the queues.
  rank: Rank = 0,
  // Without one, the caller never hangs up.
  patience: Patience? = none,
}

pub fn Call.packet_count(self) -> Size {
  claim 0 <= result * @packet_interval.micros() - @duration.micros() < @packet_interval.micros()

  @duration.micros().ceil_div(@packet_interval.micros())
}

// How much of a budget it takes, in bits a second.
pub fn Call.need(self) -> Size {
  spec interval = @packet_interval.micros()
  claim (result - 1) * interval < @packet_bytes * 8_000_000 <= result * interval

  (@packet_bytes * 8 * 1s.micros()).ceil_div(@packet_interval.micros())
}

pub fn Call.spoken_at(self, number: Size) -> Duration { @start + @packet_interval * number }

// The end of its duration, rounded up to whole packets.
pub fn Call.end(self) -> Duration {
  claim result.micros() == @start.micros() + @packet_count() * @packet_interval.micros()

  @spoken_at(@packet_count())
}

pub fn Call.played_at(self, number: Size) -> Duration {
  claim if number <= @packet_count() {
    result.micros()
      == @start.micros() + number * @packet_interval.micros() + @playout_delay.micros()
  }

  @spoken_at(number) + @playout_delay
}

// Bytes that all have to arrive, as over TCP. A teller's request is a small one, and a backup is a
// large one.
pub data Transfer {
  // A position in the scenario's classes.
  traffic_class: Size,
  start: Time,
  // Not including headers, which add 40 bytes to each 1,460.
  bytes: TransferBytes,
}

pub data Scenario {
  main: Link,
  standby: Link,
  probing: Probing,
  classes: List<TrafficClass>,
  // The main link's. Unless the standby link has its own, both share this one and its credit.
  priority_allowance: Allowance,
  calls: List<Call> = [],
  transfers: List<Transfer> = [],
  // It decides how late each packet is, in the calls that have jitter.
  seed: Seed = 0,
  // With this, each link has its own credit, which builds up whether or not the link is in use.
  standby_allowance: Allowance? = none,
  // If it's left zeroed, there's no drill.
  drill: Drill = no_drill,
}

pub spec fn Scenario.allowance_on(self, link: LinkName) -> Allowance {
  if link is :main { @priority_allowance } else { @standby_allowance else @priority_allowance }
}

// A call or a transfer, by its position in the scenario.
pub type Flow = call(Size) | transfer(Size)

// Why a scenario was refused.
pub type Problem =
  | probe_timeout_too_long
  | unknown_class(Flow)
  // This priority traffic could never be sent while others wait, and would block its queue.
  | packet_over_burst(Flow)
  // This call's jitter isn't less than its packet interval.
  | jitter_too_long(Flow)
  // This call's patience has a silence that's longer than its window.
  | silence_over_window(Flow)
  // The timeout is shorter than the main link's round trip, so no probe could ever succeed.
  | probe_timeout_too_short

// Says what's wrong, in words for the person who wrote the scenario.
export fn Problem.message(self) -> Text {
  match self {
    :probe_timeout_too_long => "the probes' timeout is longer than their interval"
    :unknown_class(flow) => "{flow.label()} has a class that isn't in the scenario"
    :packet_over_burst(flow) => "{flow.label()} has packets larger than the priority burst"
    :jitter_too_long(flow) => "{flow.label()} has a jitter that isn't less than its packet interval"
    :silence_over_window(flow) => "{flow.label()} has a patience with more silence than its window"
    :probe_timeout_too_short => {
      "the probes' timeout is shorter than the main link's round trip, so "
        + "no probe could ever succeed"
    }
  }
}

fn Flow.label(self) -> Text {
  match self {
    :call(index) => "call {index}"
    :transfer(index) => "transfer {index}"
  }
}

pub spec fn Scenario.is_valid(self) -> Bool {
  @main.delay * 2 <= @probing.timeout <= @probing.interval
    and every call in @calls { @can_carry(call.traffic_class, call.packet_bytes) }
    and every call in @calls { call.jitter < call.packet_interval }
    and every call in @calls {
      if call.patience is some(patience) { patience.silence <= patience.window }
    }
    and every transfer in @transfers {
      @can_carry(transfer.traffic_class, min(transfer.bytes + 40, 1500))
    }
}

spec fn Scenario.can_carry(self, traffic_class: Size, bytes: Int) -> Bool {
  @classes.get(traffic_class) is some(class)
    and if class.service is :priority {
      bytes <= @allowance_on(:main).burst_bytes and bytes <= @allowance_on(:standby).burst_bytes
    }
}

// Whether that's really wrong with the scenario, and with the very flow that it names.
pub spec fn Scenario.has_problem(self, problem: Problem) -> Bool {
  match problem {
    :probe_timeout_too_long => @probing.timeout > @probing.interval
    :unknown_class(flow) => @needs_of(flow) is some((class, _)) and class >= @classes.size
    :packet_over_burst(flow) => {
      @needs_of(flow) is some((class, bytes))
        and class < @classes.size
        and not @can_carry(class, bytes)
    }
    :jitter_too_long(flow) => {
      flow is :call(index)
        and @calls.get(index) is some(call)
        and call.jitter >= call.packet_interval
    }
    :silence_over_window(flow) => {
      flow is :call(index)
        and @calls.get(index)?.patience is some(patience)
        and patience.silence > patience.window
    }
    :probe_timeout_too_short => @probing.timeout < @main.delay * 2
  }
}

// A flow's class, and the size of its largest packet.
spec fn Scenario.needs_of(self, flow: Flow) -> (Size, Int)? {
  match flow {
    :call(index) => @calls.get(index).map(call => (call.traffic_class, Int(call.packet_bytes)))
    :transfer(index) => {
      @transfers.get(index).map(each => (each.traffic_class, min(each.bytes + 40, 1500)))
    }
  }
}

pub fn Scenario.validate(self) {
  claim succeeds == @is_valid()
  claim if fails problem { @has_problem(problem) }

  // A short timeout is reported only if nothing else is wrong.
  claim if fails problem and problem is :probe_timeout_too_short {
    Scenario { ..self, main: Link { ..@main, delay: 0s } }.is_valid()
  }

  if @probing.timeout > @probing.interval { fail Problem.probe_timeout_too_long }
  for index, call in @calls {
    @validate_flow(:call(index), call.traffic_class, call.packet_bytes)
    if call.jitter >= call.packet_interval { fail Problem.jitter_too_long(:call(index)) }
    if call.patience is some(patience) and patience.silence > patience.window {
      fail Problem.silence_over_window(:call(index))
    }
  }

  for index, transfer in @transfers {
    @validate_flow(
      :transfer(index),
      transfer.traffic_class,
      segments.packet_bytes(transfer.bytes, 0),
    )
  }

  if @probing.timeout < @main.delay * 2 { fail Problem.probe_timeout_too_short }
}

fn Scenario.validate_flow(self, flow: Flow, traffic_class: Size, largest: PacketBytes) {
  class = @classes.get(traffic_class) else fail Problem.unknown_class(flow)
  is_over_burst = largest > @priority_allowance.burst_bytes
    or (@standby_allowance is some(standby) and largest > standby.burst_bytes)
  if class.service is :priority and is_over_burst { fail Problem.packet_over_burst(flow) }
}
