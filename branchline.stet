// Simulates calls and transfers that share a branch office's connection, one packet at a time.

part proofs/branchline

import ./agenda { Agenda }
import ./delays { Delays, Histogram }
import ./network/history { has_arrived, keeps_to_allowance, shares_fairly }
import ./network/journal { PacketEvent }
import ./network/line { Line, PacketCounts }
import ./network/packet { Packet }
import ./network/prober { Prober, Switch, is_up_to_date }
import ./scenario { Call, LinkName, Problem, Scenario, Seed, Time, max_time }
import ./traffic/connection { Connection, TransferReport }
import ./traffic/listener { CallReport, CallTotals, Listener, gaps_explain_outcome }
import ./traffic/outcome { OutcomeReport }
import ./traffic/phone
import ./traffic/segments
import ./traffic/sender { Ack }
import ./traffic/switchboard { Place, Switchboard, total_need }

pub data ClassReport {
  packets: PacketCounts,
  // It covers the delivered packets, and is none until there is one.
  delays: Delays?,
}

type Event =
  // A call's position, and the number of its next packet.
  | call_speaks(Size, Size)
  // Each of these begins with a transfer's position.
  | transfer_starts(Size)
  | ack_arrives(Size, Ack)

// A scenario that has been run up to some time. The same scenario always gives the same results.
pub type Simulation {
  clock: Time = 0s,
  agenda: Agenda<Event>,
  // When to look at each transfer's deadline, by the transfer's position.
  alarms: Agenda<Size>,
  // When each call that hasn't ended may next start or end, by the call's position.
  reviews: Agenda<Size>,
  line: Line,
  prober: Prober,
  seed: Seed,
  switchboard: Switchboard,
  listeners: List<Listener>,
  connections: List<Connection>,
  // One for each class.
  histograms: List<Histogram>,
  scenario: ProofOnly<Scenario>,
}
  // These are bookkeeping, from proofs/branchline.stet. The rules that users rely on follow them.
  claim every method { @scenario == old @scenario }
  claim @parts_match_scenario()
  claim @parts_keep_time()
  claim @has_timely_reviews()

  // Each packet has gone by the link that the probes and the drill had chosen at that moment.
  claim every event in @history() {
    if event.stage is :sent(link) {
      0s <= event.at <= @clock and link == @prober.plan.link_at(event.at)
    }
  }
  // No packet begins to be sent on the main link during a drill.
  claim every event in @history() {
    drill = @scenario.drill
    if drill.start <= event.at < drill.start + drill.duration { event.stage is not :sent(:main) }
  }
  // While others wait, the priority traffic on a link never exceeds that link's allowance.
  claim every link: LinkName {
    keeps_to_allowance(@history(), @scenario.classes, :only(link), @scenario.allowance_on(link))
  }
  // Links that share an allowance keep to it together.
  claim if @scenario.standby_allowance is none {
    keeps_to_allowance(@history(), @scenario.classes, :both, @scenario.priority_allowance)
  }
  // Busy classes share the rest in proportion to their quanta.
  claim shares_fairly(@history(), @scenario.classes)
  // A caller has heard just the packets that were delivered in time to be played.
  claim every index, listener in @listeners {
    every number: Size {
      listener.has_heard(number)
        == has_arrived(@history(), :call(index), number, listener.call.played_at(number))
    }
  }
  // Once a call has ended, its outcome never changes.
  claim every method {
    every index, booking in old @switchboard.bookings {
      booking.outcome is :not_started | :in_progress
        or @switchboard.outcome(index) == booking.outcome
    }
  }
  // Calls start, complete and hang up on time.
  claim every index, listener in @listeners {
    listener.bears_out(@switchboard.bookings[index].outcome, @clock)
  }
  // A transfer has received just the segments that were delivered.
  claim every index, connection in @connections {
    every segment: Size {
      connection.has(segment) == has_arrived(@history(), :transfer(index), segment, max_time)
    }
  }

// All that has happened to packets since time 0.
pub spec fn Simulation.history(self) -> [PacketEvent] { @line.journal.history }

// The part of the history that has been passed to a watcher.
pub spec fn Simulation.reported(self) -> [PacketEvent] { @line.journal.reported }

// Starts at time 0, on the main link. It keeps nothing that the scenario points to.
export fn Simulation.new(scenario: Scenario) -> Simulation fails Problem {
  claim succeeds == scenario.is_valid()
  claim if fails problem { scenario.has_problem(problem) }
  claim if succeeds { result.history().is_empty() and result.reported().is_empty() }
  claim if succeeds { result.scenario == scenario and result.now() == 0s }

  scenario.validate()

  line = Line(
    scenario.main, scenario.standby, scenario.classes, scenario.priority_allowance,
    scenario.standby_allowance,
  )
  var simulation = Simulation {
    agenda: Agenda.new(),
    alarms: Agenda.new(),
    reviews: first_reviews(scenario.calls),
    prober: Prober(scenario.probing, scenario.drill, line.wire(:main)),
    line,
    seed: scenario.seed,
    switchboard: Switchboard(scenario),
    listeners: scenario.calls.map(call => Listener(call)),
    connections: scenario.transfers.map(transfer => Connection(transfer)),
    histograms: List.filled(scenario.classes.size, Histogram()),
    scenario: proof_only(scenario),
  }

  for index in 0..scenario.calls.size { simulation.plan_speech(index, 0) }
  for index, transfer in scenario.transfers {
    simulation.agenda.add(transfer.start, :transfer_starts(index))
  }

  simulation
}

fn first_reviews(calls: [Call]) -> Agenda<Size> {
  claim result.has_nothing_before(0s)
  claim every at: Duration {
    every index: Size { result.has(at, index) == (calls.get(index)?.start == at) }
  }

  var reviews = Agenda<Size>.new()
  for position, call in calls {
    invariant reviews.has_nothing_before(0s)

    reviews.add(call.start, position)
  }

  reviews
}

// Simulates everything up to and including `end`, and does nothing if that has been done already.
// Running in several steps gives the same results as running in one.
export fn Simulation.run_until(edit self, end: Time) {
  claim if end >= old @clock { @has_run_until(end) }

  @watch_until(end, _ => {})
}

// Like `run_until`, and also tells `watch` all that happens to each packet, in order. `watch` must
// not use the simulation.
export fn Simulation.watch_until(edit self, end: Time, watch: fn(PacketEvent)) {
  claim if end >= old @clock { @has_run_until(end) }

  while @step(end) {
    invariant @clock <= max(old @clock, end)  // Without this, the proof takes a long search.

    for event in @line.journal.unreported { watch(event) }
    @line.mark_reported()
  }

  @clock = max(@clock, end)
  proof is_up_to_date(@prober, @clock)
}

// Traffic has moved just when the scenario's probes and drill say so, no packet is left waiting
// for a line that's free, the calls fit, and no call's start or end is overdue.
pub spec fn Simulation.has_run_until(self, end: Time) -> Bool {
  @now() == end
    and @active_link() == @prober.plan.link_at(end)
    and @switches() == @prober.plan.switches_by(end)
    and not @line.idles_before(end + 1us)
    and @keeps_to_budget()
    and every index, listener in @listeners {
      listener.bears_out(@switchboard.outcome(index), end + 1us)
    }
}

// Whether the calls in progress need no more than the budget of the link in use.
pub spec fn Simulation.keeps_to_budget(self) -> Bool {
  link = if @active_link() is :main { @scenario.main } else { @scenario.standby }
  if link.call_budget is some(budget) { total_need(@switchboard.bookings) <= budget }
}

export fn Simulation.now(self) -> Duration { @clock }

// The link that packets are being sent on.
export fn Simulation.active_link(self) -> LinkName { @prober.failover.link }

// Every move between the links so far, oldest first.
export fn Simulation.switches(self) -> List<Switch> { @prober.switches }

// Returns the totals since time 0, or none if there's no such class.
export fn Simulation.class_report(self, index: Size) -> ClassReport? {
  claim (result is none) == (index >= @scenario.classes.size)

  // No packet goes missing.
  claim if result is some(report) { report.packets.add_up() }
  claim if result is some(report) { report.packets.agree_with(@history(), index) }

  ClassReport { packets: try @line.counts(index), delays: @histograms[index].summary() }
}

// Returns none if there's no such call. It lists every gap so far, so read `call_totals` instead at
// every step.
export fn Simulation.call_report(self, index: Size) -> CallReport? {
  claim (result is none) == (index >= @scenario.calls.size)
  claim if result is some(report) { @listeners[index].is_described_by(report, @clock) }
  claim if result is some(report) { report.outcome == @switchboard.outcome(index) }

  // A caller has hung up just when the reported gaps say so.
  claim if result is some(report) { report.follows_patience(@scenario.calls[index], @clock) }

  report = (try @listeners.get(index)).report(@clock, @switchboard.outcome(index))
  proof gaps_explain_outcome(@listeners[index], report, @clock)
  report
}

// The call's report without its list of gaps, or none if there's no such call. It's cheap enough to
// read at every step, however many gaps there are.
export fn Simulation.call_totals(self, index: Size) -> CallTotals? {
  claim result == @call_report(index).map(report => report.totals())
  claim never allocates

  (try @listeners.get(index)).totals(@clock, @switchboard.outcome(index))
}

// Counts the scenario's calls by their outcomes so far. It's cheap enough to read at every step,
// however many calls there are.
export fn Simulation.outcome_report(self) -> OutcomeReport {
  claim result.agrees_with(@switchboard.bookings.map(booking => booking.outcome))

  @switchboard.counts
}

// Returns none if there's no such transfer.
export fn Simulation.transfer_report(self, index: Size) -> TransferReport? {
  // A transfer never counts more bytes than it has, and is finished just when it has them all.
  claim (result is none) == (index >= @connections.size)
  claim if result is some(report) {
    report.bytes_delivered <= @connections[index].transfer.bytes
      and (report.duration is not none)
        == (report.bytes_delivered == @connections[index].transfer.bytes)
  }

  claim if result is some(report) { @connections[index].has_just(report.bytes_delivered) }

  (try @connections.get(index)).report()
}

// The time that stands for "never" when there's no work of some kind. No run gets that far.
const not_due = max_time + 1us

// Does the next thing that's due by `end`, or returns false if there's none.
fn Simulation.step(edit self, end: Time) -> Bool {
  claim if result {
    @clock <= end
  } else {
    identical(self, old self)
      and end < @prober.next_time()
      and @reviews.has_nothing_before(end + 1us)
  }

  // Time never passes while a packet waits and the line is free.
  claim if @clock > old @clock { not (old @line).idles_before(@clock) }
  claim if not result and end >= @clock { not @line.idles_before(end + 1us) }

  // Nor does it pass while the calls are over the budget.
  claim if @clock > old @clock or (not result and end >= @clock) { (old self).keeps_to_budget() }

  // When each kind of work is next due.
  landing = @line.next_landing()
  landing_at = landing?.ends_at else not_due
  prober_at = @prober.next_time()
  review_at = @reviews.next_time() else not_due
  budget_at = if @switchboard.fits(@active_link()) { not_due } else { @clock }
  event_at = @agenda.next_time() else not_due
  alarm_at = @alarms.next_time() else not_due
  send_at = @line.next_send(@clock) else not_due

  times = [landing_at, prober_at, review_at, budget_at, event_at, alarm_at, send_at]
  at = times.min() else not_due
  if at > end { return false }
  if at < @clock { panic("nothing is planned for the past") }
  @clock = at

  // These branches are the order within one microsecond.
  if landing is some(flight) and flight.ends_at == at {
    @arrive(flight.link)
  } else if prober_at == at {
    @prober.advance(@line.wire(:main))
  } else if review_at == at {
    @review_next_call()
  } else if budget_at == at {
    // This microsecond's calls have all started or ended, and no phone has spoken yet.
    @switchboard.apply_budget(@active_link(), @clock)
  } else if event_at == at {
    @handle(@agenda.pop() else panic("next_time found an event"))
  } else if alarm_at == at {
    // This microsecond's replies have all come, so a sender may now time out.
    @check_deadline(@alarms.pop() else panic("next_time found an alarm"))
  } else {
    // Sending is last, so that it chooses among all that has been offered.
    proof is_up_to_date(@prober, @clock)
    _ = @line.send(@active_link(), @clock)
  }

  true
}

fn Simulation.handle(edit self, event: Event) {
  // No phone speaks until the budget has been applied.
  proved require @keeps_to_budget()

  match event {
    :call_speaks(index, number) => @speak(index, number)
    :transfer_starts(index) => @fill_window(index)
    :ack_arrives(index, ack) => @acknowledge(index, ack)
  }
}

fn Simulation.arrive(edit self, link: LinkName) {
  flight = @line.land(link, @clock)
  packet = flight.packet
  if flight.is_lost { return }
  @histograms[packet.traffic_class].add(@clock - packet.offered_at)

  match packet.flow {
    :call(index) => @listeners[index].receive(packet.number, @clock)
    :transfer(index) => {
      ack = @connections[index].receive(packet, @clock)

      // The reply goes back by the link that the packet came on.
      wire = @line.wire(link)
      back_at = @clock + wire.delay
      if wire.stays_up(@clock, back_at) { @agenda.add(back_at, :ack_arrives(index, ack)) }
    }
  }
}

// Starts or ends the call whose review is due, and plans its next one.
fn Simulation.review_next_call(edit self) {
  proved require @reviews.next_time() == @clock

  index = @reviews.pop() else panic("next_time found a review")
  if @switchboard.outcome(index) is :not_started { @switchboard.start(index) }
  if @switchboard.outcome(index) is not :in_progress { return }  // It was blocked or cut.

  end = @listeners[index].call.end()
  if @clock == end {
    @switchboard.complete(index, @clock)
    return
  }

  next = min(end, @listeners[index].earliest_hang_up(@clock) else end)
  if next == @clock { @switchboard.hang_up(index, @clock) } else { @reviews.add(next, index) }
}

fn Simulation.plan_speech(edit self, index: Size, number: Size) {
  call = @listeners[index].call
  if number < call.packet_count() {
    @agenda.add(phone.offer_time(call, @seed, index, number), :call_speaks(index, number))
  }
}

fn Simulation.speak(edit self, index: Size, number: Size) {
  if @switchboard.outcome(index) is not :in_progress { return }

  call = @listeners[index].call
  _ = @line.offer(Packet {
    flow: :call(index),
    number,
    serial: number,
    traffic_class: call.traffic_class,
    bytes: call.packet_bytes,
    offered_at: @clock,
  })

  @plan_speech(index, number + 1)
}

// Offers all that the transfer's window allows. As on a real network, the sender isn't told when a
// queue drops a packet.
fn Simulation.fill_window(edit self, index: Size) {
  transfer = @connections[index].transfer
  while @connections[index].sender.send(@clock) is some(transmission) {
    _ = @line.offer(Packet {
      flow: :transfer(index),
      number: transmission.segment,
      serial: transmission.serial,
      traffic_class: transfer.traffic_class,
      bytes: segments.packet_bytes(transfer.bytes, transmission.segment),
      offered_at: @clock,
    })
  }

  @set_alarm(index)
}

fn Simulation.acknowledge(edit self, index: Size, ack: Ack) {
  @connections[index].sender.acknowledge(ack, @clock)
  @fill_window(index)
}

// The deadline moves with every acknowledgment, nearly always later. So an alarm that's early is
// left as it is, and set again when it rings.
fn Simulation.set_alarm(edit self, index: Size) {
  edit connection = @connections[index]
  deadline = connection.sender.deadline else return
  if connection.alarm is some(alarm) and alarm <= deadline { return }
  connection.alarm = deadline
  @alarms.add(deadline, index)
}

fn Simulation.check_deadline(edit self, index: Size) {
  // A sender only gives up once it has heard every reply that comes by now.
  proved require if @agenda.next_time() is some(next) { next > @clock }
  proved require if @line.next_landing() is some(flight) { flight.ends_at > @clock }

  edit connection = @connections[index]
  if connection.alarm != @clock { return }  // An earlier alarm has replaced this one.
  connection.alarm = none
  if connection.sender.deadline == @clock { connection.sender.time_out() }
  @fill_window(index)
}
