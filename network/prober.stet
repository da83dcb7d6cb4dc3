// Probes the main link on schedule, and has the failover choose a link as each probe ends, and at
// each edge of the drill: its start and its end.

part proofs/prober

import ./failover { Failover }
import ./probe_plan { ProbePlan }
import ./wire { Wire, is_down }
import /scenario { Drill, LinkName, Probing, Time, max_time, no_drill }

// Traffic moved from one link to the other.
pub data Switch { at: Duration, to: LinkName }

// A drill of no length never starts.
pub type DrillStage = not_started | started | ended

// How many probes have ended, and how far the drill has got.
pub data Progress { probes: Size = 0, drill: DrillStage = :not_started }

// The router learns of a success when the reply comes, and of a failure at the timeout.
data Probe { sent_at: Duration, known_at: Duration, succeeded: Bool }

pub type Prober {
  pub readonly failover: Failover,
  // One probe is always under way.
  probe: Probe,
  drill: Drill,
  progress: Progress = Progress {},
  pub readonly switches: List<Switch> = [],
  pub readonly plan: ProofOnly<ProbePlan>,
}
  claim @failover.probing == @plan.probing and @plan.probing.timeout <= @plan.probing.interval
  claim @drill == @plan.drill and if @drill.duration == 0s { @progress.drill is :not_started }
  // Probes and edges are taken in order of time, and the probes first.
  claim @plan.time_of(@progress) <= @next_time()
  claim if @progress.drill is not :not_started { @plan.edge_at(@progress) < @probe.known_at }
  claim @probe.sent_at == @plan.sent_at(@progress.probes)
  claim @probe.known_at == @plan.known_at(@progress.probes)
    and @probe.succeeded == @plan.succeeds(@progress.probes)
  claim @failover.history.size == @progress.probes
  claim every number, succeeded in @failover.history { succeeded == @plan.succeeds(number) }
  claim @failover.link == @plan.link_after(@progress)
    and @switches == @plan.switches_after(@progress)
  // Traffic returns only after the required run of successful probes, even from a drill.
  claim every switch in @switches {
    0s <= switch.at <= max_time and if switch.to is :main { @plan.may_return(switch.at) }
  }

pub fn Prober.new(probing: Probing, drill: Drill, main: Wire) -> Prober {
  require probing.timeout <= probing.interval

  claim result.progress == Progress {}
    and result.plan == ProbePlan { main: main.link, probing, drill }

  Prober {
    failover: Failover(probing),
    probe: send_probe(main, 0s, probing.timeout),
    drill,
    plan: proof_only(ProbePlan { main: main.link, probing, drill }),
  }
}

// When a probe next ends, or the drill starts or ends.
pub fn Prober.next_time(self) -> Duration {
  if @drill.duration == 0s { return @probe.known_at }

  match @progress.drill {
    :not_started => min(@probe.known_at, @drill.start)
    :started => min(@probe.known_at, @drill.start + @drill.duration)
    :ended => @probe.known_at
  }
}

// Takes the next probe's result, or passes the drill's next edge if that's earlier.
pub fn Prober.advance(edit self, main: Wire) {
  require @next_time() <= max_time
  proved require main.link == @plan.main

  claim @plan.before(@progress) == old @progress and @plan == old @plan
  claim @has_reached((old self).next_time())

  now = @next_time()
  if @probe.known_at == now {
    @failover.record(@probe.succeeded)
    probing = @failover.probing
    @probe = send_probe(main, @probe.sent_at + probing.interval, probing.timeout)
    @progress.probes += 1
  } else {
    @progress.drill = if @progress.drill is :not_started { :started } else { :ended }
  }

  // A probe that ends in the drill's first microsecond is in the drill, so it can't bring traffic
  // back just before the drill takes it away.
  before = @failover.link
  @failover.choose_link(is_in_drill: @drill.covers(now))
  if @failover.link != before { @switches.push(Switch { at: now, to: @failover.link }) }
}

fn send_probe(main: Wire, sent_at: Duration, timeout: Time) -> Probe {
  reply_at = sent_at + main.delay * 2
  deadline = sent_at + timeout

  // No reply is late in a scenario that's accepted, since `Scenario.validate` refuses a timeout
  // that's shorter than the round trip. So in a simulation, only an outage makes a probe fail.
  succeeded = reply_at <= deadline and main.stays_up(sent_at, reply_at)
  Probe { sent_at, known_at: if succeeded { reply_at } else { deadline }, succeeded }
}

// Whether it has done nothing that wasn't due by `now`, and skipped nothing from before then.
pub spec fn Prober.has_reached(self, now: Duration) -> Bool {
  @plan.time_of(@progress) <= now <= @next_time()
}
