// Probes the main link on schedule, and has the failover choose a link as each probe ends, and at
// each edge of the drill: its start and its end.

import ./failover { Failover, Probe }
import ./wire { Wire, is_down }
import /scenario { Drill, Link, LinkName, Probing, Time, max_time, no_drill }

// Traffic moved from one link to the other.
pub data Switch { at: Duration, to: LinkName }

// How many probes have ended, and how many of the drill's edges have passed.
pub data Progress { probes: Size = 0, edges: Size = 0 }

pub type Prober {
  pub readonly failover: Failover,
  // One probe is always under way.
  probe: Probe,
  drill: Drill,
  progress: Progress = Progress {},
  pub readonly switches: List<Switch> = [],
  pub readonly plan: ProofOnly<ProbePlan>,
}
  claim @failover.probing == @plan.probing and @plan.probing.timeout <= @plan.probing.interval
  claim @drill == @plan.drill and @progress.edges <= if @drill.duration == 0s { 0 } else { 2 }
  // Probes and edges are taken in order of time, and the probes first.
  claim @plan.time_of(@progress) <= @next_time()
  claim if @progress.edges > 0 { @plan.edge_at(@progress) < @probe.known_at }
  claim @probe.sent_at == @plan.sent_at(@progress.probes)
  claim @probe.known_at == @plan.known_at(@progress.probes)
    and @probe.succeeded == @plan.succeeds(@progress.probes)
  claim @failover.history.size == @progress.probes
  claim every number, succeeded in @failover.history { succeeded == @plan.succeeds(number) }
  claim @failover.link == @plan.link_after(@progress)
    and @switches == @plan.switches_after(@progress)
  // Traffic returns only after the required run of successful probes, even from a drill.
  claim every switch in @switches {
    0s <= switch.at <= max_time and if switch.to is :main { @plan.may_return(switch.at) }
  }

pub fn Prober.new(probing: Probing, drill: Drill, main: Wire) -> Prober {
  require probing.timeout <= probing.interval

  claim result.progress == Progress {}
    and result.plan == ProbePlan { main: main.link, probing, drill }

  failover = Failover(probing)
  Prober {
    failover,
    probe: failover.probe(main, 0s),
    drill,
    plan: proof_only(ProbePlan { main: main.link, probing, drill }),
  }
}

// When a probe next ends, or the drill starts or ends.
pub fn Prober.next_time(self) -> Duration {
  if @drill.duration == 0s { return @probe.known_at }

  match @progress.edges {
    0 => min(@probe.known_at, @drill.start)
    1 => min(@probe.known_at, @drill.start + @drill.duration)
    else => @probe.known_at
  }
}

// Takes the next probe's result, or passes the drill's next edge if that's earlier.
pub fn Prober.advance(edit self, main: Wire) {
  require @next_time() <= max_time
  proved require main.link == @plan.main

  claim @plan.before(@progress) == old @progress and @plan == old @plan
  claim @has_reached((old self).next_time())

  now = @next_time()
  if @probe.known_at == now {
    @failover.record(@probe.succeeded)
    @probe = @failover.probe(main, @probe.sent_at + @failover.probing.interval)
    @progress.probes += 1
  } else {
    @progress.edges += 1
  }

  // A probe that ends in the drill's first microsecond is in the drill, so it can't bring traffic
  // back just before the drill takes it away.
  before = @failover.link
  @failover.choose_link(is_in_drill: @drill.covers(now))
  if @failover.link != before { @switches.push(Switch { at: now, to: @failover.link }) }
}

// Whether it has done nothing that wasn't due by `now`, and skipped nothing from before then.
pub spec fn Prober.has_reached(self, now: Duration) -> Bool {
  @plan.time_of(@progress) <= now <= @next_time()
}

pub proof fn is_up_to_date(prober: Prober, now: Time) {
  require prober.has_reached(now)

  claim if now < prober.next_time() { prober.progress == prober.plan.progress_by(now) }
}

// What the probes find and where traffic goes, worked out from the scenario alone. Probes are
// numbered from 0.
pub data ProbePlan { main: Link, probing: Probing, drill: Drill }

pub spec fn ProbePlan.sent_at(self, number: Size) -> Duration { @probing.interval * number }

pub spec fn ProbePlan.succeeds(self, number: Size) -> Bool {
  round_trip = @main.delay * 2
  round_trip <= @probing.timeout
    and not is_down(@main.outages, @sent_at(number), @sent_at(number) + round_trip)
}

pub spec fn ProbePlan.known_at(self, number: Size) -> Duration {
  @sent_at(number) + if @succeeds(number) { @main.delay * 2 } else { @probing.timeout }
}

// How many probes have ended by `now`.
pub spec fn ProbePlan.ended_by(self, now: Time) -> Size {
  latest = now / @probing.interval
  latest + Int(@known_at(latest) <= now)
}

// Whether the last `length` of the first `count` probes all had this outcome.
pub spec fn ProbePlan.ends_run(self, count: Size, length: Size, outcome: Bool) -> Bool {
  length <= count and every number in count - length..count { @succeeds(number) == outcome }
}

pub spec fn ProbePlan.drill_end(self) -> Duration { @drill.start + @drill.duration }

pub spec fn ProbePlan.is_in_drill(self, time: Duration) -> Bool {
  @drill.start <= time < @drill_end()
}

// A drill of no length has no edges.
pub spec fn ProbePlan.progress_by(self, now: Time) -> Progress {
  edges = Int(@drill.start <= now) + Int(@drill_end() <= now)
  Progress { probes: @ended_by(now), edges: if @drill.duration == 0s { 0 } else { edges } }
}

// When the latest of those probes ended, and when the latest of those edges passed.
spec fn ProbePlan.probed_at(self, progress: Progress) -> Duration {
  if progress.probes == 0 { 0s } else { @known_at(progress.probes - 1) }
}

spec fn ProbePlan.edge_at(self, progress: Progress) -> Duration {
  match progress.edges {
    0 => 0s
    1 => @drill.start
    else => @drill_end()
  }
}

pub spec fn ProbePlan.time_of(self, progress: Progress) -> Duration {
  max(@probed_at(progress), @edge_at(progress))
}

// Leaves out the latest probe or edge. Within a microsecond, the probes come first.
pub spec fn ProbePlan.before(self, progress: Progress) -> Progress? {
  if progress.edges > 0 and @probed_at(progress) <= @edge_at(progress) {
    return Progress { ..progress, edges: progress.edges - 1 }
  }

  if progress.probes > 0 { Progress { ..progress, probes: progress.probes - 1 } } else { none }
}

pub spec fn ProbePlan.link_after(self, progress: Progress) -> LinkName {
  decreases progress.probes + progress.edges

  before = @before(progress) else return :main
  if @is_in_drill(@time_of(progress)) { return :standby }
  if @ends_run(progress.probes, @probing.successes_to_return, true) { return :main }
  if @ends_run(progress.probes, @probing.failures_to_leave, false) {
    :standby
  } else {
    @link_after(before)
  }
}

pub spec fn ProbePlan.switches_after(self, progress: Progress) -> [Switch] {
  decreases progress.probes + progress.edges

  before = @before(progress) else return []
  earlier = @switches_after(before)
  if @link_after(progress) == @link_after(before) { return earlier }
  earlier + [Switch { at: @time_of(progress), to: @link_after(progress) }]
}

pub spec fn ProbePlan.link_at(self, now: Time) -> LinkName { @link_after(@progress_by(now)) }

pub spec fn ProbePlan.switches_by(self, now: Time) -> [Switch] {
  @switches_after(@progress_by(now))
}

// Whether no drill is on, and the latest probes to have ended are the required run of successes.
pub spec fn ProbePlan.may_return(self, now: Time) -> Bool {
  not @is_in_drill(now) and @ends_run(@ended_by(now), @probing.successes_to_return, true)
}

// A drill keeps traffic on the standby link throughout, and afterward only for want of that run.
pub proof fn drill_holds_traffic(plan: ProbePlan, now: Time) {
  require plan.probing.timeout <= plan.probing.interval

  claim if plan.is_in_drill(now) { plan.link_at(now) is :standby }
  claim if plan.may_return(now) { plan.link_at(now) is :main }
}

// A drill changes no move before its start, nor ever if it has no length.
pub proof fn drill_waits_for_its_start(plan: ProbePlan, now: Time) {
  require plan.probing.timeout <= plan.probing.interval
  require now < plan.drill.start or plan.drill.duration == 0s

  spec plain = ProbePlan { ..plan, drill: no_drill }
  claim plan.link_at(now) == plain.link_at(now) and plan.switches_by(now) == plain.switches_by(now)

  probes_decide_alone(plan, plan.progress_by(now))
}

proof fn probes_decide_alone(plan: ProbePlan, progress: Progress) {
  require plan.probing.timeout <= plan.probing.interval and progress.edges == 0
  require plan.probed_at(progress) < plan.drill.start or plan.drill.duration == 0s

  spec plain = ProbePlan { ..plan, drill: no_drill }
  claim plan.link_after(progress) == plain.link_after(progress)
  claim plan.switches_after(progress) == plain.switches_after(progress)

  decreases progress.probes

  if plan.before(progress) is some(before) { probes_decide_alone(plan, before) }
}

// No probe moves traffic back to the main link while that's down. A drill's end can, since it may
// come before a probe has found the outage.
pub proof fn returns_to_a_live_link(plan: ProbePlan, progress: Progress) {
  claim every switch in plan.switches_after(progress) {
    ends_drill = plan.drill.duration > 0s and switch.at == plan.drill_end()
    if switch.to is :main and not ends_drill {
      not is_down(plan.main.outages, switch.at, switch.at)
    }
  }
}

// Only a drill takes traffic off a main link that has no outages and answers in time.
pub proof fn keeps_a_healthy_link(plan: ProbePlan, progress: Progress) {
  require plan.main.outages.is_empty() and plan.main.delay * 2 <= plan.probing.timeout

  claim every switch in plan.switches_after(progress) {
    if switch.to is :standby { plan.is_in_drill(switch.at) }
  }

  claim if plan.drill.duration == 0s {
    plan.link_after(progress) is :main and plan.switches_after(progress).is_empty()
  }
}
