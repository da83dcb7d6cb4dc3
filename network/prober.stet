// Probes the main link on schedule, and tells the failover each result.

import ./failover { Failover, Probe }
import ./wire { Wire, is_down }
import /scenario { Link, LinkName, Probing, Time, max_time }

// Traffic moved from one link to the other.
pub data Switch { at: Duration, to: LinkName }

pub type Prober {
  pub readonly failover: Failover,
  // One probe is always under way.
  pub readonly probe: Probe,
  // How many came before it.
  pub readonly ended: Size = 0,
  pub readonly switches: List<Switch> = [],
  pub readonly plan: ProofOnly<ProbePlan>,
}
  claim @failover.probing == @plan.probing and @plan.probing.timeout <= @plan.probing.interval
  claim @probe.sent_at == @plan.sent_at(@ended)
  claim @probe.known_at == @plan.known_at(@ended) and @probe.succeeded == @plan.succeeds(@ended)
  claim @failover.history.size == @ended
  claim every number, succeeded in @failover.history { succeeded == @plan.succeeds(number) }
  claim @failover.link == @plan.link_after(@ended) and @switches == @plan.switches_after(@ended)

pub fn Prober.new(probing: Probing, main: Wire) -> Prober {
  require probing.timeout <= probing.interval

  claim result.ended == 0 and result.plan.probing == probing and result.plan.main == main.link

  failover = Failover(probing)
  Prober {
    failover,
    probe: failover.probe(main, 0s),
    plan: proof_only(ProbePlan { main: main.link, probing }),
  }
}

// Takes the result of the probe that's under way, and plans the next.
pub fn Prober.end_probe(edit self, main: Wire) {
  require @probe.known_at <= max_time
  proved require main.link == @plan.main

  claim @ended == old @ended + 1 and @plan == old @plan
  claim @probe.known_at >= old @probe.known_at

  before = @failover.link
  @failover.record(@probe.succeeded)
  @failover.choose_link()
  if @failover.link != before {
    @switches.push(Switch { at: @probe.known_at, to: @failover.link })
  }

  @probe = @failover.probe(main, @probe.sent_at + @failover.probing.interval)
  @ended += 1
}

// Whether it has taken no result that wasn't known by `now`, and skipped none from before then.
pub spec fn Prober.has_reached(self, now: Time) -> Bool {
  (@ended == 0 or @plan.known_at(@ended - 1) <= now) and now <= @probe.known_at
}

pub proof fn is_up_to_date(prober: Prober, now: Time) {
  require prober.has_reached(now)

  claim if now < prober.probe.known_at { prober.ended == prober.plan.ended_by(now) }
}

// What the probes find and where traffic goes, worked out from the scenario alone. Probes are
// numbered from 0.
pub data ProbePlan { main: Link, probing: Probing }

pub spec fn ProbePlan.sent_at(self, number: Size) -> Duration { @probing.interval * number }

pub spec fn ProbePlan.succeeds(self, number: Size) -> Bool {
  round_trip = @main.delay * 2
  round_trip <= @probing.timeout
    and not is_down(@main.outages, @sent_at(number), @sent_at(number) + round_trip)
}

pub spec fn ProbePlan.known_at(self, number: Size) -> Duration {
  @sent_at(number) + if @succeeds(number) { @main.delay * 2 } else { @probing.timeout }
}

// How many probes have ended by `now`.
pub spec fn ProbePlan.ended_by(self, now: Time) -> Size {
  latest = now / @probing.interval
  latest + Int(@known_at(latest) <= now)
}

// Whether the last `length` of the first `count` probes all had this outcome.
pub spec fn ProbePlan.ends_run(self, count: Size, length: Size, outcome: Bool) -> Bool {
  length <= count and every number in count - length..count { @succeeds(number) == outcome }
}

pub spec fn ProbePlan.link_after(self, count: Size) -> LinkName {
  if count == 0 or @ends_run(count, @probing.successes_to_return, true) { return :main }
  if @ends_run(count, @probing.failures_to_leave, false) {
    :standby
  } else {
    @link_after(count - 1)
  }
}

pub spec fn ProbePlan.switches_after(self, count: Size) -> [Switch] {
  if count == 0 { return [] }
  earlier = @switches_after(count - 1)
  if @link_after(count) == @link_after(count - 1) { return earlier }
  earlier + [Switch { at: @known_at(count - 1), to: @link_after(count) }]
}

pub spec fn ProbePlan.link_at(self, now: Time) -> LinkName { @link_after(@ended_by(now)) }

pub spec fn ProbePlan.switches_by(self, now: Time) -> [Switch] { @switches_after(@ended_by(now)) }

// Traffic is never moved back to the main link while that's down.
pub proof fn returns_to_a_live_link(plan: ProbePlan, count: Size) {
  claim every switch in plan.switches_after(count) {
    if switch.to is :main { not is_down(plan.main.outages, switch.at, switch.at) }
  }
}

// Traffic never leaves a main link that has no outages and answers in time.
pub proof fn keeps_a_healthy_link(plan: ProbePlan, count: Size) {
  require plan.main.outages.is_empty() and plan.main.delay * 2 <= plan.probing.timeout

  claim plan.link_after(count) is :main and plan.switches_after(count).is_empty()
}
