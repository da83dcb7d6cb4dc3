// Why a prober agrees with its plan, and what follows from the plan.

part of prober

pub proof fn is_up_to_date(prober: Prober, now: Time) {
  require prober.has_reached(now)

  claim if now < prober.next_time() { prober.progress == prober.plan.progress_by(now) }
}

// A drill keeps traffic on the standby link throughout, and afterward only for want of that run.
pub proof fn drill_holds_traffic(plan: ProbePlan, now: Time) {
  require plan.probing.timeout <= plan.probing.interval

  claim if plan.is_in_drill(now) { plan.link_at(now) is :standby }
  claim if plan.may_return(now) { plan.link_at(now) is :main }
}

// A drill changes no move before its start, nor ever if it has no length.
pub proof fn drill_waits_for_its_start(plan: ProbePlan, now: Time) {
  require plan.probing.timeout <= plan.probing.interval
  require now < plan.drill.start or plan.drill.duration == 0s

  spec plain = ProbePlan { ..plan, drill: no_drill }
  claim plan.link_at(now) == plain.link_at(now) and plan.switches_by(now) == plain.switches_by(now)

  probes_decide_alone(plan, plan.progress_by(now))
}

proof fn probes_decide_alone(plan: ProbePlan, progress: Progress) {
  require plan.probing.timeout <= plan.probing.interval and progress.drill is :not_started
  require plan.probed_at(progress) < plan.drill.start or plan.drill.duration == 0s

  spec plain = ProbePlan { ..plan, drill: no_drill }
  claim plan.link_after(progress) == plain.link_after(progress)
  claim plan.switches_after(progress) == plain.switches_after(progress)

  decreases progress.probes

  if plan.before(progress) is some(before) { probes_decide_alone(plan, before) }
}

// No probe moves traffic back to the main link while that's down. A drill's end can, since it may
// come before a probe has found the outage.
pub proof fn returns_to_a_live_link(plan: ProbePlan, progress: Progress) {
  claim every switch in plan.switches_after(progress) {
    ends_drill = plan.drill.duration > 0s and switch.at == plan.drill_end()
    if switch.to is :main and not ends_drill {
      not is_down(plan.main.outages, switch.at, switch.at)
    }
  }
}

// Only a drill takes traffic off a main link that has no outages and answers in time.
pub proof fn keeps_a_healthy_link(plan: ProbePlan, progress: Progress) {
  require plan.main.outages.is_empty() and plan.main.delay * 2 <= plan.probing.timeout

  claim every switch in plan.switches_after(progress) {
    if switch.to is :standby { plan.is_in_drill(switch.at) }
  }

  claim if plan.drill.duration == 0s {
    plan.link_after(progress) is :main and plan.switches_after(progress).is_empty()
  }
}
