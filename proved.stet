// Rules that no one function of the library can claim. The first runs a real simulation with a
// watcher. The others are lemmas, which say what follows from a scenario's being accepted.

import ./branchline { Simulation }
import ./network/journal { PacketEvent }
import ./network/probe_plan { ProbePlan }
import ./network/prober { keeps_a_healthy_link }
import ./scenario { Scenario, Time }
import ./traffic/phone { offer_time }

// A watcher is told the whole history that the rules are claimed of, once and in order.
pub fn watcher_sees_the_history(edit simulation: Simulation, end: Time) -> ProofOnly<Bool> {
  claim result

  spec before = simulation
  var seen = List<PacketEvent>()
  simulation.watch_until(end, event => seen.push(event))
  proof_only(
    if before.reported() == before.history() {
      simulation.reported() == simulation.history()
        and simulation.history() == before.history() + seen
    }
  )
}

// In a scenario that's accepted, jitter never makes a packet catch up with a later one.
pub proof fn speech_stays_in_order(scenario: Scenario, position: Size, earlier: Size, later: Size) {
  require scenario.is_valid() and position < scenario.calls.size

  spec call = scenario.calls[position]

  require earlier < later < call.packet_count()

  claim offer_time(call, scenario.seed, position, earlier)
    < offer_time(call, scenario.seed, position, later)
}

// In a scenario that's accepted, only a drill takes traffic off a main link that has no outages.
pub proof fn leaves_only_for_a_reason(scenario: Scenario, now: Time) {
  require scenario.is_valid() and scenario.main.outages.is_empty()

  spec plan = ProbePlan { main: scenario.main, probing: scenario.probing, drill: scenario.drill }
  claim every switch in plan.switches_by(now) {
    if switch.to is :standby { plan.is_in_drill(switch.at) }
  }

  keeps_a_healthy_link(plan, plan.progress_by(now))
}
