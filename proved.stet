// Rules that span many calls. Each function here makes the real calls, and its claim covers every
// run of them.

import ./branchline { Simulation }
import ./network/bucket { capacity }
import ./network/journal { PacketEvent }
import ./network/packet { Packet, microbits_per_byte }
import ./network/prober { ProbePlan, keeps_a_healthy_link }
import ./network/scheduler { Scheduler }
import ./scenario { LinkName, Scenario, Time }
import ./traffic/phone { offer_time }

// A watcher is told the whole history that the rules are claimed of, once and in order.
pub fn watcher_sees_the_history(edit simulation: Simulation, end: Time) -> ProofOnly<Bool> {
  claim result

  spec before = simulation
  var seen = List<PacketEvent>()
  simulation.watch_until(end, event => seen.push(event))
  proof_only(
    if before.reported() == before.history() {
      simulation.reported() == simulation.history()
        and simulation.history() == before.history() + seen
    }
  )
}

// In a scenario that's accepted, jitter never makes a packet catch up with a later one.
pub proof fn speech_stays_in_order(scenario: Scenario, position: Size, earlier: Size, later: Size) {
  require scenario.is_valid() and position < scenario.calls.size

  spec call = scenario.calls[position]

  require earlier < later < call.packet_count()

  claim offer_time(call, scenario.seed, position, earlier)
    < offer_time(call, scenario.seed, position, later)
}

// In a scenario that's accepted, only a drill takes traffic off a main link that has no outages.
pub proof fn leaves_only_for_a_reason(scenario: Scenario, now: Time) {
  require scenario.is_valid() and scenario.main.outages.is_empty()

  spec plan = ProbePlan { main: scenario.main, probing: scenario.probing, drill: scenario.drill }
  claim every switch in plan.switches_by(now) {
    if switch.to is :standby { plan.is_in_drill(switch.at) }
  }

  keeps_a_healthy_link(plan, plan.progress_by(now))
}

pub type Step = enqueue(Packet) | dequeue(LinkName) | wait_until(Time)

// Starting from any state, and whatever arrives, the priority traffic that's sent on a link while
// others wait is at most its burst, plus its rate for the time that has passed. If the links share
// an allowance, that counts the traffic on both.
pub fn keeps_to_allowance(
  edit scheduler: Scheduler,
  link: LinkName,
  start: Time,
  steps: [Step],
) -> ProofOnly<Bool> {
  require scheduler.buckets.on(link).spent_at <= start

  claim result

  spec allowance = scheduler.buckets.on(link).allowance
  spec is_shared = scheduler.buckets.are_shared()
  spec var bytes = 0
  var now = start
  for step in steps {
    invariant scheduler.buckets.on(link).allowance == allowance
    invariant scheduler.buckets.are_shared() == is_shared
    invariant bytes * microbits_per_byte + scheduler.buckets.on(link).credit_at(now)
      <= capacity(allowance) + allowance.bits_per_second * (now.micros() - start.micros())

    match step {
      :enqueue(packet) => _ = scheduler.enqueue(packet)
      :wait_until(time) => now = max(now, time)
      :dequeue(sent_on) => {
        spec is_counted = scheduler.others_wait() and (sent_on == link or is_shared)
        packet = scheduler.dequeue(sent_on, now) else continue
        spec bytes += if is_counted and scheduler.has_priority(packet.traffic_class) {
          packet.bytes
        } else {
          0
        }
      }
    }
  }

  proof_only(
    (bytes - allowance.burst_bytes) * 8 * 1s.micros()
      <= allowance.bits_per_second * (now.micros() - start.micros())
  )
}
