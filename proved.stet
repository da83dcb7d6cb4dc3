// Rules that span many calls. Each function here makes the real calls, and its claim covers every
// run of them.

import ./branchline { Simulation }
import ./network/bucket { capacity }
import ./network/journal { PacketEvent }
import ./network/packet { Packet, microbits_per_byte }
import ./network/scheduler { Scheduler }
import ./scenario { Time }

// A watcher is told the whole history that the rules are claimed of, once and in order.
pub fn watcher_sees_the_history(edit simulation: Simulation, end: Time) -> ProofOnly<Bool> {
  claim result

  spec before = simulation
  var seen = List<PacketEvent>()
  simulation.watch_until(end, event => seen.push(event))
  proof_only(
    if before.reported() == before.history() {
      simulation.reported() == simulation.history()
        and simulation.history() == before.history() + seen
    }
  )
}

pub type Step = enqueue(Packet) | dequeue | wait_until(Time)

// Starting from any state, and whatever arrives, the priority traffic that's sent while others wait
// is at most the burst, plus the rate for the time that has passed.
pub fn keeps_to_allowance(
  edit scheduler: Scheduler,
  start: Time,
  steps: [Step],
) -> ProofOnly<Bool> {
  require scheduler.bucket.spent_at <= start

  claim result

  spec allowance = scheduler.bucket.allowance
  spec var bytes = 0
  var now = start
  for step in steps {
    invariant bytes * microbits_per_byte + scheduler.bucket.credit_at(now)
      <= capacity(allowance) + allowance.bits_per_second * (now.micros() - start.micros())

    match step {
      :enqueue(packet) => _ = scheduler.enqueue(packet)
      :wait_until(time) => now = max(now, time)
      :dequeue => {
        spec others_wait = scheduler.others_wait()
        packet = scheduler.dequeue(now) else continue
        spec bytes += if others_wait and scheduler.has_priority(packet.traffic_class) {
          packet.bytes
        } else {
          0
        }
      }
    }
  }

  proof_only(
    (bytes - allowance.burst_bytes) * 8 * 1s.micros()
      <= allowance.bits_per_second * (now.micros() - start.micros())
  )
}
