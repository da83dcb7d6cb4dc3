// The near end of a call, which offers each packet a little late.

import random
import /scenario { Call, Seed }

// Returns when a packet is offered, by the call that has that position in the scenario.
pub fn offer_time(call: Call, seed: Seed, position: Size, number: Size) -> Duration {
  require number < call.packet_count()

  // It's never early, and lateness doesn't add up.
  spec on_time = call.start.micros() + number * call.packet_interval.micros()
  claim on_time <= result.micros() <= on_time + call.jitter.micros()

  if call.jitter == 0s { return call.spoken_at(number) }  // This only saves time.
  var rng = packet_rng(seed, position, number)
  call.spoken_at(number) + rng.below(call.jitter.micros() + 1) * 1us
}

// Each packet has a generator of its own, so nothing else in the run can change its draw. Each
// number is scrambled before the next is mixed in, so that calls and seeds don't share a pattern.
fn packet_rng(seed: Seed, position: Size, number: Size) -> random.Rng {
  var scenario_rng = random.new(seed)
  var call_rng = random.stream(scenario_rng.next(), position)
  random.stream(call_rng.next(), number)
}
