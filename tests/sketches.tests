// Small scenarios for tests to generate. They're crowded, and their times often coincide.

import ./runs { Watched, watch }
import /scenario {
  Allowance, Call, Drill, Interval, Link, Outage, Probing, Scenario, Seed, Time, TrafficClass,
  Transfer,
}

pub type Digit = Int where 0 <= it <= 9

pub data LinkSketch { speed: Digit, delay: Digit, outages: [(Digit, Digit); 3] }
pub data AllowanceSketch { rate: Digit, burst: Digit }
pub data ClassSketch { has_priority: Bool, quantum: Digit, limit: Digit }
pub data FlowSketch { class: Digit, start: Digit, size: Digit }
pub data DrillSketch { start: Digit, length: Digit, offsets: [Digit; 2] }

pub data CallSketch {
  flow: FlowSketch,
  length: Digit,
  interval: Digit,
  playout: Digit,
  jitter: Digit,
}

pub data Sketch {
  main: LinkSketch,
  standby: LinkSketch,
  probing: [Digit; 3],
  allowance: AllowanceSketch,
  standby_allowance: AllowanceSketch?,
  classes: [ClassSketch; 3],
  calls: [CallSketch; 2],
  transfers: [FlowSketch; 3],
  seed: Seed,
  drill: DrillSketch?,
}

// Every outage and drill is over by then, and every phone has stopped sending.
pub const busy_time: Time = 4s

pub fn Sketch.scenario(self) -> Scenario {
  main = @main.link()
  var scenario = Scenario {
    main,
    standby: @standby.link(),
    probing: Probing {
      interval: 100ms,
      timeout: max(100ms - @probing[0] * 5ms, main.delay * 2),
      failures_to_leave: 1 + @probing[1] % 3,
      successes_to_return: 1 + @probing[2],
    },
    classes: @classes.map(class => TrafficClass {
      service: if class.has_priority { :priority } else { :round_robin(100 + class.quantum * 400) },
      queue_limit: 1 + class.limit * 2,
    }),
    priority_allowance: @allowance.allowance(),
    standby_allowance: @standby_allowance.map(sketch => sketch.allowance()),
    calls: List.filled_by(2, index => @calls[index].call(index)),
    transfers: List.filled_by(3, index => @transfers[index].transfer(index)),
    seed: @seed,
  }

  if @drill is some(sketch) { scenario.drill = sketch.drill(scenario) }
  scenario
}

// It starts and ends as a probe is sent, is answered or times out, or a microsecond from that.
pub fn DrillSketch.drill(self, scenario: Scenario) -> Drill {
  (reply, timeout) = (scenario.main.delay * 2, scenario.probing.timeout)
  offsets: [Duration; 10] = [
    reply,
    timeout,
    0s,
    reply,
    timeout,
    reply - 1us,
    reply + 1us,
    timeout - 1us,
    timeout + 1us,
    1us,
  ]
  start = max(@start * 200ms + offsets[@offsets[0]], 0s)
  end = max(@start * 200ms + @length * 100ms + offsets[@offsets[1]], start)
  Drill { start, duration: end - start }
}

fn AllowanceSketch.allowance(self) -> Allowance {
  Allowance { bits_per_second: @rate * 10_000, burst_bytes: 1500 + @burst * 100 }
}

fn LinkSketch.link(self) -> Link {
  Link {
    bits_per_second: 200_000 + @speed * 70_001,
    delay: @delay * 5ms,
    outages: @outages.map(((start, length)) => Outage {
      start: start * 200ms,
      duration: length * length * 10ms,
    }),
  }
}

const call_lengths: [Time; 10] = [2s, 2s, 2s, 1999ms, 2001ms, 1234ms, 500ms, 61ms, 1us, 0s]
const intervals: [Interval; 10] = [20ms, 10ms, 30ms, 20ms, 25ms, 33_333us, 40ms, 60ms, 100ms, 700ms]
const playouts: [Time; 10] = [100ms, 60ms, 150ms, 20ms, 40ms, 77_777us, 300ms, 1s, 3s, 0s]

// Generated digits are often equal, so the index spreads the flows over the classes, and makes the
// calls differ.
pub fn CallSketch.call(self, index: Size) -> Call {
  interval = intervals[(@interval + index) % 10]

  // Many have no jitter, or almost none, so that times still coincide.
  jitters: [Time; 10] = [0s, 0s, 0s, 0s, 0s, 1us, 1ms, 5ms, interval / 2, interval - 1us]
  Call {
    traffic_class: (@flow.class + index) % 3,
    start: @flow.start * 100ms,
    duration: call_lengths[@length],
    packet_bytes: 60 + @flow.size * 40,
    packet_interval: interval,
    playout_delay: playouts[(@playout + index) % 10],
    jitter: jitters[@jitter],
  }
}

fn FlowSketch.transfer(self, index: Size) -> Transfer {
  Transfer {
    traffic_class: (@class + index) % 3,
    start: @start * 100ms,
    bytes: 1 + (9 - @size) * 7000,
  }
}

pub fn Sketch.watch(self, end: Time = busy_time) -> Watched { watch(@scenario(), end) }

// Whether an outage covers any moment from `first` to `last`, including both.
pub fn is_down(link: Link, first: Duration, last: Duration) -> Bool {
  link.outages.any(
    outage => max(first, outage.start) < min(last + 1us, outage.start + outage.duration)
  )
}
