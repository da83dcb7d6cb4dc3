import ./scenario { Allowance, Call, Link, Outage, Probing, TrafficClass }
import ./traffic/listener { Gap }

const voice = 0
const teller = 1
const backup = 2

const office = Scenario {
  main: Link { bits_per_second: 8_000_000, delay: 10ms },
  standby: Link { bits_per_second: 800_000, delay: 40ms },
  probing: Probing { interval: 1s, timeout: 500ms, failures_to_leave: 2, successes_to_return: 3 },
  classes: [
    TrafficClass { service: :priority, queue_limit: 20 },
    TrafficClass { service: :round_robin(4500), queue_limit: 50 },
    TrafficClass { service: :round_robin(1500), queue_limit: 50 },
  ],
  priority_allowance: Allowance { bits_per_second: 240_000, burst_bytes: 3000 },
}

// It takes 80,000 bits a second.
const minute_call = Call {
  traffic_class: voice,
  start: 0s,
  duration: 1m,
  packet_bytes: 200,
  packet_interval: 20ms,
  playout_delay: 150ms,
}

fn Scenario.with_main_down(self, start: Time, duration: Time) -> Scenario {
  Scenario { ..self, main: Link { ..@main, outages: @main.outages + [Outage { start, duration }] } }
}

fn Scenario.run(self, end: Time) -> Simulation {
  var simulation = Simulation(self)
  simulation.run_until(end)
  simulation
}

fn Simulation.class(self, index: Size) -> ClassReport {
  @class_report(index) else panic("no class")
}

fn Simulation.call(self, index: Size) -> CallReport { @call_report(index) else panic("no call") }

test "a call on a healthy line has no gaps" {
  simulation = Scenario { ..office, calls: [minute_call] }.run(2m)
  expect simulation.call(0) == CallReport { packets_due: 3000 }
  expect simulation.class(voice).packets.delivered == 3000
  expect simulation.switches() == []
}

test "a caller hears nothing from the start of an outage until the router falls back" {
  simulation = Scenario { ..office, calls: [minute_call] }.with_main_down(10s, 20s).run(2m)

  // The probes at 10s and 11s time out, and those at 30s, 31s and 32s are answered.
  expect simulation.switches()
    == [Switch { at: 11.5s, to: :standby }, Switch { at: 32.02s, to: :main }]
  expect simulation.call(0).gaps == [Gap { start: 10.15s, duration: 1.5s }]
  expect simulation.class(voice).packets.dropped_by_outage == 75
}

test "a main link that flaps has to start its run of probes again" {
  flapping = office.with_main_down(0s, 5s).with_main_down(7s, 1ms)
  expect flapping.run(10.02s - 1us).active_link() == :standby
  expect flapping.run(10.02s).active_link() == :main
}

test "nothing is heard while both links are down" {
  standby = Link { ..office.standby, outages: [Outage { start: 0s, duration: 15s }] }
  simulation = Scenario { ..office, standby, calls: [minute_call] }.with_main_down(10s, 1h).run(2m)
  expect simulation.call(0).gaps == [Gap { start: 10.15s, duration: 5s }]
}

test "time doesn't go back" {
  var simulation = office.run(5s)
  simulation.run_until(1s)
  expect simulation.now() == 5s
}

test "an empty scenario runs, and has nothing to report" {
  simulation = Scenario { ..office, classes: [] }.run(5s)
  expect simulation.class_report(0) is none and simulation.call_report(0) is none
}

test "a scenario that contradicts itself is refused" {
  probing = Probing { ..office.probing, timeout: 1s + 1us }
  expect Simulation(Scenario { ..office, probing }) fails :probe_timeout_too_long

  stray = Call { ..minute_call, traffic_class: 3 }
  expect Simulation(Scenario { ..office, calls: [minute_call, stray] }) fails :unknown_class(
    :call(1)
  )

  priority_allowance = Allowance { bits_per_second: 240_000, burst_bytes: 199 }
  expect Simulation(Scenario {
    ..office,
    priority_allowance,
    calls: [minute_call],
  }) fails :packet_over_burst(:call(0))
}
