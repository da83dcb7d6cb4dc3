import ./network/journal { Stage }
import ./scenario {
  Allowance, Call, Drill, Link, Outage, Probing, TrafficClass, Transfer, max_time,
}
import ./tests/branch { branch_with, usual_call }
import ./tests/runs { run, watch }
import ./traffic/listener { Gap }

const voice = 0
const teller = 1
const backup = 2

// The usual branch, with a slower standby link, a class for the tellers, and an allowance for just
// three calls.
const office = Scenario {
  ..branch_with(calls: 0),
  standby: Link { bits_per_second: 800_000, delay: 40ms },
  classes: [
    TrafficClass { service: :priority, queue_limit: 20 },
    TrafficClass { service: :round_robin(4500), queue_limit: 50 },
    TrafficClass { service: :round_robin(1500), queue_limit: 50 },
  ],
  priority_allowance: Allowance { bits_per_second: 240_000, burst_bytes: 3000 },
}

const large_backup = Transfer { traffic_class: backup, start: 0s, bytes: 100_000_000 }

fn Scenario.with_main_down(self, start: Time, duration: Time) -> Scenario {
  Scenario { ..self, main: Link { ..@main, outages: @main.outages + [Outage { start, duration }] } }
}

fn Simulation.class(self, index: Size) -> ClassReport {
  @class_report(index) else panic("no class")
}

fn Simulation.call(self, index: Size) -> CallReport { @call_report(index) else panic("no call") }

fn Simulation.transfer(self, index: Size) -> TransferReport {
  @transfer_report(index) else panic("no transfer")
}

test "a call on a healthy line has no gaps" {
  simulation = run(Scenario { ..office, calls: [usual_call] }, 2m)
  expect simulation.call(0) == CallReport { packets_due: 3000, outcome: :completed(1m) }
  expect simulation.class(voice).packets.delivered == 3000
  expect simulation.class(voice).delays is some(delays)
    and delays.min == 10.2ms
    and delays.max == 10.2ms
  expect simulation.class(teller).delays is none
  expect simulation.switches() == []
}

test "a caller hears nothing from the start of an outage until the router falls back" {
  simulation = run(Scenario { ..office, calls: [usual_call] }.with_main_down(10s, 20s), 2m)

  // The probes at 10s and 11s time out, and those at 30s, 31s and 32s are answered.
  expect simulation.switches()
    == [Switch { at: 11.5s, to: :standby }, Switch { at: 32.02s, to: :main }]
  expect simulation.call(0).gaps == [Gap { start: 10.15s, duration: 1.5s }]
  expect simulation.class(voice).packets.dropped_by_outage == 75
}

test "a main link that flaps has to start its run of probes again" {
  flapping = office.with_main_down(0s, 5s).with_main_down(7s, 1ms)
  expect run(flapping, 10.02s - 1us).active_link() == :standby
  expect run(flapping, 10.02s).active_link() == :main
}

test "nothing is heard while both links are down" {
  standby = Link { ..office.standby, outages: [Outage { start: 0s, duration: 15s }] }
  simulation = run(Scenario { ..office, standby, calls: [usual_call] }.with_main_down(10s, 1h), 2m)
  expect simulation.call(0).gaps == [Gap { start: 10.15s, duration: 5s }]
}

test "time doesn't go back" {
  var simulation = run(office, 5s)
  simulation.run_until(1s)
  expect simulation.now() == 5s
}

test "an empty scenario runs, and has nothing to report" {
  simulation = run(Scenario { ..office, classes: [] }, 5s)
  expect simulation.class_report(0) is none and simulation.call_report(0) is none
  expect simulation.transfer_report(0) is none
}

test "a scenario that contradicts itself is refused" {
  probing = Probing { ..office.probing, timeout: 1s + 1us }
  expect Simulation(Scenario { ..office, probing }) fails :probe_timeout_too_long

  stray = Call { ..usual_call, traffic_class: 3 }
  expect Simulation(Scenario { ..office, calls: [usual_call, stray] }) fails :unknown_class(
    :call(1)
  )

  priority_allowance = Allowance { bits_per_second: 240_000, burst_bytes: 199 }
  expect Simulation(Scenario {
    ..office,
    priority_allowance,
    calls: [usual_call],
  }) fails :packet_over_burst(:call(0))
}

test "a transfer is refused for the same reasons as a call" {
  stray = Transfer { ..large_backup, traffic_class: 3 }
  expect Simulation(Scenario { ..office, transfers: [stray] }) fails :unknown_class(:transfer(0))

  priority_allowance = Allowance { bits_per_second: 240_000, burst_bytes: 1499 }
  urgent = Transfer { ..large_backup, traffic_class: voice }
  expect Simulation(Scenario {
    ..office,
    priority_allowance,
    transfers: [urgent],
  }) fails :packet_over_burst(:transfer(0))
}

test "a small transfer takes the time to send it, plus the link's delay" {
  request = Transfer { traffic_class: teller, start: 1s, bytes: 2000 }
  report = run(Scenario { ..office, transfers: [request] }, 1m).transfer(0)
  expect report == TransferReport {
    bytes_delivered: 2000,
    duration: 2080us + 10ms,
    packets_sent: 2,
    packets_resent: 0,
    timeouts: 0,
  }
}

test "a packet that's delivered twice, because its reply was lost, counts once" {
  request = Transfer { traffic_class: teller, start: 0s, bytes: 960 }
  simulation = run(Scenario { ..office, transfers: [request] }.with_main_down(15ms, 1ms), 1m)
  expect simulation.class(teller).packets.delivered == 2
  expect simulation.transfer(0) == TransferReport {
    bytes_delivered: 960,
    duration: 11ms,
    packets_sent: 2,
    packets_resent: 1,
    timeouts: 1,
  }
}

test "a reply in the very microsecond of the deadline is in time, and a later one isn't" {
  // The packet takes 1ms to send, so its round trip is just the first timeout of 1s.
  main = Link { ..office.main, delay: 499.5ms }
  probing = Probing { ..office.probing, timeout: 1s }
  extra_bytes = each(0, 1)
  request = Transfer { traffic_class: teller, start: 0s, bytes: 960 + extra_bytes }
  report = run(Scenario { ..office, main, probing, transfers: [request] }, 1m).transfer(0)
  expect report.timeouts == extra_bytes and report.packets_resent == extra_bytes
}

test "a backup keeps the line full, and backs off enough to lose few packets" {
  report = run(Scenario { ..office, transfers: [large_backup] }, 30s).transfer(0)
  capacity = 30_000_000 * 1460 / 1500
  expect capacity * 99 / 100 < report.bytes_delivered <= capacity
  expect 0 < report.packets_resent < report.packets_sent / 100
}

test "on the standby link, calls within the allowance are clear, and the rest is shared 3 to 1" {
  call = Call { ..usual_call, start: 2s }
  transfers =
    [teller, backup].map(traffic_class => Transfer { ..large_backup, traffic_class, start: 2s })
  simulation =
    run(Scenario { ..office, calls: [call, call, call], transfers }.with_main_down(0s, 1h), 62s)

  for index in 0..3 { expect simulation.call(index).gaps == [] }

  // At worst, a packet of speech waits 15ms for a full packet, and then goes last of the three.
  expect simulation.class(voice).delays is some(delays) and delays.max <= 15ms + 2ms * 3 + 40ms

  quarter = (800_000 - 240_000) * 60 / 8 / 1500 / 4
  expect (simulation.class(teller).packets.delivered - 3 * quarter).abs() <= 5
  expect (simulation.class(backup).packets.delivered - quarter).abs() <= 5
}

test "a call beyond the allowance causes gaps only if other traffic wants the line" {
  has_backup = each(false, true)
  var scenario = office.with_main_down(0s, 1h)
  scenario.calls = List.filled(4, Call { ..usual_call, start: 2s })
  if has_backup { scenario.transfers.push(large_backup) }
  expect run(scenario, 20s).call(3).gaps.is_empty() == not has_backup
}

test "a watcher sees each stage of a packet" {
  request = Transfer { traffic_class: teller, start: 900ms, bytes: 960 }
  var simulation = Simulation(Scenario { ..office, transfers: [request] }.with_main_down(0s, 1h))
  var seen = List<(Duration, Stage)>()
  simulation.watch_until(1m, event => seen.push((event.at, event.stage)))
  expect seen == [
    (900ms, :queued),
    (900ms, :sent(:main)),
    (911ms, :dropped_by_outage),
    (1900ms, :queued),
    (1900ms, :sent(:standby)),
    (1950ms, :delivered),
  ]
}

// Runs a minute past `start`, and returns how long after it each packet was queued.
fn Scenario.queued_after(self, start: Time) -> List<Duration> {
  events = watch(self, start + 1m).events
  events.filter(event => event.stage is :queued).map(event => event.at - start)
}

// One packet more than the first window, so the last is queued when the first is acknowledged.
fn eleven_packets(start: Time) -> Transfer {
  Transfer { traffic_class: teller, start, bytes: 11 * 1460 }
}

test "a sender waits as long after a loss, however late in the day it starts" {
  start: Time = each(0s, 1h)
  scenario = Scenario { ..office, transfers: [eleven_packets(start)] }

  // The outage catches all but the first reply, which took 21.5ms. The timeout is 200ms more.
  queued = scenario.with_main_down(start + 22ms, 100ms).queued_after(start)
  expect queued[10..12] == [21.5ms, 21.5ms + 221.5ms]
}

test "a reply takes the standby link's delay, if its packet came that way" {
  scenario = Scenario { ..office, transfers: [eleven_packets(2s)] }.with_main_down(0s, 1h)
  expect scenario.queued_after(2s)[10..] == [15ms + 40ms + 40ms]
}

test "a reply goes back by the link that its packet came on, though traffic has moved" {
  // The packet arrives by the standby link at 7.05s, and traffic has returned at 7.02s.
  request = Transfer { traffic_class: teller, start: 7s, bytes: 960 }
  var scenario = Scenario { ..office, transfers: [request] }.with_main_down(0s, 5s)
  is_standby_down = each(false, true)
  edit failing = if is_standby_down { scenario.standby } else { scenario.main }
  failing.outages.push(Outage { start: 7.055s, duration: 1ms })

  simulation = run(scenario, 1m)
  expect simulation.switches().last() == Switch { at: 7.02s, to: :main }
  expect simulation.transfer(0).duration == 50ms
  expect simulation.transfer(0).timeouts == Int(is_standby_down)
}

test "a delay of many seconds is reported in full" {
  // Each of the ten packets takes 1.5s to send.
  main = Link { bits_per_second: 8000, delay: 10ms }
  call = Call { ..usual_call, duration: 200ms, packet_bytes: 1500 }
  delays = run(Scenario { ..office, main, calls: [call] }, 1m).class(voice).delays
  expect delays?.min == 1.51s and delays?.max == 15.01s - 180ms
  expect delays?.mean == 8.26s - 90ms
}

test "within one microsecond, a packet arrives, then a phone speaks, and then one is sent" {
  // A packet takes just as long as the phone waits between them.
  call = Call { ..usual_call, duration: 20.4ms, packet_interval: 10.2ms }
  var simulation = Simulation(Scenario { ..office, calls: [call] }), seen = List<(Size, Stage)>()
  simulation.watch_until(1m, event => {
    if event.at == 10.2ms { seen.push((event.packet.number, event.stage)) }
  })

  expect seen == [(0, :delivered), (1, :queued), (1, :sent(:main))]
}

test "the ends of every range can be simulated" {
  start = max_time - 1h
  link = Link {
    bits_per_second: each(1, 1 << 56),
    delay: each(0s, max_time),
    outages: [Outage { start: max_time, duration: max_time }],
  }

  size = each(1, 1 << 56)
  scenario = Scenario {
    main: Link { ..link, delay: link.delay / 2 },  // Its round trip has to fit in the timeout.
    standby: link,
    drill: Drill { start: 0s, duration: each(0s, max_time) },
    probing: Probing {
      interval: max_time,
      timeout: link.delay,
      failures_to_leave: size,
      successes_to_return: size,
    },
    classes: [
      TrafficClass { service: :priority, queue_limit: size },
      TrafficClass { service: :round_robin(size), queue_limit: size },
    ],
    priority_allowance: Allowance { bits_per_second: each(0, 1 << 56), burst_bytes: size },
    calls: [
      Call {
        traffic_class: voice,
        start,
        duration: max_time,
        packet_bytes: 1,
        packet_interval: max_time,
        playout_delay: each(0s, max_time),
      },
    ],
    transfers: [Transfer { traffic_class: teller, start, bytes: 1 }],
  }

  simulation = run(scenario, max_time)
  expect simulation.class(voice).packets.offered == 1
  expect simulation.call(0).packets_due == Int(scenario.calls[0].playout_delay == 0s)
  expect simulation.transfer(0).bytes_delivered == Int(link.delay == 0s)
}

test "the largest transfer begins like any other" {
  largest = Transfer { ..large_backup, bytes: 1 << 56 }
  expect run(Scenario { ..office, transfers: [largest] }, 200ms).transfer(0)
    == run(Scenario { ..office, transfers: [large_backup] }, 200ms).transfer(0)
}
