// Tries the rules in NOTES.md on whole simulations. Each test works its answer out from the
// scenario and from what a watcher saw, and uses none of the library's helpers.

import ./runs { call_reports, watch }
import ./sketches { Digit, DrillSketch, Sketch, busy_time, is_down }
import /branchline { Simulation }
import /network/journal { PacketEvent, Stage }
import /network/prober { Switch }
import /scenario { Allowance, Call, Flow, Link, LinkName, Scenario, Time, no_drill }
import /traffic/listener { CallReport, Gap }

test "each packet is in one place, and the reports count it there" (sketch: Sketch, end: Digit) {
  watched = sketch.watch((end + 1) * 333ms)
  for class in 0..3 {
    var places = Map<(Flow, Size), Stage>()
    for event in watched.events.filter(each => each.packet.traffic_class == class) {
      id = (event.packet.flow, event.packet.serial)
      match event.stage {
        :queued | :dropped_by_queue => expect not places.has(id)
        :sent(_) => expect places.get(id) is some(:queued)
        :delivered | :dropped_by_outage => expect places.get(id) is some(:sent(_))
      }

      places[id] = event.stage
    }

    counts = watched.simulation.class_report(class)?.packets else panic("no class")
    stages = places.values()
    expect counts.offered == stages.size
    expect counts.queued == stages.count(stage => stage is :queued)
    expect counts.in_flight == stages.count(stage => stage is :sent(_))
    expect counts.delivered == stages.count(stage => stage is :delivered)
    expect counts.dropped_by_queue == stages.count(stage => stage is :dropped_by_queue)
    expect counts.dropped_by_outage == stages.count(stage => stage is :dropped_by_outage)
  }
}

test "every transfer finishes, just when the last of its bytes first arrives" (sketch: Sketch) {
  watched = sketch.watch(5m)
  for index, transfer in watched.scenario.transfers {
    var seen = Set<Size>(), bytes = 0, finished_at = 0s
    for event in watched.events {
      packet = event.packet
      if packet.flow != :transfer(index) or event.stage is not :delivered { continue }
      if seen.has(packet.number) { continue }
      seen.add(packet.number)
      (bytes, finished_at) = (bytes + packet.bytes - 40, event.at)
    }

    report = watched.simulation.transfer_report(index) else panic("no transfer")
    expect bytes == transfer.bytes and report.bytes_delivered == bytes
    expect report.duration == finished_at - transfer.start
    expect report.packets_sent - report.packets_resent == seen.size
  }
}

test "priority traffic keeps to its allowance in every stretch of time" (sketch: Sketch) {
  watched = sketch.watch()
  var others_queued = 0, ahead_of_others = List<PacketEvent>()
  for event in watched.events {
    if watched.scenario.classes[event.packet.traffic_class].service is not :priority {
      others_queued += Int(event.stage is :queued) - Int(event.stage is :sent(_))
    } else if event.stage is :sent(_) and others_queued > 0 {
      ahead_of_others.push(event)
    }
  }

  main = watched.scenario.priority_allowance
  if watched.scenario.standby_allowance is some(standby) {
    expect_within(main, ahead_of_others.filter(event => event.stage is :sent(:main)))
    expect_within(standby, ahead_of_others.filter(event => event.stage is :sent(:standby)))
  } else {
    expect_within(main, ahead_of_others)
  }
}

fn expect_within(allowance: Allowance, sent: [PacketEvent]) {
  for index, first in sent {
    var bytes = 0
    for last in sent[index..] {
      bytes += last.packet.bytes
      earned = allowance.bits_per_second * (last.at - first.at).micros() / 8_000_000
      expect bytes <= allowance.burst_bytes + earned
    }
  }
}

// When the router learns each probe's result, and whether it succeeded.
fn probe_results(scenario: Scenario) -> List<(Duration, Bool)> {
  (main, probing) = (scenario.main, scenario.probing)
  List.filled_by(busy_time / probing.interval + 1, number => {
    sent_at = probing.interval * number
    reply_at = sent_at + main.delay * 2
    succeeded = main.delay * 2 <= probing.timeout and not is_down(main, sent_at, reply_at)
    (if succeeded { reply_at } else { sent_at + probing.timeout }, succeeded)
  })
}

fn may_return(scenario: Scenario, now: Duration) -> Bool {
  known = probe_results(scenario).filter(((at, _)) => at <= now).map(((_, succeeded)) => succeeded)
  needed = scenario.probing.successes_to_return
  known.last_items(needed) == List.filled(needed, true)
}

// Each time that the probes or the drill send traffic to a link, even if it's there already.
fn orders(scenario: Scenario) -> List<Switch> {
  (probing, drill) = (scenario.probing, scenario.drill)
  drill_end = drill.start + drill.duration
  var results = List<Bool>(), given = List<Switch>()
  for (at, succeeded) in probe_results(scenario) {
    results.push(succeeded)
    needed = if succeeded { probing.successes_to_return } else { probing.failures_to_leave }
    is_run = results.last_items(needed) == List.filled(needed, succeeded)
    if is_run and not (drill.start <= at < drill_end) {
      given.push(Switch { at, to: if succeeded { :main } else { :standby } })
    }
  }

  if drill.duration > 0s {
    given.push(Switch { at: drill.start, to: :standby })
    if may_return(scenario, drill_end) { given.push(Switch { at: drill_end, to: :main }) }
  }

  given.sorted_by(order => order.at)
}

test "traffic moves just when a run of probes or the drill says so" (
  sketch: Sketch,
  drill: DrillSketch,
) {
  var scenario = sketch.scenario()
  scenario.drill = each(no_drill, drill.drill(scenario))
  var expected = List<Switch>()
  for order in orders(scenario) {
    if order.at <= busy_time and order.to != link_at(expected, order.at) { expected.push(order) }
  }

  watched = watch(scenario, busy_time)
  expect watched.simulation.switches() == expected
  for event in watched.events {
    if event.stage is :sent(link) { expect link == link_at(expected, event.at) }
  }
}

test "a drill changes nothing before its start, nor ever if it has no length" (
  sketch: Sketch,
  drill: DrillSketch,
) {
  plain = Scenario { ..sketch.scenario(), drill: no_drill }
  var drilled = Scenario { ..plain, drill: drill.drill(plain) }
  if each(false, true) { drilled.drill.duration = 0s }
  end = if drilled.drill.duration == 0s { busy_time } else { drilled.drill.start - 1us }
  if end < 0s { return }

  (expected, watched) = (watch(plain, end), watch(drilled, end))
  expect watched.events == expected.events
  expect watched.simulation.switches() == expected.simulation.switches()
  expect call_reports(watched.simulation) == call_reports(expected.simulation)
}

fn link_at(switches: [Switch], at: Duration) -> LinkName {
  switches.last_where(switch => switch.at <= at)?.to else :main
}

test "the line sends as fast as its link can, and loses just what an outage catches" (
  sketch: Sketch,
) {
  watched = sketch.watch()
  var queued = 0, ready_at = 0s, flights = Map<(Flow, Size), (Link, Duration, Duration)>()
  for event in watched.events {
    id = (event.packet.flow, event.packet.serial)

    // Times can be a microsecond later than these, since the line carries fractions over.
    match event.stage {
      :dropped_by_queue => {}
      :queued => {
        if queued == 0 { ready_at = max(ready_at, event.at) }
        queued += 1
      }
      :sent(name) => {
        expect ready_at <= event.at <= ready_at + 1us
        link = if name is :main { watched.scenario.main } else { watched.scenario.standby }
        ready_at = event.at + 8s * event.packet.bytes / link.bits_per_second
        flights[id] = (link, event.at, ready_at + link.delay)
        queued -= 1
      }
      :delivered | :dropped_by_outage => {
        (link, sent_at, due_at) = flights.get(id) else panic("it wasn't sent")
        expect due_at <= event.at <= due_at + 1us
        expect (event.stage is :dropped_by_outage) == is_down(link, sent_at, event.at)
      }
    }
  }
}

test "a busy line keeps its speed, even where a packet takes less than a microsecond" (
  sketch: Sketch,
) {
  var scenario = Scenario { ..sketch.scenario(), calls: [], drill: no_drill }
  speed = scenario.main.bits_per_second * each(1, 1000, 100_000)
  scenario.main = Link { bits_per_second: speed, delay: 5ms }

  // The packets that have been sent since the queues were last empty.
  var queued = 0, busy_since: Duration? = none, bytes = 0
  for event in watch(scenario, busy_time).events {
    if event.stage is :queued { queued += 1 }
    if event.stage is not :sent(_) { continue }
    first_at = busy_since else event.at
    expect (event.at - first_at - 8s * bytes / speed).abs() <= 1us

    queued -= 1
    (busy_since, bytes) = if queued > 0 {
      (first_at, bytes + event.packet.bytes)
    } else {
      (none, 0)
    }
  }
}

// When a phone without jitter would offer each of the call's packets.
fn speech_times(call: Call) -> List<Duration> {
  var times = List<Duration>(), at: Duration = call.start
  while at < call.start + call.duration {
    times.push(at)
    at += call.packet_interval
  }

  times
}

test "a phone offers each of its packets once, and late by at most its jitter" (sketch: Sketch) {
  watched = sketch.watch()
  for index, call in watched.scenario.calls {
    offers = watched.offers(:call(index))
    times = speech_times(call)
    expect offers.size == times.size
    for number, event in offers {
      expect times[number] <= event.at <= times[number] + call.jitter
      expect event.packet.number == number and event.packet.bytes == call.packet_bytes
      expect event.packet.traffic_class == call.traffic_class
    }
  }
}

// How late each of a call's packets was offered.
fn lateness(scenario: Scenario, index: Size) -> List<Duration> {
  times = speech_times(scenario.calls[index])
  watch(scenario, 3 * busy_time)
    .offers(:call(index))
    .map(event => event.at - times[event.packet.number])
}

test "lateness depends only on the seed, the call's position, the packet's number and the jitter" (
  sketch: Sketch,
  other: Sketch,
) {
  (scenario, index) = (sketch.scenario(), each(0..2))
  call = scenario.calls[index]
  var changed = Scenario { ..other.scenario(), seed: scenario.seed }
  changed.calls[index] = Call {
    ..changed.calls[index],
    duration: call.duration * 2,
    packet_interval: call.packet_interval * 2,
    jitter: call.jitter,
  }

  expect lateness(changed, index) == lateness(scenario, index)
}

test "a transfer's packets are in its class, and as large as the part that they carry" (
  sketch: Sketch,
) {
  watched = sketch.watch()
  for event in watched.events {
    :transfer(index) = event.packet.flow else continue
    transfer = watched.scenario.transfers[index]
    expect event.packet.traffic_class == transfer.traffic_class
    expect event.packet.bytes == min(transfer.bytes - event.packet.number * 1460, 1460) + 40
  }
}

test "a call is silent just where a packet wasn't delivered in time" (sketch: Sketch, stop: Digit) {
  end: Time = each((stop + 1) * 330ms, busy_time + 2s)
  watched = sketch.watch(end)
  for index, call in watched.scenario.calls {
    delivered = watched.events.filter(
      event => event.packet.flow == :call(index) and event.stage is :delivered
    )
    due = speech_times(call).map(at => at + call.playout_delay).filter(at => at <= end)

    var gaps = List<Gap>(), missed = 0, was_heard = true
    for number, played_at in due {
      is_heard = delivered.any(event => event.packet.number == number and event.at <= played_at)
      if not is_heard {
        if was_heard { gaps.push(Gap { start: played_at, duration: 0s }) }
        gaps[gaps.size - 1].duration += call.packet_interval
        missed += 1
      }

      was_heard = is_heard
    }

    over_at = call.start + call.packet_interval * speech_times(call).size
    expect watched.simulation.call_report(index) == CallReport {
      packets_due: due.size,
      packets_missed: missed,
      silence: call.packet_interval * missed,
      longest_gap: gaps.map(gap => gap.duration).max() else 0s,
      gaps,
      outcome: if end < call.start {
        :not_started
      } else if end < over_at {
        :in_progress
      } else {
        :completed(over_at)
      },
    }
  }
}

test "a class's delays are those of its delivered packets" (sketch: Sketch) {
  watched = sketch.watch(1m)
  for class in 0..3 {
    var queued_at = Map<(Flow, Size), Duration>(), delays = List<Duration>()
    for event in watched.events.filter(each => each.packet.traffic_class == class) {
      id = (event.packet.flow, event.packet.serial)
      if event.stage is :queued { queued_at[id] = event.at }
      if event.stage is :delivered {
        delays.push(event.at - (queued_at.get(id) else panic("it wasn't queued")))
      }
    }

    report = watched.simulation.class_report(class) else panic("no class")
    expect (report.delays is none) == delays.is_empty()
    summary = report.delays else continue

    delays.sort()
    expect summary.min == delays.first() and summary.max == delays.last()
    expect summary.mean.micros() == delays.sum(delay => delay.micros()) / delays.size
    for (percent, estimate) in [(50, summary.median), (95, summary.p95), (99, summary.p99)] {
      exact = delays[(delays.size * percent - 1) / 100]
      expect exact <= estimate <= exact + exact / 100
    }
  }
}

test "within one microsecond, packets arrive, then are offered, and then one is chosen" (
  sketch: Sketch,
) {
  order = sketch.watch().events.map(
    event => (
      event.at,
      match event.stage {
        :delivered | :dropped_by_outage => 0
        :queued | :dropped_by_queue => 1
        :sent(_) => 2
      },
    )
  )

  expect order.is_sorted()
}

test "running in steps changes nothing" (sketch: Sketch, steps: [Digit; 8]) {
  var simulation = Simulation(sketch.scenario()), events = List<PacketEvent>()
  for step in steps {
    simulation.watch_until(simulation.now() + step * 50ms, event => events.push(event))
  }

  simulation.watch_until(busy_time, event => events.push(event))
  expect events == sketch.watch().events
}
