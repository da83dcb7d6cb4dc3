// Compares how calls end in a whole simulation with a plain switchboard, which uses none of the
// library's helpers. It's given only the moves between links, and what a watcher saw arrive.

import ./runs { Watched, call_reports, outcomes, reported_totals, run, watch }
import ./sketches { CallSketch, Digit, Sketch, busy_time }
import /branchline { Simulation }
import /scenario { Call, Interval, LinkName, Patience, Scenario, Time }
import /traffic/listener { CallReport, Gap }
import /traffic/outcome { Outcome, OutcomeReport }

data CallerSketch { call: CallSketch, rank: Digit, silence: Digit, slack: Digit }
data Crowd { sketch: Sketch, budgets: [Digit; 2], callers: [CallerSketch; 6], is_quick: Bool }

const silences: [Interval; 8] = [100ms, 300ms, 1us, 20ms, 33_333us, 60ms, 250_001us, 1s]
const slacks: [Time; 10] = [1s, 0s, 1us, 10ms, 20ms, 40ms, 77_777us, 200ms, 500ms, 1h]

// Generated digits are often equal, so the index makes the calls differ.
fn Crowd.scenario(self) -> Scenario {
  var scenario = @sketch.scenario()
  scenario.calls = List.filled_by(6, index => {
    caller = @callers[index]
    Call {
      ..caller.call.call(index),
      start: (caller.call.flow.start + index / 2) % 10 * 100ms,
      rank: caller.rank * index % 3,
      patience: silences.get((caller.silence + index) % 10)
        .map(silence => Patience { silence, window: silence + slacks[caller.slack] }),
    }
  })

  // Each is just what some of the calls need, or just too little.
  budgets = @budgets.map(digit => {
    if digit == 9 { return none }
    some(scenario.calls[..(digit / 2 + 2) % 6].sum(call => need(call)) - digit % 2)
  })

  scenario.main.call_budget = budgets[0].map(budget => max(budget, 0))
  scenario.standby.call_budget = budgets[1].map(budget => max(budget, 0))

  // A packet can then be offered, delivered and played in one microsecond.
  if @is_quick {
    (scenario.main.bits_per_second, scenario.main.delay) = (1 << 40, 0s)
  }

  scenario
}

fn need(call: Call) -> Int {
  (call.packet_bytes * 8_000_000 - 1) / call.packet_interval.micros() + 1
}

fn end_of(call: Call) -> Duration {
  var end: Duration = call.start
  while end < call.start + call.duration { end += call.packet_interval }
  end
}

// When each of the call's packets was to be played, and whether it had come by then.
fn playout(watched: Watched, index: Size) -> List<(Duration, Bool)> {
  call = watched.scenario.calls[index]
  var packets = List.filled_by((end_of(call) - call.start) / call.packet_interval, number => {
    (call.start + number * call.packet_interval + call.playout_delay, false)
  })

  for event in watched.events {
    if event.packet.flow == :call(index) and event.stage is :delivered {
      edit packet = packets[event.packet.number]
      packet.1 = event.at <= packet.0
    }
  }

  packets
}

fn gaps_of(packets: [(Duration, Bool)], call: Call) -> List<Gap> {
  var gaps = List<Gap>(), was_heard = true
  for (played_at, is_heard) in packets {
    if was_heard and not is_heard { gaps.push(Gap { start: played_at, duration: 0s }) }
    if not is_heard { gaps[gaps.size - 1].duration += call.packet_interval }
    was_heard = is_heard
  }

  gaps
}

fn is_fed_up(gaps: [Gap], patience: Patience, at: Duration) -> Bool {
  covered = gaps.sum(gap => {
    max(min(gap.start + gap.duration, at) - max(gap.start, at - patience.window), 0s).micros()
  })

  covered >= patience.silence.micros()
}

// The silence in the window only grows during a gap, and never shrinks during one.
fn first_fed_up(gaps: [Gap], patience: Patience) -> Duration? {
  gap = try gaps.first_where(each => is_fed_up(gaps, patience, each.start + each.duration))
  var early = gap.start, late = gap.start + gap.duration
  while late - early > 1us {
    middle = early + (late - early) / 2
    if is_fed_up(gaps, patience, middle) { late = middle } else { early = middle }
  }

  late
}

fn budget_on(link: LinkName, scenario: Scenario) -> Int? {
  if link is :main { scenario.main.call_budget } else { scenario.standby.call_budget }
}

fn plain_outcomes(watched: Watched) -> List<Outcome> {
  (calls, switches) = (watched.scenario.calls, watched.simulation.switches())
  hang_ups = List.filled_by(calls.size, index => {
    first_fed_up(gaps_of(playout(watched, index), calls[index]), try calls[index].patience)
  })

  moments = calls.flat_map(call => [end_of(call), call.start])
    + hang_ups.filter_map(at => at)
    + switches.map(switch => switch.at)
  order = List
    .filled_by(calls.size, index => index)
    .sorted_by(index => (-calls[index].rank, calls[index].start))

  var states = List.filled(calls.size, Outcome.not_started)
  for now in moments.sorted().filter(at => at <= watched.simulation.now()) {
    for index, call in calls {
      edit state = states[index]
      if state is :not_started and call.duration == 0s and call.start == now {
        state = :completed(now)
      }

      if state is :in_progress and end_of(call) == now { state = :completed(now) }
      if state is :in_progress and hang_ups[index] == now { state = :hung_up(now) }
    }

    link: LinkName = switches.last_where(switch => switch.at <= now)?.to else :main
    var room = budget_on(link, watched.scenario) else Int.max_value()
    for index in order {
      is_starting = states[index] is :not_started and calls[index].start == now
      if not is_starting and states[index] is not :in_progress { continue }
      if need(calls[index]) <= room {
        room -= need(calls[index])
        states[index] = :in_progress
      } else {
        states[index] = if is_starting { :blocked(now) } else { :cut(now) }
      }
    }
  }

  states
}

fn is_stopped_by(outcome: Outcome, time: Duration) -> Bool {
  outcome is :blocked(at) | :cut(at) | :hung_up(at) and at <= time
}

test "calls end, and are reported, just as at a plain switchboard" (crowd: Crowd, stop: Digit) {
  end: Time = each(stop * 200ms, busy_time + 2s)
  watched = watch(crowd.scenario(), end)
  expected = plain_outcomes(watched)
  for index, outcome in expected {
    call = watched.scenario.calls[index]
    due = playout(watched, index).filter(((at, _)) => at <= end and not is_stopped_by(outcome, at))
    (gaps, missed) = (gaps_of(due, call), due.count(((_, is_heard)) => not is_heard))
    expect watched.simulation.call_report(index) == CallReport {
      packets_due: due.size,
      packets_missed: missed,
      silence: call.packet_interval * missed,
      longest_gap: gaps.map(gap => gap.duration).max() else 0s,
      gaps,
      outcome,
    }

    expect watched.simulation.call_totals(index) == reported_totals(watched.simulation, index)
  }

  expect watched.simulation.outcome_report() == OutcomeReport {
    not_started: expected.count(outcome => outcome is :not_started),
    in_progress: expected.count(outcome => outcome is :in_progress),
    completed: expected.count(outcome => outcome is :completed(_)),
    blocked: expected.count(outcome => outcome is :blocked(_)),
    cut: expected.count(outcome => outcome is :cut(_)),
    hung_up: expected.count(outcome => outcome is :hung_up(_)),
  }
}

fn without_limits(scenario: Scenario) -> Scenario {
  var plain = copy scenario
  (plain.main.call_budget, plain.standby.call_budget) = (none, none)
  for edit call in plain.calls { (call.rank, call.patience) = (0, none) }
  plain
}

test "a phone offers all its packets until its call is stopped, and none after" (crowd: Crowd) {
  watched = watch(crowd.scenario(), busy_time)
  plain = watch(without_limits(watched.scenario), busy_time)
  for index, outcome in outcomes(watched.simulation) {
    expect watched.offer_times(:call(index))
      == plain.offer_times(:call(index)).filter(at => not is_stopped_by(outcome, at))
  }
}

test "ranks, and budgets and patience that are never used up, change nothing" (crowd: Crowd) {
  var scenario = crowd.scenario()
  total = scenario.calls.sum(call => need(call))
  (scenario.main.call_budget, scenario.standby.call_budget) = (total, total)
  plain = watch(without_limits(scenario), 2 * busy_time)
  for index, report in call_reports(plain.simulation) {
    scenario.calls[index].patience = Patience { silence: report.silence + 1us, window: 1m }
  }

  watched = watch(scenario, 2 * busy_time)
  expect watched.events == plain.events
  expect call_reports(watched.simulation) == call_reports(plain.simulation)
}

test "between steps, the calls fit, and those that have ended stay ended" (crowd: Crowd) {
  scenario = crowd.scenario()
  var simulation = Simulation(scenario)
  while simulation.now() < busy_time {
    before = outcomes(simulation)
    simulation.run_until(simulation.now() + 50ms)

    var load = 0
    for index, outcome in outcomes(simulation) {
      if outcome is :in_progress { load += need(scenario.calls[index]) }
      if before[index] is not :not_started | :in_progress { expect outcome == before[index] }
      expect simulation.call_totals(index) == reported_totals(simulation, index)
    }

    if budget_on(simulation.active_link(), scenario) is some(budget) { expect load <= budget }
  }

  expect call_reports(simulation) == call_reports(run(scenario, busy_time))
}
