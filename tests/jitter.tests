// Worked examples of phones that don't keep perfect time.

import ./branch { branch_with }
import ./runs { missed, run, watch, watch_in_steps }
import /branchline { Simulation }
import /scenario { Scenario, Seed, Time, Transfer }
import /traffic/listener { Gap }

test "without jitter, one of six calls takes all the loss, whatever the seed" (seed: Seed) {
  expect missed(Scenario { ..branch_with(calls: 6, main_speed: 400_000), seed })
    == [0, 0, 0, 0, 0, 2989]
}

test "with jitter, six calls share the loss on a line that has room for five" {
  scenario = Scenario {
    ..branch_with(calls: 6, jitter: 19_999us, main_speed: 400_000),
    seed: u64(each(0..5)),
  }

  for count in missed(scenario) { expect 350 <= count <= 650 }
}

test "without jitter, calls that overload their class can shut a transfer out" {
  jitter: Time = each(0s, 19_999us)
  var scenario = branch_with(calls: 6, jitter: jitter, main_speed: 400_000)
  scenario.classes[1].queue_limit = 16
  for index, edit call in scenario.calls {
    (call.traffic_class, call.start, call.duration) = (1, 20ms * index / 6, 600s)
  }

  scenario.transfers = [Transfer { traffic_class: 1, start: 10s, bytes: 2000 }]
  report = run(scenario, 600s).transfer_report(0) else panic("no transfer")
  if jitter == 0s {
    expect report.bytes_delivered == 0 and report.timeouts == 14
  } else {
    expect report.duration == 7_192_375us
  }
}

test "twenty calls that start together overflow their queue only if they have no jitter" {
  expect missed(branch_with(calls: 20, main_speed: 20_000_000))
    == List.filled(16, 0) + List.filled(4, 3000)
  expect missed(branch_with(calls: 20, jitter: 5ms, main_speed: 20_000_000)) == List.filled(20, 0)
}

// Each of its packets arrives 10.2ms after it's offered.
const one_call = branch_with(calls: 1, jitter: 5ms)

fn offers(scenario: Scenario) -> List<Duration> { watch(scenario).offer_times(:call(0)) }

test "lateness doesn't add up" {
  times = offers(one_call)
  expect times.size == 3000
  for number, at in times { expect number * 20ms <= at <= number * 20ms + 5ms }
}

test "jitter uses up playout delay" {
  var scenario = copy one_call
  scenario.calls[0].playout_delay = 15_200us
  expect missed(scenario) == [0]

  scenario.calls[0].playout_delay = 12_700us
  expect 1350 <= missed(scenario)[0] <= 1650

  scenario.calls[0].playout_delay = 10_199us
  expect run(scenario).call_report(0) is some(report)
    and report.gaps == [Gap { start: 10_199us, duration: 1m }]
}

test "a class's delays leave jitter out" {
  delays = run(one_call).class_report(0)?.delays
  expect delays?.min == 10.2ms and delays?.max == 10.2ms
}

test "a slow link or other traffic doesn't change when a phone offers its packets" {
  expect offers(branch_with(calls: 1, jitter: 5ms, main_speed: 64_000)) == offers(one_call)

  transfer = Transfer { traffic_class: 1, start: 0s, bytes: 1_000_000 }
  expect offers(Scenario { ..branch_with(calls: 2, jitter: 5ms), transfers: [transfer] })
    == offers(one_call)
}

test "running in steps doesn't change those times, and another seed does" {
  expect watch_in_steps(one_call, 7ms).offer_times(:call(0)) == offers(one_call)
  expect offers(Scenario { ..one_call, seed: 1 }) != offers(one_call)
}

test "a jitter has to be less than its call's packet interval" {
  var scenario = branch_with(calls: 2)
  scenario.calls[1].jitter = 20ms
  expect Simulation(scenario) fails :jitter_too_long(:call(1))

  scenario.calls[1].jitter = 19_999us
  expect missed(scenario) == [0, 0]
}
