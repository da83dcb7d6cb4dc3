// Checks what README.md says of the shares that transfers get.

import random
import ./branch { branch_with }
import ./runs { class_counts, run }
import /scenario { Quantum, QueueLimit, Scenario, Seed, Time, TrafficClass, Transfer }

// This has to say what README.md does.
fn are_advised(scenario: Scenario) -> Bool {
  var round = 0
  for class in scenario.classes {
    :round_robin(quantum) = class.service else continue
    if quantum > class.queue_limit * 750 { return false }
    round += quantum
  }

  speed_left = scenario.main.bits_per_second - scenario.calls.sum(call => call.need())
  1s * (round * 8) / speed_left <= 200ms
}

// Each quantum has a class, with a backup that outlasts the study.
fn with_backups(take scenario: Scenario, quanta: [Quantum], queue_limit: QueueLimit) -> Scenario {
  scenario.classes.truncate(1)
  for quantum in quanta {
    traffic_class = scenario.classes.size
    scenario.classes.push(TrafficClass { service: :round_robin(quantum), queue_limit })
    scenario.transfers.push(Transfer { traffic_class, start: 0s, bytes: 1_000_000_000 })
  }

  scenario
}

fn delivered(scenario: Scenario, end: Time) -> List<Int> {
  simulation = run(scenario, end)
  List.filled_by(scenario.transfers.size, index => {
    simulation.transfer_report(index)?.bytes_delivered else panic("no transfer")
  })
}

test "small quanta give their shares, and README.md allows them" {
  scenario = with_backups(branch_with(calls: 0), [1500, 3000, 7500], 64)
  expect delivered(scenario, 600s) == [73_000_000, 145_997_080, 364_992_700]
  expect are_advised(scenario)
}

test "large quanta can reverse the shares, and README.md rules them out" {
  scenario = with_backups(branch_with(calls: 0), [50_000, 100_000, 250_000], 64)
  expect delivered(scenario, 600s) == [89_998_780, 43_192_640, 450_550_160]
  expect not are_advised(scenario)
}

test "a slow round upsets the shares even with deep queues, and README.md rules it out" {
  scenario =
    with_backups(branch_with(calls: 0, main_speed: 2_000_000), [50_000, 100_000, 250_000], 400)
  expect delivered(scenario, 600s).map(bytes => bytes / 1_000_000) == [2, 16, 126]
  expect run(scenario, 600s).transfer_report(0) is some(report) and report.timeouts > 0
  expect not are_advised(scenario)
}

test "backups get their shares to within 5%, with any quanta that README.md allows" (seed: Seed) {
  var rng = random.new(seed)

  // Calls take up to half of the link. Its round trip is no longer than it takes to send half a
  // queue.
  speed = 256_000 << rng.below(7)
  queue_limit = 8 + rng.below(8 << rng.below(5))
  packet_time = 12_000s / speed
  end: Time = packet_time * 20_000
  call_count = min(rng.below(4), speed / 160_000)
  var link = branch_with(calls: call_count, jitter: 19_999us, main_speed: speed)
  for edit call in link.calls { call.duration = end }
  link.main.delay = min(packet_time * rng.below(queue_limit + 1) / 4, 100ms)

  // The quanta start at a megabyte or more, and shrink until they're allowed.
  weights = List.filled_by(2 + rng.below(3), _ => 1 + rng.below(8))
  var unit = 1_000_000
  while not are_advised(with_backups(link, weights.map(weight => weight * unit), queue_limit)) {
    unit = unit * 9 / 10
  }

  // This counts packets, since a transfer's progress stops at one that's waiting to be resent.
  simulation = run(with_backups(link, weights.map(weight => weight * unit), queue_limit), end)
  packets = List.filled_by(weights.size, index => class_counts(simulation, index + 1).delivered)
  for index, weight in weights {
    share = packets.sum() * weight / weights.sum()
    expect share > 0 and (packets[index] - share).abs() <= share / 20
  }
}
