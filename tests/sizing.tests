// Checks README.md's rule for the calls' burst and queue.

import ./branch { branch_with, missed, outcomes, run }
import /scenario { Allowance, Call, Drill, Link, LinkSpeed, Patience, Scenario, Transfer }
import /traffic/outcome { Outcome }

data Room { burst_bytes: Size, queue_limit: Size }

// This has to say what README.md does.
fn advised_room(scenario: Scenario, call_count: Size) -> Room {
  largest = scenario.calls.map(call => call.packet_bytes).max() else panic("no calls")
  Room { burst_bytes: call_count * largest, queue_limit: call_count * 2 }
}

// The calls need the standby link's whole allowance, beside a backup.
fn rehearsal(speed: LinkSpeed, call_count: Size) -> Scenario {
  var scenario = branch_with(8_000_000, call_count, 19_999us)
  for edit call in scenario.calls { call.patience = Patience { silence: 3s, window: 10s } }
  scenario.standby = Link { bits_per_second: speed, delay: 40ms, call_budget: call_count * 80_000 }
  scenario.transfers = [Transfer { traffic_class: 1, start: 0s, bytes: 30_000_000 }]
  Scenario { ..scenario, seed: 1, drill: Drill { start: 10s, duration: 20s } }
}

fn with_standby_room(take scenario: Scenario, room: Room) -> Scenario {
  bits_per_second = scenario.calls.size * 80_000
  scenario.standby_allowance = Allowance { bits_per_second, burst_bytes: room.burst_bytes }
  scenario.classes[0].queue_limit = room.queue_limit
  scenario
}

test "too small a burst or queue breaks up calls that fit their budget" {
  one = with_standby_room(rehearsal(800_000, 1), Room { burst_bytes: 200, queue_limit: 2 })
  expect outcomes(run(one)) == [:hung_up(18.23s)]

  two = with_standby_room(rehearsal(512_000, 2), Room { burst_bytes: 400, queue_limit: 4 })
  expect outcomes(run(two)) == [:hung_up(19.35s), :hung_up(19.47s)]

  slow = with_standby_room(rehearsal(256_000, 1), Room { burst_bytes: 3000, queue_limit: 2 })
  expect outcomes(run(slow)) == [:completed(1m)] and missed(slow) == [152]
}

test "a few calls on a slow link have no gap, when they're sized as README.md says" {
  (speed, call_count) = each((800_000, 1), (512_000, 2), (256_000, 1))
  scenario = rehearsal(speed, call_count)
  sized = with_standby_room(scenario, advised_room(scenario, call_count))
  expect missed(sized) == List.filled(call_count, 0)
  expect outcomes(run(sized)) == List.filled(call_count, Outcome.completed(1m))
}
