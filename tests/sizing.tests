// Checks README.md's rule for the calls' burst and queue.

import random
import ./branch { branch_with, usual_call }
import ./runs { missed, outcomes, run }
import /scenario {
  Allowance, Call, Drill, Interval, Link, LinkSpeed, PacketBytes, Patience, Scenario, Seed, Time,
  Transfer,
}
import /traffic/outcome { Outcome }

data Room { burst_bytes: Size, queue_limit: Size }

// These two have to say what README.md does.
fn advised_room(scenario: Scenario, call_count: Size) -> Room {
  sizes = scenario.calls.map(call => call.packet_bytes)
  interval = scenario.calls.map(call => call.packet_interval).min() else panic("no calls")
  packets_each = 2 + sending_time(scenario, 1500).micros().ceil_div(interval.micros())
  burst_bytes = call_count * packets_each * largest_packet(scenario)
  Room { burst_bytes, queue_limit: burst_bytes.ceil_div(sizes.min() else panic("no calls")) }
}

// What the playout delay needs beyond the jitter and the longer of the links' delays.
fn advised_wait(scenario: Scenario, call_count: Size) -> Duration {
  sending_time(scenario, 1500 + call_count * 2 * largest_packet(scenario))
}

fn largest_packet(scenario: Scenario) -> PacketBytes {
  scenario.calls.map(call => call.packet_bytes).max() else panic("no calls")
}

// On the slower link, rounded up.
fn sending_time(scenario: Scenario, bytes: Size) -> Duration {
  speed = min(scenario.main.bits_per_second, scenario.standby.bits_per_second)
  (bytes * 8_000_000).ceil_div(speed) * 1us
}

// The calls need the standby link's whole allowance, beside a backup.
fn rehearsal(speed: LinkSpeed, call_count: Size) -> Scenario {
  var scenario = branch_with(calls: call_count, jitter: 19_999us)
  for edit call in scenario.calls { call.patience = Patience { silence: 3s, window: 10s } }
  scenario.standby = Link { bits_per_second: speed, delay: 40ms, call_budget: call_count * 80_000 }
  scenario.transfers = [Transfer { traffic_class: 1, start: 0s, bytes: 30_000_000 }]
  Scenario { ..scenario, seed: 1, drill: Drill { start: 10s, duration: 20s } }
}

fn with_standby_room(take scenario: Scenario, room: Room) -> Scenario {
  bits_per_second = scenario.calls.size * 80_000
  scenario.standby_allowance = Allowance { bits_per_second, burst_bytes: room.burst_bytes }
  scenario.classes[0].queue_limit = room.queue_limit
  scenario
}

test "too small a burst or queue breaks up calls that fit their budget" {
  one = with_standby_room(rehearsal(800_000, 1), Room { burst_bytes: 200, queue_limit: 2 })
  expect outcomes(run(one)) == [:hung_up(18.23s)]

  two = with_standby_room(rehearsal(512_000, 2), Room { burst_bytes: 400, queue_limit: 4 })
  expect outcomes(run(two)) == [:hung_up(19.35s), :hung_up(19.47s)]

  slow = with_standby_room(rehearsal(256_000, 1), Room { burst_bytes: 3000, queue_limit: 2 })
  expect outcomes(run(slow)) == [:completed(1m)] and missed(slow) == [152]
}

test "a few calls on a slow link have no gap, when they're sized as README.md says" {
  (speed, call_count, room) = each(
    (800_000, 1, Room { burst_bytes: 600, queue_limit: 3 }),
    (512_000, 2, Room { burst_bytes: 1600, queue_limit: 8 }),
    (256_000, 1, Room { burst_bytes: 1000, queue_limit: 5 }),
  )
  scenario = rehearsal(speed, call_count)
  expect advised_room(scenario, call_count) == room
  expect 19_999us + 40ms + advised_wait(scenario, call_count) <= usual_call.playout_delay

  sized = with_standby_room(scenario, room)
  expect missed(sized) == List.filled(call_count, 0)
  expect outcomes(run(sized)) == List.filled(call_count, Outcome.completed(1m))
}

const drawn_time: Time = 4s

const speeds: [LinkSpeed; 8] = [
  64_000, 256_000, 384_000, 512_000, 600_000, 800_000, 2_048_000, 10_000_000,
]

const codecs: [(PacketBytes, Interval); 6] = [
  (200, 20ms),
  (60, 20ms),
  (120, 10ms),
  (280, 30ms),
  (74, 33_333us),
  (1500, 200ms),
]

fn pick<T: Owned + Copy>(edit rng: random.Rng, choices: [T]) -> T {
  choices[rng.below(choices.size)]
}

// The links are healthy, and the calls compete with two backups. Each link's budget is just what
// some of the phones need, and is its whole allowance. It's often most of the link's speed.
fn drawn_study(edit rng: random.Rng) -> Scenario {
  speed = pick(edit rng, speeds)
  var scenario =
    branch_with(calls: 0, main_speed: min(speed * pick(edit rng, [1, 2, 30]), 10_000_000))
  scenario.standby = Link { bits_per_second: speed, delay: rng.below(50) * 1ms }
  scenario.seed = rng.next()
  scenario.transfers = List.filled_by(2, index => Transfer {
    traffic_class: 1,
    start: index * 1s,
    bytes: scenario.main.bits_per_second / 4,
  })

  scenario.drill = Drill {
    start: pick(edit rng, [0s, 1s, 1s + 1us, 1_234_567us]),
    duration: pick(edit rng, [0s, 1us, 30ms, 1s, 1h, 1h]),
  }

  phones = drawn_phones(edit rng)
  is_busy = rng.below(2) == 0
  for phone in phones {
    scenario.calls.append(if is_busy { calls_in_a_row(edit rng, phone) } else { [phone] })
  }

  (main, standby) = (most_need(phones, scenario.main), most_need(phones, scenario.standby))
  (scenario.main.call_budget, scenario.standby.call_budget) = (main, standby)
  scenario.priority_allowance.bits_per_second = main
  if rng.below(4) > 0 {
    scenario.standby_allowance = Allowance {
      ..scenario.priority_allowance,
      bits_per_second: standby,
    }
  }

  scenario
}

// The worst cases are phones that are in step, and phones with nearly a whole interval of jitter.
fn drawn_phones(edit rng: random.Rng) -> List<Call> {
  kinds = [pick(edit rng, codecs), pick(edit rng, codecs)]
  (is_mixed, is_in_step, has_jitter) = (rng.below(3) == 0, rng.below(2) == 0, rng.below(4) > 0)
  List.filled_by(pick(edit rng, [1, 1, 2, 2, 3, 5, 8, 25]), index => {
    (packet_bytes, packet_interval) = kinds[if is_mixed { index % 2 } else { 0 }]
    Call {
      ..usual_call,
      start: if is_in_step { 0s } else { rng.below(packet_interval.micros()) * 1us },
      duration: drawn_time,
      packet_bytes,
      packet_interval,
      jitter: if has_jitter { packet_interval - 1us } else { 0s },
    }
  })
}

// Each starts just as the last ends, and some outrank those in progress.
fn calls_in_a_row(edit rng: random.Rng, phone: Call) -> List<Call> {
  var calls = List<Call>(), start = phone.start
  while start < drawn_time {
    duration = phone.packet_interval * (1 + rng.below(100))
    calls.push(Call { ..phone, start, duration, rank: Int(rng.below(8) == 0) })
    start += duration
  }

  calls
}

// What the first few phones need: as many of them as the link's speed has room for.
fn most_need(phones: [Call], link: Link) -> Size {
  var total: Size = 0
  for phone in phones {
    if total + phone.need() > link.bits_per_second { break }
    total += phone.need()
  }

  total
}

// The most calls that are in progress at once, where one that's cut goes on counting.
fn calls_at_once(scenario: Scenario, end: Time) -> Size {
  ends = outcomes(run(Scenario { ..scenario, transfers: [] }, end))
  spans = List.filled_by(ends.size, index => {
    start = scenario.calls[index].start
    if ends[index] is :completed(at) | :blocked(at) { (start, at) } else { (start, end) }
  })

  spans.map(((at, _)) => spans.count(((start, stop)) => start <= at < stop)).max() else 0
}

// Each call gets the least playout delay that README.md allows.
fn sized_as_advised(take scenario: Scenario, end: Time) -> Scenario {
  call_count = max(calls_at_once(scenario, end), 1)
  room = advised_room(scenario, call_count)
  scenario.classes[0].queue_limit = room.queue_limit
  scenario.priority_allowance.burst_bytes = room.burst_bytes
  if edit scenario.standby_allowance is some(own) { own.burst_bytes = room.burst_bytes }

  wait = advised_wait(scenario, call_count) + max(scenario.main.delay, scenario.standby.delay)
  for edit call in scenario.calls { call.playout_delay = call.jitter + wait }
  scenario
}

test "on any healthy links, calls that are sized as README.md says have no gap" (seed: Seed) {
  var rng = random.new(seed)
  end: Time = 1m
  for _ in 0..10 {
    scenario = sized_as_advised(drawn_study(edit rng), end)
    expect missed(scenario, end) == List.filled(scenario.calls.size, 0)
  }
}
