// Compares each transfer in a whole simulation with a plain sender, which follows NOTES.md and the
// RFCs and uses none of the library's helpers. It's given only the deliveries that a watcher saw.

import ./runs { Watched, watch }
import ./sketches { Sketch, is_down }
import /scenario { Link, LinkName, Scenario, Time, Transfer }

data Offer { at: Duration, segment: Size }

// `held` is how many segments the far end had, without a hole, when it replied.
data Reply { at: Duration, serial: Size, held: Size }

type PlainSender {
  is_acked: List<Bool>,
  offers: List<Offer> = [],
  // The offers before this one have been acknowledged or given up for lost.
  settled: Size = 0,
  // How many offers there had been when it last slowed down.
  slowed_at: Size = 0,
  window: Int = 10,
  threshold: Int = Int.max_value(),
  acks: Int = 0,
  // The round trip's mean and deviation.
  estimate: (Duration, Duration)? = none,
  timeout: Duration = 1s,
  deadline: Duration? = none,
  timeouts: Int = 0,
}

fn PlainSender.fill_window(edit self, now: Duration) {
  for segment in 0..@is_acked.size {
    if @offers.size - @settled >= @window { break }
    if @is_acked[segment] or @offers[@settled..].any(offer => offer.segment == segment) { continue }
    @offers.push(Offer { at: now, segment })
  }

  is_waiting = @settled < @offers.size and @is_acked.has(false)
  @deadline = if is_waiting { now + @timeout } else { none }
}

fn PlainSender.hear(edit self, reply: Reply) {
  while @deadline is some(deadline) and deadline < reply.at { @time_out(deadline) }

  expect reply.serial < @offers.size
  offer = @offers[reply.serial]
  @is_acked[offer.segment] = true
  for segment in 0..reply.held { @is_acked[segment] = true }

  sample = reply.at - offer.at
  (mean, deviation) = match @estimate {
    none => (sample, sample / 2)
    some((usual, spread)) => ((usual * 7 + sample) / 8, (spread * 3 + (usual - sample).abs()) / 4)
  }

  @estimate = (mean, deviation)
  @timeout = mean + max(deviation * 4, 200ms)

  first = min(max(@settled, @slowed_at), reply.serial)
  if @offers[first..reply.serial].any(earlier => not @is_acked[earlier.segment]) {
    @slow_down(min(@window, max(@window / 2, 2)))
  } else if reply.serial >= @slowed_at {
    @acks += 1
    if @window < @threshold or @acks >= @window { (@window, @acks) = (@window + 1, 0) }
  }

  @settled = max(@settled, reply.serial + 1)
  @fill_window(reply.at)
}

fn PlainSender.time_out(edit self, now: Duration) {
  threshold = @threshold
  is_repeat = @window == 1
  @slow_down(1)
  if is_repeat { @threshold = threshold }

  @settled = @offers.size
  @timeout = max(@timeout, min(@timeout * 2, 1m))
  @timeouts += 1
  @fill_window(now)
}

fn PlainSender.slow_down(edit self, window: Int) {
  @threshold = max(@window / 2, 2)
  (@window, @acks, @slowed_at) = (window, 0, @offers.size)
}

fn segment_count(transfer: Transfer) -> Size { transfer.bytes.ceil_div(1460) }

// Returns the replies that get back to a transfer's sender, in the order that they do.
fn replies(watched: Watched, index: Size) -> List<Reply> {
  var sent_on = Map<Size, LinkName>(), arrived = Set<Size>(), held: Size = 0, found = List<Reply>()
  for event in watched.events.filter(each => each.packet.flow == :transfer(index)) {
    if event.stage is :sent(name) { sent_on[event.packet.serial] = name }
    if event.stage is not :delivered { continue }
    arrived.add(event.packet.number)
    while arrived.has(held) { held += 1 }

    is_main = sent_on.get(event.packet.serial) is some(:main)
    link = if is_main { watched.scenario.main } else { watched.scenario.standby }
    at = event.at + link.delay
    if not is_down(link, event.at, at) {
      found.push(Reply { at, serial: event.packet.serial, held })
    }
  }

  found.sorted_by(reply => reply.at)
}

// By then every generated transfer has finished.
const end: Time = 5m

fn expect_plain_senders(watched: Watched) {
  for index, transfer in watched.scenario.transfers {
    offers = watched.offers(:transfer(index))
      .map(each => Offer { at: each.at, segment: each.packet.number })

    var plain = PlainSender { is_acked: List.filled(segment_count(transfer), false) }
    plain.fill_window(transfer.start)
    for reply in replies(watched, index) { plain.hear(reply) }

    report = watched.simulation.transfer_report(index) else panic("no transfer")
    expect plain.offers == offers and plain.deadline is none
    expect report.packets_sent == offers.size and report.timeouts == plain.timeouts
  }
}

test "a sender offers just the packets that a plain one would, and when it would" (sketch: Sketch) {
  expect_plain_senders(sketch.watch(end))
}

test "it does so where replies often come just at its deadline" (sketch: Sketch) {
  // Every packet takes 100ms to send, and every delay and start is a multiple of 50ms.
  var scenario = Scenario { ..sketch.scenario(), calls: [] }
  for edit transfer in scenario.transfers { transfer.bytes = transfer.bytes.round_up(1460) }
  scenario.main = Link {
    ..scenario.main,
    bits_per_second: 120_000,
    delay: sketch.main.delay * 50ms,
  }

  scenario.standby = Link {
    ..scenario.standby,
    bits_per_second: 120_000,
    delay: sketch.standby.delay * 50ms,
  }

  edit probing = scenario.probing
  probing.timeout = max(probing.timeout, sketch.main.delay * 100ms)  // That's the round trip.
  probing.interval = max(probing.interval, probing.timeout)

  expect_plain_senders(watch(scenario, end))
}
