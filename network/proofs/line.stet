// Why the line's history keeps its rules.

part of line

// Whether the traffic on those links has kept to the bucket's allowance, and still would if it
// spent all the credit that's left.
spec fn pays_for(
  bucket: Bucket,
  history: [PacketEvent],
  classes: [TrafficClass],
  links: Links,
) -> Bool {
  now = latest(history)
  keeps_to_allowance(history, classes, links, bucket.allowance)
    and bucket.spent_at <= now <= max_time
    and every first in 0..history.size {
      (
        bytes_ahead(history, classes, links) - bytes_ahead(history[..first], classes, links)
          - bucket.allowance.burst_bytes
      ) * 8_000_000 + bucket.credit_at(now)
        <= bucket.allowance.bits_per_second * (now.micros() - history[first].at.micros())
    }
}

spec fn all_pay(buckets: Buckets, history: [PacketEvent], classes: [TrafficClass]) -> Bool {
  pays_for(buckets.on(:main), history, classes, :only(:main))
    and pays_for(buckets.on(:standby), history, classes, :only(:standby))
    and if buckets.are_shared() { pays_for(buckets.on(:main), history, classes, :both) }
}

// The rule survives one more event, if the bucket paid for whatever went ahead in it. A shared
// bucket may have paid for the other link too.
proof fn stays_within_allowance(
  before: Bucket,
  after: Bucket,
  history: [PacketEvent],
  classes: [TrafficClass],
  links: Links,
) {
  require history.size > 0 and after.allowance == before.allowance

  spec earlier = history[..history.size - 1]
  spec now = latest(history)

  require pays_for(before, earlier, classes, links)
  require latest(earlier) <= now <= max_time and after.spent_at <= now
  require after.credit_at(now)
    <= before.credit_at(now)
      - (bytes_ahead(history, classes, links) - bytes_ahead(earlier, classes, links)) * 8_000_000

  claim pays_for(after, history, classes, links)

  // Since the event before, the credit has grown no faster than the allowance's rate.
  earns_its_rate(before, latest(earlier), now)
}

// It does so on every link, if a packet that went ahead was paid for on the one that it took.
proof fn stays_within_allowances(
  before: Buckets,
  after: Buckets,
  history: [PacketEvent],
  classes: [TrafficClass],
) {
  require history.size > 0

  spec earlier = history[..history.size - 1]
  spec last = history[history.size - 1]

  require all_pay(before, earlier, classes) and latest(earlier) <= last.at <= max_time
  require if last.stage is :sent(link) and goes_ahead(last.packet, earlier, classes) {
    after.has_spent(before, link, last.packet.bytes, last.at)
  } else {
    identical(after, before)
  }

  claim all_pay(after, history, classes)

  stays_within_allowance(before.on(:main), after.on(:main), history, classes, :only(:main))
  stays_within_allowance(before.on(:standby), after.on(:standby), history, classes, :only(:standby))
  if before.are_shared() {
    stays_within_allowance(before.on(:main), after.on(:main), history, classes, :both)
  }
}

// How much more than its share class `a` sent in these events, in the units of a lead.
spec fn excess(events: [PacketEvent], classes: [TrafficClass], a: Int, b: Int) -> Int {
  first = classes.get(a) else return 0
  second = classes.get(b) else return 0
  bytes_sent(events, a) * second.service.quantum() - bytes_sent(events, b) * first.service.quantum()
}

spec fn are_rivals(classes: [TrafficClass], a: Int, b: Int) -> Bool {
  a != b
    and classes.get(a) is some(first)
    and first.service is not :priority
    and classes.get(b) is some(second)
    and second.service is not :priority
}

// Whether each class's lead covers all that it has gained on another since both became busy.
spec fn leads_cover(scheduler: Scheduler, history: [PacketEvent], classes: [TrafficClass]) -> Bool {
  every a in 0..classes.size {
    every b in 0..classes.size {
      every first in 0..=history.size {
        if are_rivals(classes, a, b)
            and stays_busy(history, a, first, history.size)
            and stays_busy(history, b, first, history.size) {
          excess(history[first..], classes, a, b) < scheduler.lead(a, b)
        }
      }
    }
  }
}

// The rule survives one more event, if the leads moved by just what was sent in it.
proof fn stays_fair(
  before: Scheduler,
  after: Scheduler,
  history: [PacketEvent],
  classes: [TrafficClass],
) {
  require history.size > 0 and after.has_classes(classes)

  spec earlier = history[..history.size - 1]

  require leads_cover(before, earlier, classes) and shares_fairly(earlier, classes)
  require every a in 0..classes.size {
    every b in 0..classes.size {
      if are_rivals(classes, a, b) and waiting(history, a) > 0 and waiting(history, b) > 0 {
        after.lead(a, b) == before.lead(a, b) + excess(history[earlier.size..], classes, a, b)
      }
    }
  }

  claim leads_cover(after, history, classes) and shares_fairly(history, classes)

  leads_are_small(after, classes)

  // This step makes the search much shorter.
  prove every first in 0..history.size {
    every class in 0..classes.size {
      bytes_sent(history[first..], class)
        == bytes_sent(earlier[first..], class) + bytes_sent(history[earlier.size..], class)
    }
  }

  prove leads_cover(after, history, classes)
}
