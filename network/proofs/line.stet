// Why the line's history keeps its rules.

part of line

// Whether what has gone ahead since any event, plus the credit that's left, is within the
// allowance.
spec fn pays_for(bucket: Bucket, history: [PacketEvent], classes: [TrafficClass]) -> Bool {
  now = latest(history)
  bucket.spent_at <= now <= max_time and every first in 0..history.size {
    (
      bytes_ahead(history, classes) - bytes_ahead(history[..first], classes)
        - bucket.allowance.burst_bytes
    ) * 8_000_000 + bucket.credit_at(now)
      <= bucket.allowance.bits_per_second * (now.micros() - history[first].at.micros())
  }
}

// The rule survives one more event, if the bucket paid for whatever went ahead in it.
proof fn stays_within_allowance(
  before: Bucket,
  after: Bucket,
  history: [PacketEvent],
  classes: [TrafficClass],
) {
  require history.size > 0 and after.allowance == before.allowance

  spec earlier = history[..history.size - 1]
  spec now = latest(history)

  require pays_for(before, earlier, classes)
    and keeps_to_allowance(earlier, classes, before.allowance)
  require latest(earlier) <= now <= max_time and after.spent_at <= now
  require after.credit_at(now)
    == before.credit_at(now)
      - (bytes_ahead(history, classes) - bytes_ahead(earlier, classes)) * 8_000_000

  claim pays_for(after, history, classes) and keeps_to_allowance(history, classes, after.allowance)

  earns_its_rate(before, latest(earlier), now)
}

// How much more than its share class `a` sent in these events, in the units of a lead.
spec fn excess(events: [PacketEvent], classes: [TrafficClass], a: Int, b: Int) -> Int {
  first = classes.get(a) else return 0
  second = classes.get(b) else return 0
  bytes_sent(events, a) * second.service.quantum() - bytes_sent(events, b) * first.service.quantum()
}

spec fn are_rivals(classes: [TrafficClass], a: Int, b: Int) -> Bool {
  a != b
    and classes.get(a) is some(first)
    and first.service is not :priority
    and classes.get(b) is some(second)
    and second.service is not :priority
}

// Whether each class's lead covers all that it has gained on another since both became busy.
spec fn leads_cover(scheduler: Scheduler, history: [PacketEvent], classes: [TrafficClass]) -> Bool {
  every a in 0..classes.size {
    every b in 0..classes.size {
      every first in 0..=history.size {
        if are_rivals(classes, a, b)
            and stays_busy(history, a, first, history.size)
            and stays_busy(history, b, first, history.size) {
          excess(history[first..], classes, a, b) < scheduler.lead(a, b)
        }
      }
    }
  }
}

// The rule survives one more event, if the leads moved by just what was sent in it.
proof fn stays_fair(
  before: Scheduler,
  after: Scheduler,
  history: [PacketEvent],
  classes: [TrafficClass],
) {
  require history.size > 0 and after.has_classes(classes)

  spec earlier = history[..history.size - 1]

  require leads_cover(before, earlier, classes) and shares_fairly(earlier, classes)
  require every a in 0..classes.size {
    every b in 0..classes.size {
      if are_rivals(classes, a, b) and waiting(history, a) > 0 and waiting(history, b) > 0 {
        after.lead(a, b) == before.lead(a, b) + excess(history[earlier.size..], classes, a, b)
      }
    }
  }

  claim leads_cover(after, history, classes) and shares_fairly(history, classes)

  leads_are_small(after, classes)

  // This step makes the search much shorter.
  prove every first in 0..history.size {
    every class in 0..classes.size {
      bytes_sent(history[first..], class)
        == bytes_sent(earlier[first..], class) + bytes_sent(history[earlier.size..], class)
    }
  }

  prove leads_cover(after, history, classes)
}
