// Why the line's history keeps its rules.

part of line

// Whether what has gone ahead since any event, plus the credit that's left, is within the
// allowance.
spec fn pays_for(bucket: Bucket, history: [PacketEvent], classes: [TrafficClass]) -> Bool {
  now = latest(history)
  bucket.spent_at <= now <= max_time and every first in 0..history.size {
    (
      bytes_ahead(history, classes) - bytes_ahead(history[..first], classes)
        - bucket.allowance.burst_bytes
    ) * 8_000_000 + bucket.credit_at(now)
      <= bucket.allowance.bits_per_second * (now.micros() - history[first].at.micros())
  }
}

// The rule survives one more event, if the bucket paid for whatever went ahead in it.
proof fn stays_within_allowance(
  before: Bucket,
  after: Bucket,
  history: [PacketEvent],
  classes: [TrafficClass],
) {
  require history.size > 0 and after.allowance == before.allowance

  spec earlier = history[..history.size - 1]
  spec now = latest(history)

  require pays_for(before, earlier, classes)
    and keeps_to_allowance(earlier, classes, before.allowance)
  require latest(earlier) <= now <= max_time and after.spent_at <= now
  require after.credit_at(now)
    == before.credit_at(now)
      - (bytes_ahead(history, classes) - bytes_ahead(earlier, classes)) * 8_000_000

  claim pays_for(after, history, classes) and keeps_to_allowance(history, classes, after.allowance)

  earns_its_rate(before, latest(earlier), now)
}
