// The token bucket that holds priority traffic to its allowance.

import ./packet { microbits_per_byte }
import /scenario { Allowance, PacketBytes, Time }

// Its credit and its capacity are in millionths of a bit.
pub type Bucket { pub readonly allowance: Allowance, credit: i128, pub readonly spent_at: Time }
  where 0 <= credit <= capacity(allowance)

pub fn capacity(allowance: Allowance) -> i128 { i128(allowance.burst_bytes) * microbits_per_byte }

pub fn Bucket.full(allowance: Allowance) -> Bucket {
  Bucket { allowance, credit: capacity(allowance), spent_at: 0s }
}

pub fn Bucket.credit_at(self, now: Time) -> i128 {
  earned = i128(@allowance.bits_per_second) * (now.micros() - @spent_at.micros())
  min(@credit + earned, capacity(@allowance))
}

// Returns false, and spends nothing, if there isn't enough credit.
pub fn Bucket.spend(edit self, bytes: PacketBytes, now: Time) -> Bool {
  left = @credit_at(now) - bytes * microbits_per_byte
  if left < 0 { return false }
  (@credit, @spent_at) = (left, now)
  true
}

// Credit builds up at the allowance's full rate, until there's a whole burst.
pub proof fn earns_its_rate(bucket: Bucket, earlier: Time, later: Time) {
  require bucket.spent_at <= earlier <= later

  spec earned = bucket.allowance.bits_per_second * (later.micros() - earlier.micros())
  claim bucket.credit_at(later)
    == min(bucket.credit_at(earlier) + earned, bucket.allowance.burst_bytes * 8 * 1s.micros())
}
