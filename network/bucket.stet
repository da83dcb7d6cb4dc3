// The token buckets that hold priority traffic to its allowances.

import ./packet { microbits_per_byte }
import /scenario { Allowance, LinkName, PacketBytes, Time }

// Its credit and its capacity are in millionths of a bit.
pub type Bucket { pub readonly allowance: Allowance, credit: i128, pub readonly spent_at: Time }
  where 0 <= credit <= capacity(allowance)

pub fn capacity(allowance: Allowance) -> i128 { i128(allowance.burst_bytes) * microbits_per_byte }

pub fn Bucket.full(allowance: Allowance) -> Bucket {
  Bucket { allowance, credit: capacity(allowance), spent_at: 0s }
}

pub fn Bucket.credit_at(self, now: Time) -> i128 {
  earned = i128(@allowance.bits_per_second) * (now.micros() - @spent_at.micros())
  min(@credit + earned, capacity(@allowance))
}

// Returns false, and spends nothing, if there isn't enough credit.
pub fn Bucket.spend(edit self, bytes: PacketBytes, now: Time) -> Bool {
  left = @credit_at(now) - bytes * microbits_per_byte
  if left < 0 { return false }
  (@credit, @spent_at) = (left, now)
  true
}

// Credit builds up at the allowance's full rate, until there's a whole burst.
pub proof fn earns_its_rate(bucket: Bucket, earlier: Time, later: Time) {
  require bucket.spent_at <= earlier <= later

  spec earned = bucket.allowance.bits_per_second * (later.micros() - earlier.micros())
  claim bucket.credit_at(later)
    == min(bucket.credit_at(earlier) + earned, bucket.allowance.burst_bytes * 8 * 1s.micros())
}

// A standby link that has no bucket of its own shares the main link's.
pub type Buckets { main: Bucket, standby: Bucket? }

pub fn Buckets.full(main: Allowance, standby: Allowance?) -> Buckets {
  claim result.are_shared() == (standby is none)
  claim result.on(:main).allowance == main and result.on(:standby).allowance == (standby else main)

  // Each link starts with its whole burst.
  claim every link: LinkName {
    result.on(link).credit_at(0s) == result.on(link).allowance.burst_bytes * 8 * 1s.micros()
  }

  Buckets { main: Bucket.full(main), standby: standby.map(allowance => Bucket.full(allowance)) }
}

pub fn Buckets.on(self, link: LinkName) -> edit Bucket {
  if link is :standby and edit @standby is some(own) { own } else { @main }
}

// The main link's, and the standby link's if it has its own.
pub spec fn Buckets.allowances(self) -> (Allowance, Allowance?) {
  (@main.allowance, @standby?.allowance)
}

pub spec fn Buckets.are_shared(self) -> Bool { @standby is none }

// Whether that link's bucket has paid for the bytes, and any other is as it was.
pub spec fn Buckets.has_spent(
  self,
  before: Buckets,
  link: LinkName,
  bytes: Int,
  now: Time,
) -> Bool {
  @are_shared() == before.are_shared() and every each: LinkName {
    if each == link or @are_shared() {
      @on(each).allowance == before.on(each).allowance
        and @on(each).spent_at == now
        and @on(each).credit_at(now) == before.on(each).credit_at(now) - bytes * microbits_per_byte
    } else {
      identical(@on(each), before.on(each))
    }
  }
}
