// A sender's congestion window, as in TCP Reno (RFC 5681), counted in packets.

// This is RFC 6928's.
const initial_size = 10

pub type Window {
  // How many packets the sender may have unacknowledged.
  pub readonly packets: Size = initial_size,
  // Below this it doubles in each round trip, and from there it grows by one packet. There's none
  // until the first loss.
  threshold: Size? = none,
  acks_since_growth: Size = 0,
} where packets >= 1

pub fn Window.new() -> Window { Window {} }

pub fn Window.grow(edit self) {
  @acks_since_growth += 1
  if @threshold is some(threshold) and @packets >= threshold and @acks_since_growth < @packets {
    return
  }

  @packets += 1
  @acks_since_growth = 0
}

pub fn Window.halve(edit self) {
  // A loss slows the sender, unless it's already down to two packets, and never speeds it up.
  claim @packets <= max(old @packets / 2, 2) and @packets <= old @packets

  threshold = max(@packets / 2, 2)
  self = Window { packets: min(@packets, threshold), threshold }
}

// Starts again from one packet. Timeouts in a row keep the first one's threshold.
pub fn Window.collapse(edit self) {
  claim @packets == 1

  if @packets > 1 { @halve() }
  self = Window { packets: 1, threshold: @threshold }
}
