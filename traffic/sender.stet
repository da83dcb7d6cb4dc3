// The sending end of a transfer. It sends again what was lost, and slows down when that happens.
//
// As in QUIC (RFC 9002), each packet has a new serial number, even if its segment was sent before.
// So an acknowledgment says exactly which packet arrived, and any earlier packet that's still
// unacknowledged is taken to be lost.

import ./segments { Segments }
import ./timeout { Timeout }
import ./window { Window }
import /scenario { TransferBytes }

pub data Transmission { serial: Size, segment: Size }

pub data Ack {
  of: Transmission,
  // When the sender offered that packet, which the receiver echoes.
  offered_at: Duration,
  // The receiver's first missing segment, which makes up for acknowledgments that were lost.
  first_missing: Size,
}

pub type Sender {
  acked: Segments,
  pub readonly packets_sent: Size = 0,
  // How many segments have been sent at least once.
  pub readonly segments_sent: Size = 0,
  // The packets that are neither acknowledged nor given up for lost, oldest first.
  outstanding: Deque<Transmission> = Deque(),
  // The segments to send again.
  lost: Heap<Size> = Heap(),
  window: Window = Window(),
  // Packets before this one were sent before the window last shrank, so they don't change it again.
  recovery_serial: Size = 0,
  timeout: Timeout = Timeout(),
  pub readonly timeouts: Size = 0,
  // When `time_out` is due. There's a deadline whenever a packet is outstanding.
  pub readonly deadline: Duration? = none,
}
  claim (@deadline is none) == @outstanding.is_empty()
  claim every index, transmission in @outstanding.items() {
    transmission.serial == @packets_sent - @outstanding.size + index
  }
  // Only slowing down excuses a later loss, and only of the packets that had been sent by then.
  claim every method except [acknowledge, time_out] { @recovery_serial == old @recovery_serial }
  claim @recovery_serial <= @packets_sent
  // Only a reply or a timeout changes the window or makes room in it.
  claim every method except [acknowledge, time_out] {
    identical(@window, old @window)
      and @packets_sent - @outstanding.size == old (@packets_sent - @outstanding.size)
  }
  claim every method except [acknowledge] { identical(@acked, old @acked) }

pub fn Sender.new(total_bytes: TransferBytes) -> Sender { Sender { acked: Segments(total_bytes) } }

// Returns the next packet to send, or none if the window is full or there's nothing to send.
pub fn Sender.send(edit self, now: Duration) -> Transmission? {
  claim if result is not none { @outstanding.size <= @window.packets }
  claim @packets_sent == old @packets_sent + Int(result is not none)

  if @outstanding.size >= @window.packets { return none }
  transmission = Transmission { serial: @packets_sent, segment: try @take_next_segment() }
  @packets_sent += 1
  @outstanding.push_back(transmission)
  if @deadline is none { @deadline = now + @timeout.duration }
  transmission
}

pub fn Sender.acknowledge(edit self, ack: Ack, now: Duration) {
  // It takes as arrived just what the reply says has arrived, so that no loss is overlooked.
  claim every segment: Size {
    @acked.has(segment)
      == ((old @acked).has(segment) or segment == ack.of.segment or segment < ack.first_missing)
  }

  // Later packets go on taking up room in the window, until the whole transfer has arrived.
  claim if not @acked.is_complete() {
    @outstanding.size == max(min(old @outstanding.size, @packets_sent - ack.of.serial - 1), 0)
  }

  // Losing any packet halves the window, unless it has slowed down since it sent that one.
  claim if (old self).has_new_loss(ack, @acked) {
    @window.packets <= max(old @window.packets / 2, 2)
  }

  // It never slows down without a loss, and an acknowledgment adds at most a packet to the window.
  claim if not (old self).has_new_loss(ack, @acked) {
    0 <= @window.packets - old @window.packets <= 1
  }

  claim @recovery_serial
    == if (old self).has_new_loss(ack, @acked) { @packets_sent } else { old @recovery_serial }

  @acked.add_all_before(ack.first_missing)
  @acked.add(ack.of.segment)
  @timeout.measure(now - ack.offered_at)

  var has_new_loss = false
  while @outstanding.first() is some(oldest) and oldest.serial <= ack.of.serial {
    spec settled = old @outstanding.size - @outstanding.size

    invariant settled >= 0 and @outstanding.items() == (old @outstanding).items()[settled..]
    invariant settled == 0 or @packets_sent - @outstanding.size <= ack.of.serial + 1
    invariant has_new_loss == any each in (old @outstanding).items()[..settled] {
      @recovery_serial <= each.serial <= ack.of.serial and not @acked.has(each.segment)
    }

    if not @acked.has(oldest.segment) {
      @lost.push(oldest.segment, is_lower)
      if oldest.serial >= @recovery_serial { has_new_loss = true }
    }

    @outstanding.pop_front()
  }

  prove @outstanding.is_empty() or @packets_sent - @outstanding.size > ack.of.serial
  if has_new_loss {
    @window.halve()
    @recovery_serial = @packets_sent
  } else if ack.of.serial >= @recovery_serial {
    @window.grow()
  }

  if @acked.is_complete() { @outstanding.clear() }
  @deadline = if @outstanding.is_empty() { none } else { now + @timeout.duration }
}

spec fn Sender.has_new_loss(self, ack: Ack, acked: Segments) -> Bool {
  any each in @outstanding.items() {
    @recovery_serial <= each.serial <= ack.of.serial and not acked.has(each.segment)
  }
}

// Gives up on every outstanding packet, since nothing was acknowledged by the deadline.
pub fn Sender.time_out(edit self) {
  claim @window.packets == 1

  while @outstanding.pop_front() is some(oldest) { @lost.push(oldest.segment, is_lower) }
  @deadline = none
  @window.collapse()
  @recovery_serial = @packets_sent
  @timeout.back_off()
  @timeouts += 1
}

fn Sender.take_next_segment(edit self) -> Size? {
  // A segment that seemed lost may only have been late.
  while @lost.pop(is_lower) is some(segment) {
    if not @acked.has(segment) { return segment }
  }

  if @segments_sent == @acked.count() { return none }
  @segments_sent += 1
  @segments_sent - 1
}

fn is_lower(a: Size, b: Size) -> Bool { a < b }
