// Both ends of one transfer.

import ./segments { Segments }
import ./sender { Ack, Sender, Transmission }
import /network/packet { Packet }
import /scenario { Time, Transfer }

pub data TransferReport {
  // What the far end can read, which is everything up to the first missing byte. It leaves out
  // headers, and counts a byte once however often it arrived.
  bytes_delivered: Int,
  // From the transfer's start until all of it had arrived, or none if it hasn't yet.
  duration: Duration?,
  // This includes those that were sent again.
  packets_sent: Int,
  packets_resent: Int,
  timeouts: Int,
}

pub type Connection {
  pub readonly transfer: Transfer,
  pub sender: Sender,
  // When the sender's deadline will next be looked at.
  pub alarm: Duration? = none,
  received: Segments,
  duration: Duration? = none,
}
  claim @received.total_bytes == @transfer.bytes
  claim (@duration is not none) == @received.is_complete()

pub fn Connection.new(transfer: Transfer) -> Connection {
  Connection { transfer, sender: Sender(transfer.bytes), received: Segments(transfer.bytes) }
}

pub spec fn Connection.has(self, segment: Size) -> Bool { @received.has(segment) }

// Whether it has that many of the transfer's first bytes, and not the next.
pub spec fn Connection.has_just(self, bytes: Int) -> Bool {
  0 <= bytes <= @transfer.bytes
    and every byte in 0..bytes { @has(byte / 1460) }
    and (bytes == @transfer.bytes or not @has(bytes / 1460))
}

// Takes a packet at the far end, and returns the reply.
pub fn Connection.receive(edit self, packet: Packet, now: Time) -> Ack {
  claim every segment: Size {
    @received.has(segment) == (segment == packet.number or (old @received).has(segment))
  }

  // The reply names that packet, and vouches for nothing that hasn't arrived.
  claim result.of.serial == packet.serial and result.of.segment == packet.number
  claim every segment in 0..result.first_missing { @has(segment) }

  // A second copy changes neither the progress nor the time that the transfer took.
  claim if old @received.has(packet.number) { identical(self, old self) }

  @received.add(packet.number)
  if @duration is none and @received.is_complete() { @duration = now - @transfer.start }
  Ack {
    of: Transmission { serial: packet.serial, segment: packet.number },
    offered_at: packet.offered_at,
    first_missing: @received.first_missing,
  }
}

pub fn Connection.report(self) -> TransferReport {
  claim result.bytes_delivered == @received.bytes_in_order()
  claim @has_just(result.bytes_delivered)
  claim (result.duration is not none) == (result.bytes_delivered == @transfer.bytes)

  TransferReport {
    bytes_delivered: @received.bytes_in_order(),
    duration: @duration,
    packets_sent: @sender.packets_sent,
    packets_resent: @sender.packets_sent - @sender.segments_sent,
    timeouts: @sender.timeouts,
  }
}
