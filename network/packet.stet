import /scenario { Flow, PacketBytes }

// Bits per second times microseconds is a whole number of these millionths of a bit.
pub const microbits_per_byte = 8_000_000

pub data Packet {
  flow: Flow,
  // Which part of its flow it carries, counting from 0. A part that's sent again keeps its number.
  number: Size,
  // How many packets its flow sent before it.
  serial: Size,
  traffic_class: Size,
  bytes: PacketBytes,
  // When it was offered to the line.
  offered_at: Duration,
}
