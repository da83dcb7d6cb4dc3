// What the caller supplies: the links, the classes and the traffic.

// The largest packet, with its headers, as on Ethernet.
pub const max_packet_bytes = 1500

pub type PacketBytes = Int where 1 <= it <= max_packet_bytes
pub type Positive = Size where it >= 1

// How a class gets its turn on the line.
pub type Service =
  // Deficit round robin. The number is the quantum: the bytes that the class earns in each round.
  | round_robin(Positive)

pub data TrafficClass {
  service: Service,
  // How many packets can wait. One that finds the queue full is dropped.
  queue_limit: Positive,
}
