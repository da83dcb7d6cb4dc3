// A transfer is cut into segments, one for each packet. This records which of them have arrived.

import /scenario { PacketBytes, TransferBytes, max_packet_bytes }

// The IP and TCP headers, which take time on the line but aren't part of the transfer.
const header_bytes = 40
const max_payload = max_packet_bytes - header_bytes

pub fn segment_count(total_bytes: TransferBytes) -> Size { total_bytes.ceil_div(max_payload) }

// Returns the bytes of the transfer that a segment carries. Only the last can be short.
pub fn payload(total_bytes: TransferBytes, segment: Size) -> Size {
  require segment < segment_count(total_bytes)

  min(total_bytes - segment * max_payload, max_payload)
}

pub fn packet_bytes(total_bytes: TransferBytes, segment: Size) -> PacketBytes {
  require segment < segment_count(total_bytes)

  payload(total_bytes, segment) + header_bytes
}

pub type Segments {
  pub readonly total_bytes: TransferBytes,
  // The first segment that's missing. All those before it have arrived.
  pub readonly first_missing: Size = 0,
  // The segments after that one that have arrived.
  ahead: Set<Size> = Set(),
}
  claim @first_missing <= segment_count(@total_bytes)
  claim every segment in @ahead { @first_missing < segment < segment_count(@total_bytes) }

pub fn Segments.new(total_bytes: TransferBytes) -> Segments {
  claim every segment: Size { not result.has(segment) }

  Segments { total_bytes }
}

pub fn Segments.count(self) -> Size { segment_count(@total_bytes) }

pub fn Segments.has(self, segment: Size) -> Bool { segment < @first_missing or @ahead.has(segment) }

pub fn Segments.add(edit self, segment: Size) {
  require segment < @count()

  claim @total_bytes == old @total_bytes
  claim every other: Size { @has(other) == (other == segment or (old self).has(other)) }

  // A segment that's sent again counts only once.
  claim if old @has(segment) { identical(self, old self) }

  if @has(segment) { return }
  if segment > @first_missing {
    @ahead.add(segment)
    return
  }

  @first_missing += 1
  while @ahead.has(@first_missing) {
    @ahead.swap_remove(@first_missing)
    @first_missing += 1
  }
}

pub fn Segments.add_all_before(edit self, end: Size) {
  claim @total_bytes == old @total_bytes
  claim every other: Size { @has(other) == (other < end or (old self).has(other)) }

  for segment in @first_missing..end { @add(segment) }
}

// How much of the transfer the far end can read, which is everything up to the first missing byte.
pub fn Segments.bytes_in_order(self) -> Size {
  claim result <= @total_bytes
  claim every byte in 0..result { @has(byte / max_payload) }
  claim result == @total_bytes or not @has(result / max_payload)

  min(@first_missing * max_payload, @total_bytes)
}

pub fn Segments.is_complete(self) -> Bool {
  claim result == every segment in 0..@count() { @has(segment) }
  claim result == (@bytes_in_order() == @total_bytes)

  prove not @has(@first_missing)
  @first_missing == @count()
}
