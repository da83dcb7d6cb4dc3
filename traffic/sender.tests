// Sends all that the window allows, and returns the segments.
fn Sender.burst(edit self, now: Duration = 0s) -> List<Int> {
  var segments = List<Int>()
  while @send(now) is some(transmission) { segments.push(transmission.segment) }
  segments
}

// Acknowledges a packet whose serial number is the same as its segment.
fn Sender.ack(edit self, number: Size, first_missing: Size) {
  of = Transmission { serial: number, segment: number }
  @acknowledge(Ack { of, offered_at: 0s, first_missing }, 40ms)
}

fn after_first_burst() -> Sender {
  var sender = Sender(1_000_000)
  expect sender.burst().size == 10
  sender
}

test "at first, each acknowledgment releases two packets" {
  var sender = after_first_burst()
  sender.ack(0, first_missing: 1)
  expect sender.burst() == [10, 11]
}

test "losses in one window halve it once, and are sent again first" {
  var sender = after_first_burst()
  for number in [1, 2, 4, 5, 6, 7, 8, 9] { sender.ack(number, first_missing: 0) }
  expect sender.burst() == [0, 3, 10, 11, 12]

  // Segment 0 is lost again, which is news.
  of = Transmission { serial: 11, segment: 3 }
  sender.acknowledge(Ack { of, offered_at: 40ms, first_missing: 0 }, 80ms)
  expect sender.window.packets == 2
}

test "a lost acknowledgment isn't a loss, if a later one covers it" {
  var sender = after_first_burst()
  sender.ack(1, first_missing: 2)
  expect sender.burst() == [10, 11, 12]
}

test "after a timeout it sends one packet, and waits twice as long" {
  var sender = after_first_burst()
  expect sender.deadline == 1s
  for (now, next) in [(1s, 3s), (3s, 7s)] {
    sender.time_out()
    expect sender.burst(now) == [0]
    expect sender.deadline == next
  }
}

test "segments that were only late aren't sent again" {
  var sender = after_first_burst()
  sender.time_out()
  sender.ack(9, first_missing: 10)
  expect sender.burst() == [10]
}

test "it stops once everything is acknowledged, even with a copy outstanding" {
  var sender = Sender(1)
  expect sender.burst() == [0]
  sender.time_out()
  expect sender.burst() == [0]
  sender.ack(0, first_missing: 1)
  expect sender.burst() == []
  expect sender.deadline is none
}
