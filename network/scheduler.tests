import /scenario { PacketBytes, Quantum }

// It earns a byte each millisecond.
const allowance = Allowance { bits_per_second: 8000, burst_bytes: 400 }
const urgent = TrafficClass { service: :priority, queue_limit: 1000 }

fn sharing(quantum: Quantum) -> TrafficClass {
  TrafficClass { service: :round_robin(quantum), queue_limit: 1000 }
}

fn Scheduler.offer(edit self, class: Size, bytes: PacketBytes, number: Size = 0) -> Bool {
  @enqueue(Packet {
    flow: :call(0),
    number,
    serial: number,
    traffic_class: class,
    bytes,
    offered_at: 0s,
  })
}

fn Scheduler.fill(edit self, class: Size, count: Size, bytes: PacketBytes) {
  for number in 0..count { expect @offer(class, bytes, number) }
}

fn Scheduler.next(edit self, now: Time = 0s, link: LinkName = :main) -> Packet {
  @dequeue(link, now) else panic("a packet is queued")
}

fn Scheduler.next_classes(
  edit self,
  count: Size,
  now: Time = 0s,
  link: LinkName = :main,
) -> List<Int> {
  List.filled_by(count, _ => Int(@next(now, link).traffic_class))
}

test "a queue keeps its order, and refuses packets when it's full" {
  var scheduler = Scheduler([TrafficClass { ..sharing(100), queue_limit: 2 }], allowance)
  scheduler.fill(0, 2, 500)
  expect not scheduler.offer(0, 1)
  expect scheduler.next().number == 0
  expect scheduler.next().number == 1
  expect scheduler.dequeue(:main, 0s) is none
}

test "a class carries what it didn't use into the next round" {
  var scheduler = Scheduler([sharing(500), sharing(500)], allowance)
  scheduler.fill(0, 9, 750)
  scheduler.fill(1, 9, 250)
  expect scheduler.next_classes(10) == [1, 1, 0, 1, 1, 0, 1, 1, 1, 1]
}

test "a class that goes idle loses its deficit" {
  var scheduler = Scheduler([sharing(1000), sharing(1000)], allowance)
  scheduler.fill(0, 1, 100)
  scheduler.fill(1, 9, 1000)
  expect scheduler.next_classes(4) == [0, 1, 1, 1]
  scheduler.fill(0, 9, 500)
  expect scheduler.next_classes(4) == [0, 0, 1, 0]
}

test "quanta that are far smaller than a packet don't slow the round robin down" {
  var scheduler = Scheduler([sharing(3)] + List.filled(9999, sharing(1)), allowance)
  for class in 0..2 { scheduler.fill(class, 1000, 1500) }
  expect scheduler.next_classes(1000).count(class => class == 0) == 750
}

type SmallQuantum = Int where 1 <= it <= 4000
data Backlog { quantum: SmallQuantum, bytes: PacketBytes }

// This is Shreedhar and Varghese's bound: two busy classes are at most a round apart, plus the
// packet that the one behind is saving up for.
test "busy classes get bytes in proportion to their quanta" (backlogs: [Backlog; 3]) {
  var scheduler = Scheduler(backlogs.map(backlog => sharing(backlog.quantum)), allowance)
  var sent = [0; 3]
  for class, backlog in backlogs { scheduler.fill(class, 100, backlog.bytes) }

  for _ in 0..100 {
    packet = scheduler.next()
    sent[packet.traffic_class] += packet.bytes
    for a, ahead in backlogs {
      for b, behind in backlogs {
        expect (sent[a] - ahead.quantum) * behind.quantum < (sent[b] + behind.bytes) * ahead.quantum
      }
    }
  }
}

test "priority traffic goes first until its allowance runs out, and again once it has earned more" {
  var scheduler = Scheduler([sharing(1500), urgent], allowance)
  scheduler.fill(0, 9, 1500)
  scheduler.fill(1, 9, 200)
  expect scheduler.next_classes(3) == [1, 1, 0]
  expect scheduler.next_classes(1, 200ms - 1us) == [0]
  expect scheduler.next_classes(2, 200ms) == [1, 0]

  // However long it has been quiet, it saves up no more than its burst.
  expect scheduler.next_classes(3, 1h) == [1, 1, 0]
}

test "priority traffic can use a line that nobody else wants, at no cost to its allowance" {
  var scheduler = Scheduler([sharing(1500), urgent], allowance)
  scheduler.fill(1, 9, 200)
  expect scheduler.next_classes(4) == [1, 1, 1, 1]
  scheduler.fill(0, 1, 1500)
  expect scheduler.next_classes(4) == [1, 1, 0, 1]
}

test "priority classes share one allowance, in the order that they're listed" {
  var scheduler = Scheduler([urgent, urgent, sharing(1500)], allowance)
  scheduler.fill(2, 1, 1500)
  scheduler.fill(1, 2, 200)
  scheduler.fill(0, 1, 200)
  expect scheduler.next_classes(4) == [0, 1, 2, 1]
}

test "each link earns credit at its own rate, up to its own burst, while the other is in use" {
  // It earns a byte every two milliseconds.
  standby = Allowance { bits_per_second: 4000, burst_bytes: 600 }
  var scheduler = Scheduler([sharing(1500), urgent], allowance, standby)
  scheduler.fill(0, 20, 1500)
  scheduler.fill(1, 20, 200)
  expect scheduler.next_classes(4, 0s, :standby) == [1, 1, 1, 0]
  expect scheduler.next_classes(3, 0s, :main) == [1, 1, 0]
  expect scheduler.next_classes(3, 400ms, :main) == [1, 1, 0]
  expect scheduler.next_classes(2, 400ms, :standby) == [1, 0]
  expect scheduler.next_classes(4, 1h, :standby) == [1, 1, 1, 0]
  expect scheduler.next_classes(3, 1h, :main) == [1, 1, 0]
}
