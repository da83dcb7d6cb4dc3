// Keeps a queue for each class, and chooses the packet to send next.

import ./bucket { Bucket }
import ./packet { Packet }
import /scenario { Allowance, Positive, Service, Time, TrafficClass }

type Queue {
  service: Service,
  limit: Positive,
  packets: Deque<Packet> = Deque(),
  // The bytes that the class has earned in the round robin, and not yet sent.
  deficit: Int = 0,
}

pub type Scheduler {
  queues: List<Queue>,
  // The class that the round robin visited last.
  turn: Size,
  pub readonly bucket: Bucket,
}

pub fn Scheduler.new(classes: [TrafficClass], allowance: Allowance) -> Scheduler {
  Scheduler {
    queues: classes.map(class => Queue { service: class.service, limit: class.queue_limit }),
    turn: max(classes.size - 1, 0),
    bucket: Bucket.full(allowance),
  }
}

pub fn Scheduler.class_count(self) -> Size { @queues.size }

pub fn Scheduler.queued(self, class: Size) -> Size {
  require class < @class_count()

  @queues[class].packets.size
}

pub fn Scheduler.is_empty(self) -> Bool { @queues.all(queue => queue.packets.is_empty()) }

// Returns false if the packet's queue is full.
pub fn Scheduler.enqueue(edit self, packet: Packet) -> Bool {
  require packet.traffic_class < @class_count()

  edit queue = @queues[packet.traffic_class]
  if queue.packets.size >= queue.limit { return false }
  queue.packets.push_back(packet)
  true
}

// Whether a class without priority has a packet queued.
pub fn Scheduler.others_wait(self) -> Bool {
  @queues.any(queue => queue.service is not :priority and not queue.packets.is_empty())
}

// Priority traffic that holds nobody up doesn't use its allowance.
pub fn Scheduler.dequeue(edit self, now: Time) -> Packet? {
  others_wait = @others_wait()
  if @queues.find_where(queue => queue.is_urgent()) is some(class) {
    edit packets = @queues[class].packets
    if not others_wait or @bucket.spend(packets[0].bytes, now) { return packets.pop_front() }
  }

  if others_wait { @dequeue_in_turn() } else { none }
}

fn Scheduler.dequeue_in_turn(edit self) -> Packet {
  loop {
    if @queues[@turn].pop_within_deficit() is some(packet) { return packet }
    @turn = if @turn + 1 < @queues.size { @turn + 1 } else { 0 }
    @queues[@turn].begin_turn()
  }
}

fn Queue.is_urgent(self) -> Bool { @service is :priority and not @packets.is_empty() }

fn Queue.begin_turn(edit self) {
  if @service is :round_robin(quantum) and not @packets.is_empty() { @deficit += quantum }
}

fn Queue.pop_within_deficit(edit self) -> Packet? {
  bytes = (try @packets.first()).bytes
  if @service is :priority or bytes > @deficit { return none }

  // A class that runs out of packets can't save up for a later burst.
  @deficit = if @packets.size == 1 { 0 } else { @deficit - bytes }
  @packets.pop_front()
}
