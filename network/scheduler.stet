// Keeps a queue for each class, and chooses the packet to send next.

part proofs/scheduler

import ./bucket { Buckets }
import ./packet { Packet, microbits_per_byte }
import /scenario { Allowance, LinkName, QueueLimit, Service, Time, TrafficClass, max_packet_bytes }

type Queue {
  service: Service,
  limit: QueueLimit,
  packets: Deque<Packet> = Deque(),
  // The bytes that the class has earned in the round robin, and not yet sent.
  deficit: Int = 0,
}

pub type Scheduler {
  queues: List<Queue>,
  // The class that the round robin visited last.
  turn: Size,
  pub readonly buckets: Buckets,
}
  claim every class, queue in @queues {
    every packet in queue.packets.items() { packet.traffic_class == class }
  }
  claim has_small_deficits(@queues, @turn) and @turn < max(@queues.size, 1)

pub fn Scheduler.new(
  classes: [TrafficClass],
  allowance: Allowance,
  standby_allowance: Allowance? = none,
) -> Scheduler {
  claim result.class_count() == classes.size
  claim identical(result.buckets, Buckets.full(allowance, standby_allowance))
  claim result.has_classes(classes)
  claim every index, class in classes {
    result.queued(index) == 0 and result.has_priority(index) == (class.service is :priority)
  }

  Scheduler {
    queues: classes.map(class => Queue { service: class.service, limit: class.queue_limit }),
    turn: max(classes.size - 1, 0),
    buckets: Buckets.full(allowance, standby_allowance),
  }
}

pub fn Scheduler.class_count(self) -> Size { @queues.size }

pub fn Scheduler.queued(self, class: Size) -> Size {
  require class < @class_count()

  @queues[class].packets.size
}

pub spec fn Scheduler.has_priority(self, class: Int) -> Bool {
  @queues.get(class) is some(queue) and queue.service is :priority
}

pub fn Scheduler.is_empty(self) -> Bool {
  claim result == every class in 0..@class_count() { @queued(class) == 0 }

  @queues.all(queue => queue.packets.is_empty())
}

// Returns false if the packet's queue is full.
pub fn Scheduler.enqueue(edit self, packet: Packet) -> Bool {
  require packet.traffic_class < @class_count()

  claim result == old (@queued(packet.traffic_class) < @queues[packet.traffic_class].limit)
  claim @has_same_classes(old self) and identical(@buckets, old @buckets)
  claim every a in 0..@class_count() {
    every b in 0..@class_count() { @lead(a, b) == (old self).lead(a, b) }
  }

  claim every class in 0..@class_count() {
    @queued(class) == (old self).queued(class) + Int(result and class == packet.traffic_class)
  }

  edit queue = @queues[packet.traffic_class]
  if queue.packets.size >= queue.limit { return false }
  queue.packets.push_back(packet)
  true
}

// Whether a class without priority has a packet queued.
pub fn Scheduler.others_wait(self) -> Bool {
  claim result == any class in 0..@class_count() { not @has_priority(class) and @queued(class) > 0 }

  @queues.any(queue => queue.service is not :priority and not queue.packets.is_empty())
}

// Chooses the packet to send on `link`. Priority traffic that holds nobody up doesn't use its
// allowance.
pub fn Scheduler.dequeue(edit self, link: LinkName, now: Time) -> Packet? {
  // The line is never left idle while a packet waits, and only the packet that's returned leaves.
  claim (result is none) == old @is_empty()
  claim if result is some(packet) {
    @is_without(packet, old self)
  } else {
    identical(self, old self)
  }

  // Priority traffic goes first whenever that link has credit for its packet.
  claim if old @queues.first_where(queue => queue.is_urgent()) is some(queue)
      and queue.packets[0].bytes * microbits_per_byte <= old @buckets.on(link).credit_at(now) {
    result == queue.packets[0]
  }

  // Credit is spent on just the priority packets that are sent while others wait.
  claim if result is some(packet) and @has_priority(packet.traffic_class) and old @others_wait() {
    @buckets.has_spent(old @buckets, link, packet.bytes, now)
  } else {
    identical(@buckets, old @buckets)
  }

  claim if result is some(packet) { @has_counted(packet, old self) }

  claim terminates

  others_wait = @others_wait()
  if @queues.find_where(queue => queue.is_urgent()) is some(class) {
    edit packets = @queues[class].packets
    if not others_wait or @buckets.on(link).spend(packets[0].bytes, now) {
      return packets.pop_front()
    }
  }

  if others_wait { @dequeue_in_turn() } else { none }
}

fn Scheduler.dequeue_in_turn(edit self) -> Packet {
  proved require @others_wait()

  claim @is_without(result, old self) and not @has_priority(result.traffic_class)
  claim identical(@buckets, old @buckets)
  claim @has_counted(result, old self)

  @skip_empty_rounds()

  // This class can send on its next turn at the latest.
  spec ready = @queues.find_where(queue => queue.can_send_after(1)) else 0
  spec var turns = 0
  loop {
    decreases turns_until(@queues, @turn, ready)

    // However small the quanta are, the turn goes round at most once for each packet.
    invariant turns + turns_until(@queues, @turn, ready) <= @queues.size
    invariant 0 <= ready < @queues.size
      and @turn < @queues.size
      and @queues[ready].can_send_after(1)

    // The turn only passes when what is left is less than a packet.
    invariant has_small_deficits(@queues, @turn)

    // Passing the turn changes no lead.
    invariant leads_moved(old @queues, old @turn, @queues, @turn, 0, 0)

    spec before = @queues
    spec last_turn = @turn
    if @queues[@turn].pop_within_deficit() is some(packet) {
      prove packet.traffic_class == @turn
      prove every class, queue in before { queue.packets.size == (old @queues)[class].packets.size }
      proof sending_moves_leads(before, @queues, @turn, packet)
      return packet
    }

    @turn = if @turn + 1 < @queues.size { @turn + 1 } else { 0 }
    @queues[@turn].earn(1)
    spec turns += 1
    proof a_turn_keeps_leads(before, @queues, last_turn, @turn)
  }
}

// With quanta that are smaller than a packet, many rounds can pass in which no class can send. This
// gives each class what it would earn in them.
fn Scheduler.skip_empty_rounds(edit self) {
  proved require @others_wait()

  claim any queue in @queues { queue.can_send_after(1) }
  claim @turn == old @turn and identical(@buckets, old @buckets) and @has_same_classes(old self)
  claim every class, queue in @queues { identical(queue.packets, (old @queues)[class].packets) }
  claim leads_moved(old @queues, @turn, @queues, @turn, 0, 0)

  rounds = @empty_rounds()
  spec before = @queues
  for class in 0..@queues.size {
    invariant @queues.size == before.size and every index, queue in @queues {
      queue.has_earned(before[index], if index < class { rounds } else { 0 })
    }

    @queues[class].earn(rounds)
  }

  proof rounds_keep_leads(before, @queues, @turn, rounds)
}

fn Scheduler.empty_rounds(self) -> Size {
  proved require @others_wait()

  claim result == 0 or every queue in @queues { not queue.can_send_after(result) }
  claim any queue in @queues { queue.can_send_after(result + 1) }

  var fewest: Size = max_packet_bytes
  for class, queue in @queues {
    invariant fewest == 0 or every each in @queues[..class] { not each.can_send_after(fewest) }

    if queue.rounds_to_wait() is some(rounds) { fewest = min(fewest, rounds) }
  }

  fewest
}

pub spec fn Scheduler.has_classes(self, classes: [TrafficClass]) -> Bool {
  @queues.size == classes.size
    and every index, queue in @queues { queue.service == classes[index].service }
}

pub spec fn Scheduler.has_same_classes(self, before: Scheduler) -> Bool {
  @queues.size == before.queues.size
    and every class, queue in @queues { queue.service == before.queues[class].service }
}

// Whether the packet's class has one packet fewer than it had, and the others have as many.
pub spec fn Scheduler.is_without(self, packet: Packet, before: Scheduler) -> Bool {
  @has_same_classes(before)
    and packet.traffic_class < @class_count()
    and every class in 0..@class_count() {
      @queued(class) == before.queued(class) - Int(class == packet.traffic_class)
    }
}

// How far class `a` is ahead of class `b` in the round robin, in bytes times the other's quantum.
pub spec fn Scheduler.lead(self, a: Int, b: Int) -> Int { lead(@queues, @turn, a, b) }

// Whether the lead between any two classes that still wait has moved by just that packet.
pub spec fn Scheduler.has_counted(self, packet: Packet, before: Scheduler) -> Bool {
  leads_moved(before.queues, before.turn, @queues, @turn, packet.traffic_class, packet.bytes)
}

// No class is ever more than a round and two packets ahead of another.
pub proof fn leads_are_small(scheduler: Scheduler, classes: [TrafficClass]) {
  require scheduler.has_classes(classes)

  claim every a, ahead in classes {
    every b, behind in classes {
      if a != b
          and ahead.service is :round_robin(first)
          and behind.service is :round_robin(second) {
        0 < scheduler.lead(a, b) < first * second + max_packet_bytes * (first + second)
      }
    }
  }
}

spec fn Queue.is_sharing(self) -> Bool { @service is not :priority and not @packets.is_empty() }

fn Queue.is_urgent(self) -> Bool { @service is :priority and not @packets.is_empty() }

spec fn Queue.can_send_after(self, rounds: Int) -> Bool {
  @is_sharing() and @packets[0].bytes <= @deficit + rounds * @service.quantum()
}

// Returns how many whole rounds will pass before the one in which it can send, or none if it isn't
// waiting for a turn.
fn Queue.rounds_to_wait(self) -> Size? {
  claim (result is not none) == @is_sharing()
  claim if result is some(rounds) {
    @can_send_after(rounds + 1) and (rounds == 0 or not @can_send_after(rounds))
  }

  :round_robin(quantum) = @service else return none
  shortfall = (try @packets.first()).bytes - @deficit
  if shortfall <= quantum { 0 } else { (shortfall - 1) / quantum }
}

spec fn Queue.has_earned(self, before: Queue, rounds: Int) -> Bool {
  @service == before.service
    and identical(@packets, before.packets)
    and @deficit == before.deficit + if @is_sharing() { rounds * @service.quantum() } else { 0 }
}

fn Queue.earn(edit self, rounds: Size) {
  if @service is :round_robin(quantum) and not @packets.is_empty() { @deficit += quantum * rounds }
}

fn Queue.pop_within_deficit(edit self) -> Packet? {
  bytes = (try @packets.first()).bytes
  if @service is :priority or bytes > @deficit { return none }

  // A class that runs out of packets can't save up for a later burst.
  @deficit = if @packets.size == 1 { 0 } else { @deficit - bytes }
  @packets.pop_front()
}
