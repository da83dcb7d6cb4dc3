// Why the round robin is fair. Two busy classes' lead changes only when one of them sends, and
// small deficits keep it within a round and two packets.

part of scheduler

// A class can't save up more than a packet from one round to the next.
spec fn has_small_deficits(queues: [Queue], turn: Int) -> Bool {
  every class, queue in queues {
    0
        <= queue.deficit
        < max_packet_bytes + (if class == turn { queue.service.quantum() } else { 0 })
      and (queue.deficit == 0 or queue.is_sharing())
  }
}

spec fn lead(queues: [Queue], turn: Int, a: Int, b: Int) -> Int {
  opaque

  first = queues.get(a) else return 0
  second = queues.get(b) else return 0
  had_extra_turn = if a <= b { a <= turn < b } else { turn < b or a <= turn }
  (if had_extra_turn { first.service.quantum() * second.service.quantum() } else { 0 })
    + (max_packet_bytes - first.deficit) * second.service.quantum()
    + second.deficit * first.service.quantum()
}

spec fn leads_moved(
  before: [Queue],
  last_turn: Int,
  after: [Queue],
  turn: Int,
  class: Int,
  bytes: Int,
) -> Bool {
  every a, first in after {
    every b, second in after {
      if first.is_sharing() and second.is_sharing() {
        lead(after, turn, a, b)
          == lead(before, last_turn, a, b)
            + (if class == a { bytes * second.service.quantum() } else { 0 })
            - (if class == b { bytes * first.service.quantum() } else { 0 })
      }
    }
  }
}

// Whether that class's deficit, if it's still busy, has grown by `change`, and no other's has.
spec fn deficit_moved(before: [Queue], after: [Queue], class: Int, change: Int) -> Bool {
  after.size == before.size and every index, queue in after {
    queue.service == before[index].service
      and if queue.is_sharing() {
        queue.deficit == before[index].deficit + (if index == class { change } else { 0 })
      }
  }
}

proof fn sending_moves_leads(before: [Queue], after: [Queue], turn: Int, packet: Packet) {
  require deficit_moved(before, after, turn, -packet.bytes)

  claim leads_moved(before, turn, after, turn, turn, packet.bytes)
}

proof fn a_turn_keeps_leads(before: [Queue], after: [Queue], last_turn: Int, turn: Int) {
  require 0 <= last_turn < after.size
    and turn == if last_turn + 1 < after.size { last_turn + 1 } else { 0 }
  require deficit_moved(before, after, turn, after[turn].service.quantum())

  claim leads_moved(before, last_turn, after, turn, 0, 0)
}

proof fn rounds_keep_leads(before: [Queue], after: [Queue], turn: Int, rounds: Int) {
  require after.size == before.size
  require every index, queue in after { queue.has_earned(before[index], rounds) }

  claim leads_moved(before, turn, after, turn, 0, 0)
}

// How often the turn has to pass before class `ready` can send, if one more quantum is enough.
spec fn turns_until(queues: [Queue], turn: Int, ready: Int) -> Int {
  if turn < ready { return ready - turn }
  if turn == ready and queues.get(ready) is some(queue) and queue.can_send_after(0) { return 0 }
  ready + queues.size - turn
}
