// Compares the queues in a whole simulation with plain ones, which use none of the library's
// helpers. They're given only the packets that a watcher saw offered, and when each was chosen.

import ./runs { Watched, watch }
import ./sketches { Sketch }
import /network/packet { Packet }
import /scenario { Allowance, LinkName, TrafficClass }

data Account {
  allowance: Allowance,
  // How much of the burst has been used and not earned back, in millionths of a bit.
  debt: Int = 0,
}

type PlainQueues {
  classes: List<TrafficClass>,
  // The main link uses the first, and the standby link the last, which may be the same one.
  accounts: List<Account>,
  waiting: List<List<Packet>>,
  deficits: List<Int>,
  turn: Size,
  now: Duration = 0s,
}

fn PlainQueues.choose(edit self, link: LinkName, now: Duration) -> Packet {
  for edit account in @accounts {
    account.debt = max(account.debt - account.allowance.bits_per_second * (now - @now).micros(), 0)
  }

  @now = now

  busy = List.filled_by(@classes.size, class => class).filter(class => @waiting[class].size > 0)
  urgent = busy.filter(class => @classes[class].service is :priority)
  if urgent.first() is some(class) {
    if urgent == busy { return @waiting[class].remove(0) }
    edit account = @accounts[if link is :main { 0 } else { @accounts.size - 1 }]
    debt = account.debt + @waiting[class][0].bytes * 8_000_000
    if debt <= account.allowance.burst_bytes * 8_000_000 {
      account.debt = debt
      return @waiting[class].remove(0)
    }
  }

  while not (@waiting[@turn].first() is some(next) and next.bytes <= @deficits[@turn]) {
    @turn = (@turn + 1) % @classes.size
    if busy.has(@turn) and @classes[@turn].service is :round_robin(quantum) {
      @deficits[@turn] += quantum
    }
  }

  packet = @waiting[@turn].remove(0)
  @deficits[@turn] = if @waiting[@turn].is_empty() { 0 } else { @deficits[@turn] - packet.bytes }
  packet
}

fn expect_plain_queues(watched: Watched) {
  var plain = PlainQueues {
    classes: watched.scenario.classes,
    accounts: [Account { allowance: watched.scenario.priority_allowance }],
    waiting: [[], [], []],
    deficits: [0, 0, 0],
    turn: 2,
  }

  if watched.scenario.standby_allowance is some(allowance) {
    plain.accounts.push(Account { allowance })
  }

  for event in watched.events {
    class = event.packet.traffic_class
    if event.stage is :queued | :dropped_by_queue {
      has_room = plain.waiting[class].size < watched.scenario.classes[class].queue_limit
      expect (event.stage is :queued) == has_room
      if has_room { plain.waiting[class].push(event.packet) }
    }

    if event.stage is :sent(link) { expect plain.choose(link, event.at) == event.packet }
  }
}

test "the line drops and chooses just the packets that plain queues would" (sketch: Sketch) {
  expect_plain_queues(sketch.watch(1m))
}

test "it does so with quanta of a few bytes, where most rounds send nothing" (sketch: Sketch) {
  var scenario = sketch.scenario()
  for edit class in scenario.classes {
    if class.service is :round_robin(quantum) { class.service = :round_robin(quantum / 100) }
  }

  expect_plain_queues(watch(scenario, 2s))
}
