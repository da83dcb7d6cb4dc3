// Events that are waiting for their time. Those with the same time keep the order they were added
// in.

data Entry<Event: Owned> { at: Duration, serial: Size, event: Event }

pub type Agenda<Event: Owned> { entries: Heap<Entry<Event>>, added: Size }
  claim is_heap(@entries.items(), is_earlier)

pub spec fn Agenda.has(self, at: Duration, event: Event) -> Bool {
  any entry in @entries.items() { entry.at == at and identical(entry.event, event) }
}

pub spec fn Agenda.has_nothing_before(self, time: Duration) -> Bool {
  every entry in @entries.items() { time <= entry.at }
}

pub fn Agenda.new() -> Agenda<Event> { Agenda { entries: Heap(), added: 0 } }

pub fn Agenda.add(edit self, at: Duration, take event: Event) {
  claim @has(at, old event)
  claim every time: Duration {
    every other: Event {
      @has(time, other)
        == ((old self).has(time, other) or (time == at and identical(other, old event)))
    }
  }

  @entries.push(Entry { at, serial: @added, event }, is_earlier)
  @added += 1
}

pub fn Agenda.next_time(self) -> Duration? {
  claim every time: Duration { @has_nothing_before(time) == (time <= (result else time)) }

  @entries.peek()?.at
}

pub fn Agenda.pop(edit self) -> Event? {
  claim if result is some(event) {
    (old self).next_time() is some(at) and (old self).has(at, event)
  }

  claim every time: Duration {
    every other: Event {
      if @has(time, other) {
        (old self).has(time, other)
      } else {
        not (old self).has(time, other) or identical(result, some(other))
      }
    }
  }

  entry = try @entries.pop(is_earlier)
  entry.event
}

fn is_earlier<Event: Owned>(a: Entry<Event>, b: Entry<Event>) -> Bool {
  (a.at, a.serial) < (b.at, b.serial)
}
