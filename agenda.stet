// Events that are waiting for their time. Those with the same time keep the order they were added
// in.

data Entry<Event: Owned> { at: Duration, serial: Size, event: Event }

pub type Agenda<Event: Owned> { entries: Heap<Entry<Event>>, added: Size }

pub fn Agenda.new() -> Agenda<Event> { Agenda { entries: Heap(), added: 0 } }

pub fn Agenda.add(edit self, at: Duration, take event: Event) {
  @entries.push(Entry { at, serial: @added, event }, is_earlier)
  @added += 1
}

pub fn Agenda.next_time(self) -> Duration? { @entries.peek()?.at }

pub fn Agenda.pop(edit self) -> Event? {
  entry = try @entries.pop(is_earlier)
  entry.event
}

fn is_earlier<Event: Owned>(a: Entry<Event>, b: Entry<Event>) -> Bool {
  (a.at, a.serial) < (b.at, b.serial)
}
