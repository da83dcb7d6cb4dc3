test "events come out by time, and then in the order they were added" (times: List<u8>) {
  var agenda = Agenda<Int>.new(), added = List<(Duration, Int)>()
  for index, time in times {
    added.push((Int(time % 4) * 1s, index))
    agenda.add(added[index].0, index)
  }

  for (at, index) in added.sorted() {
    expect agenda.next_time() == at
    expect agenda.pop() == index
  }

  expect agenda.next_time() is none
}
