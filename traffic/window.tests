// Returns the window after each of some round trips in which nothing is lost.
fn Window.round_trips(edit self, count: Size) -> List<Int> {
  List.filled_by(count, _ => {
    for _ in 0..@packets { @grow() }
    Int(@packets)
  })
}

test "it doubles until a loss, and then grows by a packet in each round trip" {
  var window = Window()
  expect window.round_trips(2) == [20, 40]
  window.halve()
  expect window.round_trips(3) == [21, 22, 23]
}

test "after timeouts it doubles back up to half of what it was" {
  var window = Window()
  _ = window.round_trips(1)
  for _ in 0..each(1, 3) { window.collapse() }
  expect window.round_trips(5) == [2, 4, 8, 10, 11]
}
