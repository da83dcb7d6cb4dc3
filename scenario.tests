test "each problem has a message" {
  expect Problem.probe_timeout_too_long.message()
    == "the probes' timeout is longer than their interval"
  expect Problem.unknown_class(:call(2)).message()
    == "call 2 has a class that isn't in the scenario"
  expect Problem.packet_over_burst(:transfer(0)).message()
    == "transfer 0 has packets larger than the priority burst"
  expect Problem.jitter_too_long(:call(1)).message()
    == "call 1 has a jitter that isn't less than its packet interval"
  expect Problem.silence_over_window(:call(2)).message()
    == "call 2 has a patience with more silence than its window"
  expect Problem.probe_timeout_too_short.message()
    == "the probes' timeout is shorter than the main link's round trip, so "
      + "no probe could ever succeed"
}
