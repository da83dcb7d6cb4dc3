fn summarize(delays: [Time]) -> Delays? {
  var histogram = Histogram()
  for delay in delays { histogram.add(delay) }
  histogram.summary()
}

test "short delays are exact" {
  expect summarize(List.filled_by(200, index => Time((index + 1) * 1us)))
    == Delays { min: 1us, mean: 100us, median: 100us, p95: 190us, p99: 198us, max: 200us }
}

test "it agrees with a sorted list, to within 1%" (delays: List<Time>) {
  summary = summarize(delays) else {
    expect delays.is_empty()
    return
  }

  sorted = delays.sorted()
  expect summary.min == sorted.first() and summary.max == sorted.last()
  expect summary.mean.micros() == sorted.sum(delay => i128(delay.micros())) / sorted.size
  for (percent, estimate) in [(50, summary.median), (95, summary.p95), (99, summary.p99)] {
    exact = sorted[(sorted.size * percent - 1) / 100]
    expect exact <= estimate <= exact + exact / 100
  }
}
