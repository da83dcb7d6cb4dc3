// Summarizes any number of delays in a small histogram.

import ./scenario { Time }

// From when a packet was offered to the line until it arrived. The median and the percentiles are
// rounded up, by less than 1%.
pub data Delays {
  min: Duration,
  mean: Duration,
  median: Duration,
  p95: Duration,
  p99: Duration,
  max: Duration,
}

// Each doubling of the delay has this many bins.
const bins_per_octave = 128

pub type Histogram {
  bins: List<Size> = [],
  count: Size = 0,
  total_micros: i128 = 0,
  shortest: Duration = 0s,
  longest: Duration = 0s,
}

pub fn Histogram.new() -> Histogram { Histogram {} }

pub fn Histogram.add(edit self, delay: Time) {
  bin = bin_of(delay)
  @bins.grow_to(bin + 1, 0)
  @bins[bin] += 1
  @shortest = if @count == 0 { delay } else { min(@shortest, delay) }
  @longest = max(@longest, delay)
  @total_micros += delay.micros()
  @count += 1
}

// Returns none if no delay has been added.
pub fn Histogram.summary(self) -> Delays? {
  if @count == 0 { return none }
  Delays {
    min: @shortest,
    mean: Int(@total_micros / @count) * 1us,
    median: @percentile(50),
    p95: @percentile(95),
    p99: @percentile(99),
    max: @longest,
  }
}

fn Histogram.percentile(self, percent: u8) -> Duration {
  var left = (@count * percent).ceil_div(100)
  for bin, count in @bins {
    left -= count
    if left <= 0 { return min(longest_in(bin), @longest) }
  }

  panic("the bins add up to the count")
}

fn bin_of(delay: Time) -> Size {
  var micros = delay.micros(), halvings = 0
  while micros >= 2 * bins_per_octave { (micros, halvings) = (micros / 2, halvings + 1) }
  halvings * bins_per_octave + micros
}

fn longest_in(bin: Size) -> Duration {
  halvings = max(bin / bins_per_octave - 1, 0)
  (((bin - halvings * bins_per_octave + 1) << halvings) - 1) * 1us
}
