fn Interval.values(self) -> List<Int> { List.filled_by(@high - @low + 1, i => @low + i) }

fn hull(values: [Int]) -> Interval {
  sorted = values.sorted()
  Interval { low: sorted[0], high: sorted[sorted.size - 1] }
}

fn small_intervals() -> List<Interval> {
  var intervals = List<Interval>()
  for low in -4..=4 {
    for high in low..=4 { intervals.push(Interval { low, high }) }
  }

  intervals
}

test "each operation gives the tightest interval around its results" {
  for a in small_intervals() {
    expect a.squared() == hull(a.values().map(x => x * x))
    for b in small_intervals() {
      expect a.plus(b) == hull(a.values().flat_map(x => b.values().map(y => x + y)))
      expect a.minus(b) == hull(a.values().flat_map(x => b.values().map(y => x - y)))
      expect a.times(b) == hull(a.values().flat_map(x => b.values().map(y => x * y)))
    }
  }
}

test "unscaling rounds outward, and only when it has to" {
  expect Interval.exactly(3 * one).unscaled() == Interval.exactly(3)
  expect Interval.exactly(3 * one + 1).unscaled() == Interval { low: 3, high: 4 }
  expect Interval.exactly(-3 * one - 1).unscaled() == Interval { low: -4, high: -3 }
}
