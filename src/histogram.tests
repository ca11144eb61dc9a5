import ./helpers { Millis, band_ms, counted, ms, recorded }

test "a malformed histogram is refused" {
  expect Histogram.of([5], [1]) fails :wrong_size
  expect Histogram.of([], []) fails :wrong_size
  expect Histogram.of([5, 5], [1, 1, 1]) fails :bounds_not_rising
  expect Histogram.of([5, 4], [1, 1, 1]) fails :bounds_not_rising
  expect Histogram.of([5], [Int.max_value(), 1]) fails :too_many_requests
}

test "only shared boundaries survive a merge" {
  fine = counted([5, 10, 25, 50], [1, 2, 3, 4, 5])
  other = counted([10, 20, 50], [10, 20, 30, 40])
  expect fine.merge(other) == counted([10, 50], [13, 57, 45])
}

test "histograms with no boundary in common merge into one bucket" {
  expect counted([5], [1, 2]).merge(counted([6], [3, 4])) == counted([], [10])
}

test "a merge is what one server with the shared bounds would have counted" (
  bounds_a: List<Millis>,
  bounds_b: List<Millis>,
  in_a: List<Millis>,
  in_b: List<Millis>,
) {
  merged = recorded(bounds_a, in_a).merge(recorded(bounds_b, in_b))

  // A server with no requests limits nothing.
  shared = if in_b.is_empty() {
    bounds_a
  } else if in_a.is_empty() {
    bounds_b
  } else {
    bounds_a.filter(bound => bounds_b.has(bound))
  }

  expect merged == recorded(shared, in_a + in_b)
}

test "a band grows to whole buckets" {
  histogram = counted([5, 10, 25, 50], [1, 2, 4, 8, 16])
  expect histogram.covering(band_ms(5, 25)) == Bucket { band: band_ms(5, 25), count: 6 }
  expect histogram.covering(band_ms(7, 26)) == Bucket { band: band_ms(5, 50), count: 14 }
  expect histogram.covering(band_ms(10, 11)) == Bucket { band: band_ms(10, 25), count: 4 }
  expect histogram.covering(band_ms(24, 25)) == Bucket { band: band_ms(10, 25), count: 4 }
  expect histogram.covering(any_duration).count == 31
}

test "a percentile that falls on a bucket's last request is in that bucket" {
  histogram = counted([5, 10, 25], [50, 0, 49, 1])
  expect histogram.percentile(any_duration, 500) == Band { above: bottom, up_to: ms(5) }
  expect histogram.percentile(any_duration, 501) == band_ms(10, 25)
  expect histogram.percentile(any_duration, 990) == band_ms(10, 25)
  expect histogram.percentile(any_duration, 999) == Band { above: ms(25), up_to: top }
  expect histogram.percentile(band_ms(5, 10), 500) is none
}

test "the largest count has percentiles" {
  histogram = counted([5, 10], [1, Int.max_value() - 2, 1])
  expect histogram.percentile(any_duration, 999) == band_ms(5, 10)
}

test "the range holds the percentile that sorting finds" (
  bounds: List<Millis>,
  durations: List<Millis>,
  permille: Permille,
) {
  found = recorded(bounds, durations).percentile(any_duration, permille)
  if durations.is_empty() {
    expect found is none
    return
  }

  value = ms(durations.sorted()[(durations.size * permille).ceil_div(1000) - 1])
  expect found is some(range) and range.above < value <= range.up_to
}

test "the count over a limit is exact, unless the limit is inside a bucket with requests" {
  (limit, fewest, most): (Nanos, Count, Count) = each(
    (0, 13, 14),
    (ms(5), 13, 13),
    (ms(7), 13, 13),
    (ms(10) + 1, 9, 13),
    (ms(25) - 1, 9, 13),
    (ms(25), 9, 9),
    (ms(25) + 1, 0, 9),
    (top, 0, 0),
  )

  expect counted([5, 10, 25], [1, 0, 4, 9]).count_over(limit) == CountRange { fewest, most }
}

test "the range over a limit holds what counting finds" (
  bounds: List<Millis>,
  durations: List<Millis>,
  limit: Millis,
) {
  found = recorded(bounds, durations).count_over(ms(limit))
  expect found.fewest <= durations.count(duration => duration > limit) <= found.most
  expect found.fewest == found.most or not bounds.has(limit)
}

test "an empty stretch is as wide as it can be, and has requests on both sides" {
  histogram = counted([1, 2, 3, 4, 5, 6, 7, 8], [0, 1, 0, 0, 5, 5, 0, 1, 0])
  expect histogram.empty_stretches() == [band_ms(2, 4), band_ms(6, 7)]
  expect counted([1, 2], [0, 0, 0]).empty_stretches().is_empty()
}

test "a band is rounded outward, and keeps an end that's open" {
  (above, up_to, rounded): (Edge, Edge, (Edge, Edge)) = each(
    (1999, 2001, (1000, 3000)),
    (0, 1000, (0, 1000)),
    (bottom, 1, (bottom, 1000)),
    (1001, top, (1000, top)),
    (1000, top - 1, (1000, top)),
  )

  expect Band { above, up_to }.rounded_out(1000) == Band { above: rounded.0, up_to: rounded.1 }
}
