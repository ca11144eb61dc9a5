import ./helpers { Millis, counted, ms, recorded }

test "a malformed histogram is refused" {
  expect Histogram.of([5], [1]) fails :wrong_size
  expect Histogram.of([], []) fails :wrong_size
  expect Histogram.of([5, 5], [1, 1, 1]) fails :bounds_not_rising
  expect Histogram.of([5, 4], [1, 1, 1]) fails :bounds_not_rising
  expect Histogram.of([5], [Int.max_value(), 1]) fails :too_many_requests
}

test "only shared boundaries survive a merge" {
  fine = counted([5, 10, 25, 50], [1, 2, 3, 4, 5])
  other = counted([10, 20, 50], [10, 20, 30, 40])
  expect fine.merge(other) == counted([10, 50], [13, 57, 45])
}

test "histograms with no boundary in common merge into one bucket" {
  expect counted([5], [1, 2]).merge(counted([6], [3, 4])) == counted([], [10])
}

test "a merge is what one server with the shared bounds would have counted" (
  bounds_a: List<Millis>,
  bounds_b: List<Millis>,
  in_a: List<Millis>,
  in_b: List<Millis>,
) {
  merged = recorded(bounds_a, in_a).merge(recorded(bounds_b, in_b))
  expect merged == recorded(bounds_a.filter(bound => bounds_b.has(bound)), in_a + in_b)
}
