import ./helpers { Samples, band_ms, counted, ms, requests_in, sampled, timeline_of }
import ./rows { Boundaries }

test "a day fits in 72 columns of 20 minutes" {
  day = Span { start: 1440, end: 2880 }
  expect step_to_fit(day, 72) == 20 and step_to_fit(day, 71) == 30 and step_to_fit(day, 1440) == 1
}

test "the steps go back down the way that they came up" {
  var step: Positive = 1
  for _ in 0..40 {
    expect shorter_step(longer_step(step)) == step
    step = longer_step(step)
  }
}

test "a column without one of the rows' boundaries has a taller block" {
  timeline =
    timeline_of([(0, 0, counted([5, 10, 20], [1, 2, 4, 8])), (2, 0, counted([5, 20], [1, 6, 8]))])
  rows = Rows.new(Boundaries.of(timeline), 10)
  drawn = cells(timeline, Columns.covering(timeline.span(), 1), rows)
  expect rows.count() == 4 and drawn.map(column => column.blocks.size) == [4, 0, 3]
  expect drawn[2].blocks[1] == Bucket { band: band_ms(5, 20), count: 6 }
}

type Zoom = Int where 1 <= it <= 14

test "every block holds the requests that belong in it" (
  samples: Samples,
  step: Zoom,
  limit: Zoom,
) {
  timeline = sampled(samples)
  columns = Columns.covering(timeline.span(), step)
  rows = Rows.new(Boundaries.of(timeline), limit)
  expect rows.count() <= limit + 1

  var shown = 0
  for at, column in cells(timeline, columns, rows) {
    for block in column.blocks {
      expect block.count == requests_in(samples, columns.span_of(at), block.band).size
      shown += block.count
    }
  }

  expect shown == samples.sum(sample => sample.durations.size)
}
