// Divides the timeline into the map's columns, and counts each one's requests in the given rows.
import ./histogram { Bucket, Positive, bottom, count_in_band, top }
import ./rows { Rows }
import ./timeline { Report, Span, Timeline, merge_all, requests_within }
import ./traffic {
  Batch, batches_in, durations_of, is_record_of, span_is_true, sum_at_edge_is_true,
}

// `count` columns of `step` minutes each, side by side from the minute `start`.
pub data Columns { start: Int, step: Positive, count: Positive }

// Columns begin at multiples of their step, so that an hour's column begins on the hour.
pub fn Columns.covering(span: Span, step: Positive) -> Columns {
  claim result.start <= span.start and span.end <= result.start + result.count * result.step
  claim result.step == step and result.start.floor_mod(step) == 0

  // The first column and the last are both needed.
  claim span.start < result.start + step and result.start + (result.count - 1) * step < span.end

  start = span.start - span.start.floor_mod(step)
  Columns { start, step, count: (span.end - start).ceil_div(step) }
}

pub fn Columns.span_of(self, column: Int) -> Span {
  claim result.start == @start + column * @step and result.end == @start + (column + 1) * @step

  start = @start + column * @step
  Span { start, end: start + @step }
}

pub fn Columns.column_of(self, minute: Int) -> Int { (minute - @start).floor_div(@step) }

// Each of these divides a day.
const short_steps: List<Positive> = [1, 2, 3, 5, 10, 15, 20, 30, 60, 120, 180, 360, 720, 1440]

pub fn longer_step(step: Positive) -> Positive {
  short_steps.first_where(it => it > step) else step * 2
}

pub fn shorter_step(step: Positive) -> Positive {
  if step > 1440 { step / 2 } else { short_steps.last_where(it => it < step) else 1 }
}

// The shortest step that shows all of `span` in `room` columns. It takes two columns, since a
// span that crosses the start of 1970 never fits in one.
pub fn step_to_fit(span: Span, room: Int) -> Positive {
  require room >= 2
  claim Columns.covering(span, result).count <= room

  var step: Positive = 1
  while Columns.covering(span, step).count > room { step = longer_step(step) }
  step
}

// One column of the map. A block is taller than a row where the column's histograms don't all
// have the boundary between two rows. There are no blocks if no server reported.
pub data Column { blocks: List<Bucket> }

pub spec fn Column.requests(self) -> Int { @blocks.sum(block => block.count) }

// Whether the blocks are parted at just the boundaries that the rows and the reports all share, and
// each has the reports' count between its two.
pub spec fn Column.shows(self, reports: [Report], rows: Rows) -> Bool {
  if reports.is_empty() { return @blocks.is_empty() }
  is_stacked(@blocks) and every block in @blocks {
    is_shared(block.band.above, reports, rows)
      and is_shared(block.band.up_to, reports, rows)
      and every edge: Int {
        if block.band.above < edge < block.band.up_to { not is_shared(edge, reports, rows) }
      }
      and block.count == requests_within(reports, block.band)
  }
}

// Whether every duration is in exactly one of the blocks.
pub spec fn is_stacked(blocks: [Bucket]) -> Bool {
  blocks.size > 0
    and blocks[0].band.above == bottom
    and blocks[blocks.size - 1].band.up_to == top
    and every at in 1..blocks.size { blocks[at - 1].band.up_to == blocks[at].band.above }
}

pub spec fn is_shared(edge: Int, reports: [Report], rows: Rows) -> Bool {
  rows.ruler.has_mark(edge) and every report in reports { report.histogram.has_edge(edge) }
}

fn column_for(timeline: Timeline, span: Span, rows: Rows) -> Column {
  claim result.requests() == timeline.requests_between(span.start, span.end)
  claim result.shows(timeline.reports_in(span), rows)

  merged = merge_all(timeline.minutes_in(span)) else return Column { blocks: [] }
  fitted = merged.fitted_to(rows.ruler)
  spec reports = timeline.reports_in(span)
  prove reports.size > 0
  prove every edge: Int { fitted.has_mark(edge) == is_shared(edge, reports, rows) }
  prove every mark in fitted.marks { fitted.has_mark(mark.edge) }
  prove every mark in fitted.marks {
    mark.count == reports.sum(report => report.histogram.count_at(mark.edge))
  }

  Column { blocks: fitted.buckets() }
}

// The map's cells.
pub fn cells(timeline: Timeline, columns: Columns, rows: Rows) -> List<Column> {
  claim result.size == columns.count
  claim every at, column in result {
    column.requests() == timeline.requests_between(
      columns.start + at * columns.step,
      columns.start + (at + 1) * columns.step,
    )
  }

  claim every at, column in result { column.shows(timeline.reports_in(columns.span_of(at)), rows) }
  claim result.sum(column => column.requests())
    == timeline.requests_between(columns.start, columns.start + columns.count * columns.step)

  var drawn = List<Column>()
  for at in 0..columns.count {
    // Each column begins where the last one ended, so no minute is missed or counted twice.
    invariant drawn.sum(column => column.requests())
      == timeline.requests_between(columns.start, columns.start + at * columns.step)

    drawn.push(column_for(timeline, columns.span_of(at), rows))
  }

  drawn
}

// At every zoom, the whole map holds each request once. With servers hidden, the time axis may be
// longer than the timeline.
pub proof fn zooming_keeps_every_request(
  timeline: Timeline,
  axis: Span,
  step: Positive,
  rows: Rows,
) {
  require every minute in timeline.minutes { axis.holds(minute.number) }
  claim cells(timeline, Columns.covering(axis, step), rows).sum(column => column.requests())
    == timeline.total()
}

// Whichever requests lie behind the reports, a block counts exactly those of its minutes and
// durations.
pub proof fn blocks_are_true(
  timeline: Timeline,
  traffic: [Batch],
  columns: Columns,
  rows: Rows,
  at: Size,
) {
  require is_record_of(timeline, traffic), at < columns.count

  spec span = columns.span_of(at)
  spec durations = durations_of(batches_in(traffic, span))
  claim every block in cells(timeline, columns, rows)[at].blocks {
    block.count == durations.count(duration => block.band.holds(duration))
  }

  span_is_true(timeline, traffic, span)
  prove every block in cells(timeline, columns, rows)[at].blocks {
    block.count == durations.count(duration => block.band.holds(duration))
  } by {
    sum_at_edge_is_true(timeline.reports_in(span), batches_in(traffic, span), block.band.above)
    sum_at_edge_is_true(timeline.reports_in(span), batches_in(traffic, span), block.band.up_to)
    count_in_band(durations, block.band.above, block.band.up_to)
  }
}
