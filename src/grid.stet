// Divides the timeline into the map's columns and rows, at any zoom.
import ./bound_sets { BoundSets }
import ./histogram { Band, Bucket, Count, Edge, Histogram, Nanos, bottom, count_in_band, top }
import ./timeline { Report, Span, Timeline, merge_all }
import ./traffic {
  Batch, batches_in, durations_of, is_record_of, span_is_true, sum_at_edge_is_true,
}

pub type Positive = Int where it >= 1

// `count` columns of `step` minutes each, side by side from the minute `start`.
pub data Columns { start: Int, step: Positive, count: Positive }

// Columns begin at multiples of their step, so that an hour's column begins on the hour.
pub fn Columns.covering(span: Span, step: Positive) -> Columns {
  claim result.start <= span.start and span.end <= result.start + result.count * result.step
  claim result.step == step and result.start.floor_mod(step) == 0

  // The first column and the last are both needed.
  claim span.start < result.start + step and result.start + (result.count - 1) * step < span.end

  start = span.start - span.start.floor_mod(step)
  Columns { start, step, count: (span.end - start).ceil_div(step) }
}

pub fn Columns.span_of(self, column: Int) -> Span {
  claim result.start == @start + column * @step and result.end == @start + (column + 1) * @step

  start = @start + column * @step
  Span { start, end: start + @step }
}

pub fn Columns.column_of(self, minute: Int) -> Int { (minute - @start).floor_div(@step) }

// Each of these divides a day.
const short_steps: List<Positive> = [1, 2, 3, 5, 10, 15, 20, 30, 60, 120, 180, 360, 720, 1440]

pub fn longer_step(step: Positive) -> Positive {
  short_steps.first_where(it => it > step) else step * 2
}

pub fn shorter_step(step: Positive) -> Positive {
  if step > 1440 { step / 2 } else { short_steps.last_where(it => it < step) else 1 }
}

// The shortest step that shows all of `span` in `room` columns. It takes two columns, since a
// span that crosses the start of 1970 never fits in one.
pub fn step_to_fit(span: Span, room: Int) -> Positive {
  require room >= 2
  claim Columns.covering(span, result).count <= room

  var step: Positive = 1
  while Columns.covering(span, step).count > room { step = longer_step(step) }
  step
}

// A boundary, and the minutes with requests in which all of the servers had it.
pub data Boundary { edge: Nanos, minutes: List<Int> }

// The boundaries that a row could begin or end at, from the fastest to the slowest, and the sets
// that they come in.
pub data Boundaries { all: List<Boundary>, sets: BoundSets }

pub fn boundaries_of(timeline: Timeline) -> Boundaries {
  var minutes_with = Map<Edge, List<Int>>()
  for minute in timeline.minutes {
    if minute.merged.total() == 0 { continue }
    marks = minute.merged.marks
    for mark in marks[1..marks.size - 1] {
      minutes_with.get_or_insert(mark.edge, []).push(minute.number)
    }
  }

  all = minutes_with.map((edge, minutes) => Boundary { edge, minutes }).sorted_by(it => it.edge)
  Boundaries { all, sets: BoundSets.of(timeline) }
}

// The rows are the buckets of an empty histogram. Fitting a column to it keeps only the
// boundaries that the column and the rows share, so a bucket is never cut to fit a row.
pub type Rows { ruler: Histogram }
  claim @ruler.total() == 0

// Rows that are parted by at most `limit` of these boundaries.
pub fn Rows.new(boundaries: Boundaries, limit: Positive) -> Rows {
  edges = kept_edges(boundaries, limit)
  ruler = Histogram.of(edges, List<Count>.filled(edges.size + 1, 0)) catch _ {
    panic("the boundaries are in order")
  }

  Rows { ruler }
}

// The rows are spread over all of the boundaries, unless that would smear a part of the day.
fn kept_edges(boundaries: Boundaries, limit: Positive) -> List<Nanos> {
  if boundaries.all.size <= limit { return boundaries.all.map(it => it.edge) }
  spread = thin_out(boundaries.all, limit)
  if boundaries.sets.are_served_by(Set.of(spread), limit) { return spread }

  var kept = boundaries.sets.deal(limit)
  if kept.size < limit {
    kept.extend(thin_out(boundaries.all.filter(it => not kept.has(it.edge)), limit - kept.size))
  }

  kept.keys().sorted()
}

// Keeps one boundary from each group: the one whose minutes have gone without for longest. That
// favors boundaries that many minutes share, and makes sets that are used at different times of
// day take turns.
fn thin_out(boundaries: [Boundary], limit: Positive) -> List<Nanos> {
  var edges = List<Nanos>(), passed_by_minute = Map<Int, Int>(), start = 0
  for end in group_ends(boundaries, limit) {
    group = boundaries[start..end]
    for boundary in group {
      for minute in boundary.minutes { passed_by_minute.increment(minute) }
    }

    kept = group.max_by(boundary => boundary.minutes.sum(minute => passed_by_minute[minute]))
      else panic("no group is empty")
    for minute in kept.minutes { passed_by_minute[minute] = 0 }
    edges.push(kept.edge)
    start = end
  }

  edges
}

// Cuts the boundaries into at most `limit` groups of about equal use, so that one odd minute with
// many boundaries of its own can't crowd out those of the rest of the day.
fn group_ends(boundaries: [Boundary], limit: Positive) -> List<Int> {
  all_use = boundaries.sum(boundary => boundary.minutes.size)
  var ends = List<Int>(), use_so_far = 0, last_group = 0
  for at, boundary in boundaries {
    group = (2 * use_so_far + boundary.minutes.size) * limit / (2 * all_use)
    if at > 0 and group != last_group { ends.push(at) }
    use_so_far += boundary.minutes.size
    last_group = group
  }

  ends + [boundaries.size]
}

pub fn Rows.count(self) -> Positive { @ruler.marks.size - 1 }

// Row 0 is the fastest.
pub fn Rows.band_of(self, row: Int) -> Band {
  Band { above: @ruler.marks[row].edge, up_to: @ruler.marks[row + 1].edge }
}

pub fn Rows.row_of(self, duration: Nanos) -> Int {
  @ruler.marks.partition_point(mark => mark.edge < duration) - 1
}

// One column of the map. A block is taller than a row where the column's histograms don't all
// have the boundary between two rows. There are no blocks if no server reported.
pub data Column { blocks: List<Bucket> }

pub spec fn Column.requests(self) -> Int { @blocks.sum(block => block.count) }

// Whether the blocks are parted at just the boundaries that the rows and the reports all share, and
// each has the reports' count between its two.
pub spec fn Column.shows(self, reports: [Report], rows: Rows) -> Bool {
  if reports.is_empty() { return @blocks.is_empty() }
  is_stacked(@blocks) and every block in @blocks {
    is_shared(block.band.above, reports, rows)
      and is_shared(block.band.up_to, reports, rows)
      and every edge: Int {
        if block.band.above < edge < block.band.up_to { not is_shared(edge, reports, rows) }
      }
      and block.count
        == reports.sum(report => report.histogram.count_at(block.band.up_to))
          - reports.sum(report => report.histogram.count_at(block.band.above))
  }
}

// Whether every duration is in exactly one of the blocks.
pub spec fn is_stacked(blocks: [Bucket]) -> Bool {
  blocks.size > 0
    and blocks[0].band.above == bottom
    and blocks[blocks.size - 1].band.up_to == top
    and every at in 1..blocks.size { blocks[at - 1].band.up_to == blocks[at].band.above }
}

pub spec fn is_shared(edge: Int, reports: [Report], rows: Rows) -> Bool {
  rows.ruler.has_mark(edge) and every report in reports { report.histogram.has_edge(edge) }
}

fn column_for(timeline: Timeline, span: Span, rows: Rows) -> Column {
  claim result.requests() == timeline.requests_between(span.start, span.end)
  claim result.shows(timeline.reports_in(span), rows)

  merged = merge_all(timeline.minutes_in(span)) else return Column { blocks: [] }
  fitted = merged.fitted_to(rows.ruler)
  spec reports = timeline.reports_in(span)
  prove reports.size > 0
  prove every edge: Int { fitted.has_mark(edge) == is_shared(edge, reports, rows) }
  prove every mark in fitted.marks { fitted.has_mark(mark.edge) }
  prove every mark in fitted.marks {
    mark.count == reports.sum(report => report.histogram.count_at(mark.edge))
  }

  Column { blocks: fitted.buckets() }
}

// The map's cells.
pub fn cells(timeline: Timeline, columns: Columns, rows: Rows) -> List<Column> {
  claim result.size == columns.count
  claim every at, column in result {
    column.requests() == timeline.requests_between(
      columns.start + at * columns.step,
      columns.start + (at + 1) * columns.step,
    )
  }

  claim every at, column in result { column.shows(timeline.reports_in(columns.span_of(at)), rows) }
  claim result.sum(column => column.requests())
    == timeline.requests_between(columns.start, columns.start + columns.count * columns.step)

  var drawn = List<Column>()
  for at in 0..columns.count {
    // Each column begins where the last one ended, so no minute is missed or counted twice.
    invariant drawn.sum(column => column.requests())
      == timeline.requests_between(columns.start, columns.start + at * columns.step)

    drawn.push(column_for(timeline, columns.span_of(at), rows))
  }

  drawn
}

// At every zoom, the whole map holds each request once. With servers hidden, the time axis may be
// longer than the timeline.
pub proof fn zooming_keeps_every_request(
  timeline: Timeline,
  axis: Span,
  step: Positive,
  rows: Rows,
) {
  require every minute in timeline.minutes { axis.holds(minute.number) }
  claim cells(timeline, Columns.covering(axis, step), rows).sum(column => column.requests())
    == timeline.total()
}

// Whichever requests lie behind the reports, a block counts exactly those of its minutes and
// durations.
pub proof fn blocks_are_true(
  timeline: Timeline,
  traffic: [Batch],
  columns: Columns,
  rows: Rows,
  at: Size,
) {
  require is_record_of(timeline, traffic), at < columns.count

  spec span = columns.span_of(at)
  spec durations = durations_of(batches_in(traffic, span))
  claim every block in cells(timeline, columns, rows)[at].blocks {
    block.count == durations.count(duration => block.band.holds(duration))
  }

  span_is_true(timeline, traffic, span)
  prove every block in cells(timeline, columns, rows)[at].blocks {
    block.count == durations.count(duration => block.band.holds(duration))
  } by {
    sum_at_edge_is_true(timeline.reports_in(span), batches_in(traffic, span), block.band.above)
    sum_at_edge_is_true(timeline.reports_in(span), batches_in(traffic, span), block.band.up_to)
    count_in_band(durations, block.band.above, block.band.up_to)
  }
}
