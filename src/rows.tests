import ./grid { Column, Columns }
import ./helpers { Line, band_ms, counted, ms, recorded_on, timeline_of, usual_bounds }
import ./histogram { Bucket }
import ./screen_helpers { Viewer }

const coarse: List<Nanos> = usual_bounds.map(it => ms(it))

// Eight to each doubling from 1ms, to three decimals.
fn fine() -> List<Nanos> {
  List.filled_by(
    105,
    i => 1000 * (1000.0 * F64(2).pow(F64(i) / 8.0)).round().to_int_clamped(0, 9_000_000),
  )
}

test "one odd minute doesn't take the rows from the rest" {
  var entries =
    List.filled_by(500, minute => (minute, Size(0), counted([200, 400, 800], [1, 1, 1, 1])))
  entries.push((500, 0, counted(List.filled_by(100, i => i), List<Count>.filled(101, 1))))
  rows = Rows.new(Boundaries.of(timeline_of(entries)), 4)
  expect rows.band_of(rows.row_of(ms(400))) == band_ms(200, 400)
  expect rows.band_of(rows.row_of(ms(401))) == band_ms(400, 800)
}

test "boundaries that change during the day share the rows" {
  changed_at = each(50, 60)
  before = counted(List.filled_by(12, i => 10 * i + 10), List<Count>.filled(13, 1))
  after = counted(List.filled_by(12, i => 10 * i + 15), List<Count>.filled(13, 1))
  timeline = timeline_of(
    List.filled_by(100, at => (at, Size(0), if at < changed_at { before } else { after }))
  )
  drawn = grid.cells(
    timeline,
    Columns.covering(timeline.span(), 1),
    Rows.new(Boundaries.of(timeline), 12),
  )
  expect drawn[0].blocks.size >= 6 and drawn[99].blocks.size >= 6
}

test "both parts of a day show both bands, whichever has the finer bounds and however long it is" {
  (hour, is_fine_first) = (each(13, 11, 1, 23), each(false, true))
  parts = [coarse, fine()].map(bounds => recorded_on(bounds, [(ms(20), 900), (ms(700), 100)]))
  lines = List.filled_by(1440, minute => Line {
    server: "web-1",
    minute: minute - 9 * 60,
    histogram: parts[if (minute < 60 * hour) == is_fine_first { 1 } else { 0 }],
  })

  var viewer = Viewer(lines)
  screen = viewer.press("")
  expect screen.heading().contains("1,440,000 requests  30 min/column")

  map = screen.map().map(line => (line.cut_text("│").1 else "").pad_end(48).char_list())
  for x in 0..48 {
    expect map.map(line => "{line[x]}").join("").words().count() == 2
  }
}

test "a part needs 1% of the minutes to have a share" {
  (changed_at, has_share) = each((15, true), (14, false))
  parts = [coarse, fine()].map(bounds => recorded_on(bounds, [(ms(20), 900), (ms(700), 100)]))
  var viewer = Viewer(List.filled_by(1440, minute => Line {
    server: "web-1",
    minute: minute - 9 * 60,
    histogram: parts[if minute < changed_at { 0 } else { 1 }],
  }))

  screen = viewer.draw()
  for label in ["≤25ms│", "≤500ms│"] { expect screen.contains(label) == has_share }
  expect screen.count_line().starts_with("30,000 requests (100%) in cell: any duration (widened)")
}

test "both parts keep the valley between two bands whose tails meet" {
  (coarse_minutes, limit) = (each(2, 50, 98), each(11, 12))
  parts = [coarse, fine()].map(bounds => {
    tails = bounds.map(bound => (bound, Count(if ms(100) < bound <= ms(250) { 1 } else { 10 })))
    recorded_on(bounds, tails + [(ms(20), 9000), (ms(700), 1000)])
  })

  timeline = timeline_of(
    List.filled_by(100, at => (at, Size(0), parts[if at < coarse_minutes { 0 } else { 1 }]))
  )
  rows = Rows.new(Boundaries.of(timeline), limit)
  for column in grid.cells(timeline, Columns.covering(timeline.span(), 1), rows) {
    expect column.blocks.any(block => ms(98) <= block.band.above and block.band.up_to <= ms(250))
  }
}

// Some minutes with the same bounds, which grow by a percentage or are evenly spaced. Even the
// shortest part is over 1% of a day of three.
data DrawnPart {
  minutes: Length,
  first_ms: FirstMillis,
  step: Step,
  size: BoundCount,
  is_even: Bool,
}

type Length = Int where 1 <= it <= 45
type FirstMillis = Int where 1 <= it <= 12
type Step = Int where 5 <= it <= 150
type BoundCount = Int where 1 <= it <= 150
type Limit = Int where 6 <= it <= 30

fn DrawnPart.bounds(self) -> List<Nanos> {
  var bounds = List<Nanos>(), next = ms(@first_ms)
  while bounds.size < @size and next < 100_000_000_000 {
    bounds.push(next)
    next += if @is_even { ms(@step) } else { next * @step / 100 }
  }

  bounds
}

// Draws the parts one after another, and returns a column from each.
fn drawn(parts: [DrawnPart], limit: Limit, histogram_on: fn([Nanos]) -> Histogram) -> List<Column> {
  var entries = List<(Int, Size, Histogram)>(), starts = List<Int>()
  for part in parts {
    starts.push(entries.size)
    histogram = histogram_on(part.bounds())
    for _ in 0..part.minutes { entries.push((entries.size, 0, histogram)) }
  }

  timeline = timeline_of(entries)
  rows = Rows.new(Boundaries.of(timeline), limit)
  expect rows.count() <= limit + 1
  starts.map(start => grid.cells(timeline, Columns { start, step: 1, count: 1 }, rows)[0])
}

test "each set of bounds has an equal share of the rows, or all of its own" (
  three: [DrawnPart; 3],
  has_third: Bool,
  limit: Limit,
) {
  parts = three[..if has_third { 3 } else { 2 }]
  columns = drawn(
    parts,
    limit,
    bounds => recorded_on(bounds, bounds.map(it => (it, Count(9))) + [(Int.max_value(), 9)]),
  )
  for at, part in parts {
    expect columns[at].blocks.size - 1 >= min(limit / parts.size, part.bounds().size)
  }
}

data Bands { fast: Millis, fast_width: Millis, apart: Millis, slow_width: Millis }
type Millis = Int where 1 <= it <= 500

// Requests in every bucket that has any of these durations.
fn filling(from: Nanos, to: Nanos, bounds: [Nanos]) -> List<(Nanos, Count)> {
  bounds.filter(bound => from < bound < to).map(bound => (bound, Count(1))) + [(from, 90), (to, 90)]
}

test "two bands that a part's own bounds show are still apart when it shares the rows" (
  three: [DrawnPart; 3],
  has_third: Bool,
  bands: Bands,
  limit: Limit,
) {
  parts = three[..if has_third { 3 } else { 2 }]
  if parts.all(part => part.bounds() == parts[0].bounds()) { return }

  fast_end = ms(bands.fast + bands.fast_width)
  slow_start = fast_end + ms(bands.apart)
  columns = drawn(
    parts,
    limit,
    bounds => recorded_on(
      bounds,
      filling(ms(bands.fast), fast_end, bounds)
        + filling(slow_start, slow_start + ms(bands.slow_width), bounds),
    ),
  )

  for at, part in parts {
    if part.bounds().count(bound => fast_end <= bound < slow_start) >= 2 {
      expect columns[at].blocks.any(
        block => fast_end <= block.band.above and block.band.up_to < slow_start
      )
    }
  }
}

test "minutes whose bounds are all different are left their part of the rows" {
  bounds_at =
    List.filled_by(400, at => if at < 200 { copy coarse } else { fine() + [ms(9000 + at)] })
  timeline = timeline_of(
    List.filled_by(
      400,
      at => (at, Size(0), recorded_on(bounds_at[at], [(ms(20), 900), (ms(700), 100)])),
    )
  )
  columns = grid.cells(
    timeline,
    Columns.covering(timeline.span(), 1),
    Rows.new(Boundaries.of(timeline), 12),
  )
  expect columns[0].blocks.has(Bucket { band: band_ms(25, 500), count: 0 })
  expect columns[399].blocks.size - 1 >= 6
}
