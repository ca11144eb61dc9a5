import ./demo
import ./helpers { counted, doubling, ms, recorded_on, timeline_of }
import ./histogram { Count }
import ./patch { Contribution, Patch, summarize }

// Each character is a minute: 2 has two bands, f and s have one that's fast or slow, and a space
// has no report.
fn marked(minutes: Str) -> List<(Int, Int)> {
  var entries = List<(Int, Size, Histogram)>()
  for at, kind in minutes.bytes {
    if kind == ' ' { continue }
    (fast, slow) = (if kind == 's' { 0 } else { 500 }, if kind == 'f' { 0 } else { 500 })
    entries.push((at, 0, counted(doubling, [0, fast, 0, 0, 0, slow, 0])))
  }

  find_periods(timeline_of(entries)).map(period => (period.span.start, period.span.end))
}

test "a period outlasts a short lapse, but not a long one" {
  expect marked("f222f") == [(1, 4)] and marked("22f 2") == [(0, 5)]
  expect marked("222fff222   222") == [(0, 3), (6, 9), (12, 15)]
}

// The runs that make periods, among these minutes in order.
fn long_runs(minutes: [Int]) -> List<Span> {
  begins = minutes.filter(at => not minutes.any(other => 0 < at - other <= 3))
  ends = minutes.filter(at => not minutes.any(other => 0 < other - at <= 3))
  List
    .filled_by(begins.size, run => Span { start: begins[run], end: ends[run] + 1 })
    .filter(span => minutes.count(at => span.holds(at)) >= 3)
}

test "every pattern of nine minutes is marked as the rule says" {
  for pattern in 0..512 {
    split = List.filled_by(9, at => at).filter(at => ((pattern >> at) & 1) == 1)
    expected = long_runs(split).map(span => (span.start, span.end))
    for lapse in ["f", " "] {
      minutes = List.filled_by(9, at => Text(if split.has(at) { "2" } else { lapse })).join("")
      expect marked(minutes + "s") == expected
    }
  }
}

test "a period's bands are divided at the median of its minutes' valleys" {
  timeline = timeline_of([
    (0, 0, counted(doubling, [0, 500, 9, 0, 9, 500, 0])),
    (1, 0, counted(doubling, [0, 500, 9, 9, 0, 500, 0])),
    (2, 0, counted(doubling, [0, 500, 0, 9, 9, 500, 0])),
  ])

  expect find_periods(timeline).map(period => period.divide) == [ms(40)]
}

test "a fast band that moves during a period stays out of the slow band" {
  timeline = timeline_of([
    (0, 0, counted(doubling, [0, 500, 0, 0, 0, 50, 0])),
    (1, 0, counted(doubling, [0, 500, 0, 0, 0, 50, 0])),
    (2, 0, counted(doubling, [0, 0, 0, 500, 0, 50, 0])),
  ])

  expect find_periods(timeline).map(period => period.divide) == [ms(40)]
}

test "if no shared boundary parts the bands, the slow band is widened and not lost" {
  split = counted(doubling, [0, 500, 0, 0, 0, 50, 0])
  coarse = counted([5, 160], [0, 550, 0])
  timeline = timeline_of([(0, 0, split), (1, 0, coarse), (2, 0, split), (3, 0, split)])
  expect find_periods(timeline).map(period => period.divide) == [ms(20)]
}

// One minute of an incident. Its servers all have boundaries at 100ms and 250ms, and may lack any
// of the others. The fast band is somewhere below those two, and the slow band is above them.
data Incident { lacks: [Bool; 6], fast: FastMillis, slow: SlowMillis }
type FastMillis = Int where 1 <= it <= 100
type SlowMillis = Int where 251 <= it <= 1100

fn Incident.report(self, fast_count: Count, slow_count: Count) -> Histogram {
  optional = [5, 10, 25, 50, 500, 1000]
  var bounds: List<Int> = [100, 250]
  for at, bound in optional {
    if not @lacks[at] { bounds.push(bound) }
  }

  bounds.sort()
  recorded_on(bounds.map(bound => ms(bound)), [(ms(@fast), fast_count), (ms(@slow), slow_count)])
}

test "if a shared boundary parts the bands, a period's slow band is just its slow requests" (
  first: [Incident; 3],
  later: List<Incident>,
) {
  minutes = first[..] + later
  var entries = List<(Int, Size, Histogram)>()
  for at, minute in minutes {
    entries.append([(at, 0, minute.report(5000, 0)), (at, 1, minute.report(500, 200))])
  }

  timeline = timeline_of(entries)
  [period] = find_periods(timeline) else panic("every minute has two bands")
  slow_band = Patch { span: period.span, band: Band { above: period.divide, up_to: top } }
  expect summarize(timeline, slow_band)?.contributions
    == [Contribution { server: "b", count: 200 * minutes.size }]
}

type BandCount = Int where 0 <= it <= 4

// Each minute has from one band to four, or has no report. Returns the spans of the periods.
fn spans_marked(band_counts: [BandCount]) -> List<Span> {
  var entries: List<(Int, Size, Histogram)> = [(-9, 0, counted([], [1]))]
  for minute, bands in band_counts {
    counts = List.filled_by(9, at => Count(if at % 2 == 1 and at < 2 * bands { 500 } else { 0 }))
    if bands > 0 {
      entries.push((minute, 0, counted(doubling[..] + [320, 640], counts)))
    }
  }

  find_periods(timeline_of(entries)).map(period => period.span)
}

test "runs of three or more bands are cut out of a period, and all the rest stays marked" (
  first: [BandCount; 16],
  later: List<BandCount>,
) {
  band_counts = first[..] + later
  minutes = List.filled_by(band_counts.size, at => at)
  outer = long_runs(minutes.filter(at => band_counts[at] >= 2))
  cuts = long_runs(minutes.filter(at => band_counts[at] >= 3)).flat_map(it => [it.start, it.end])

  var expected = List<Span>()
  for minute in minutes {
    run = outer.first_where(span => span.holds(minute)) else continue
    if minute == run.start or cuts.has(minute) {
      expected.push(Span { start: minute, end: minute + 1 })
    } else {
      expected[expected.size - 1].end += 1
    }
  }

  expect spans_marked(band_counts) == expected
}

test "one band that jumps isn't marked" {
  expect marked(each("fffsss", "fff2sss", "fsfsfsfs", "f22f")).is_empty()
}

test "the demo's incidents are marked to the minute, and its slowdown isn't" {
  day = demo.day()
  midnight = day.span().start
  expect find_periods(day).map(period => (period.span.start - midnight, period.span.end - midnight))
    == [(120, 160), (550, 640), (1160, 1260)]
}
