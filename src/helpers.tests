// Shortcuts for building test data. Durations here are in milliseconds.
import time
import ./histogram { Band, Count, Histogram, Nanos }
import ./input
import ./timeline { Report, Span, Timeline }

pub fn ms(millis: Int) -> Nanos { millis * 1_000_000 }

pub fn counted(bounds: [Int], counts: [Count]) -> Histogram {
  Histogram.of(bounds.map(bound => ms(bound)), counts) catch flaw { panic("{flaw.message}") }
}

pub const doubling = [5, 10, 20, 40, 80, 160]
pub const usual_bounds: List<Int> = [10, 25, 50, 100, 250, 500, 1000, 2500]

pub fn usual(counts: [Count]) -> Histogram { counted(usual_bounds, counts) }

// Counts requests as a server with these bounds would. Each of `requests` is a duration, and how
// many took that long. This one works in nanoseconds.
pub fn recorded_on(bounds: [Nanos], requests: [(Nanos, Count)]) -> Histogram {
  var counts = List<Count>.filled(bounds.size + 1, 0)
  for (took, count) in requests { counts[bounds.count(bound => bound < took)] += count }
  Histogram.of(bounds, counts) catch flaw { panic("{flaw.message}") }
}

// There are few of these, so that generated bounds and durations often coincide.
pub type Millis = Int where 0 <= it <= 12

// The same, for requests one by one, and bounds that may be in any order.
pub fn recorded(any_bounds: [Millis], durations: [Millis]) -> Histogram {
  var bounds = any_bounds.map(bound => ms(bound)).sorted()
  bounds.dedup()
  recorded_on(bounds, durations.map(duration => (ms(duration), Count(1))))
}

pub fn band_ms(above: Int, up_to: Int) -> Band { Band { above: ms(above), up_to: ms(up_to) } }

// The nanoseconds that a label such as 2.5s stands for.
pub fn read_duration(label: Str) -> Int? {
  (number, places) = if label.strip_suffix("ms") is some(millis) {
    (millis, 6)
  } else {
    (try label.strip_suffix("s"), 9)
  }

  (whole, fraction) = number.cut('.')
  "{whole}{(fraction else "").pad_end(places, '0')}".to_int()
}

// Each entry is a minute, a server from 0 to 2, and its histogram. The servers are a, b and c.
pub fn timeline_of(entries: [(Int, Size, Histogram)]) -> Timeline {
  reports = entries.map(((minute, server, histogram)) => Report { minute, server, histogram })
  Timeline.new(["a", "b", "c"], reports)
}

const nine_oclock = time.Date { year: 2027, month: 1, day: 6 }.day_number() * 1440 + 9 * 60

// One server's histogram, this many minutes after 09:00 on 2027-01-06.
pub data Line { server: Text, minute: Int = 0, histogram: Histogram }

// A line for each minute from 09:00. `histogram_at` takes the minutes since then.
pub fn morning(server: Str, histogram_at: fn(Int) -> Histogram, minutes: Size = 10) -> List<Line> {
  List.filled_by(minutes, minute => Line { server, minute, histogram: histogram_at(minute) })
}

pub fn gathered(lines: [Line]) -> Timeline {
  names = lines.group_by(line => line.server).keys()
  reports = lines.map(line => Report {
    minute: nine_oclock + line.minute,
    server: names.find(line.server) else panic("every server is named"),
    histogram: line.histogram,
  })

  Timeline.new(names, reports)
}

// A line of a file. Its parts go in as they're written, so they may be damaged.
pub fn json_line(
  at: Str = "2027-01-06T09:00:00Z",
  server: Str = "a",
  bounds: Str = "5",
  counts: Str = "1,2",
) -> Text {
  "\{\"time\":\"{at}\",\"server\":\"{server}\",\"bounds_ms\":[{bounds}],\"counts\":[{counts}]}"
}

// Reads the lines of a file, and fails if one is refused.
pub fn loaded(lines: [Text]) -> Timeline {
  var loader = input.Loader.new()
  for line in lines { loader.add_line(line) }
  loader.finish() else panic("there's no histogram")
}

pub fn reports_from(timeline: Timeline) -> List<Report> {
  timeline.minutes.flat_map(
    minute => List.filled_by(minute.report_count(), at => minute.report(at))
  )
}

pub type SmallMinute = Int where -8 <= it <= 8
pub type Server = Size where it <= 2

// The raw requests behind one report, for tests that count them one by one.
pub data Sample {
  minute: SmallMinute,
  server: Server,
  bounds: List<Millis>,
  durations: List<Millis>,
}

pub type Samples = List<Sample> where it.size > 0

pub fn sampled(samples: Samples) -> Timeline {
  timeline_of(
    samples.map(it => (Int(it.minute), Int(it.server), recorded(it.bounds, it.durations)))
  )
}

// The durations of the requests in this span and band, in order.
pub fn requests_in(samples: [Sample], span: Span, band: Band) -> List<Nanos> {
  samples
    .filter(sample => span.start <= sample.minute < span.end)
    .flat_map(sample => sample.durations.map(duration => ms(duration)))
    .filter(duration => band.above < duration <= band.up_to)
    .sorted()
}
