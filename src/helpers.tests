// Shortcuts for building test data. Durations here are in milliseconds.
import ./histogram { Band, Count, Histogram, Nanos }
import ./timeline { Report, Span, Timeline }

pub fn ms(millis: Int) -> Nanos { millis * 1_000_000 }

pub fn counted(bounds: [Int], counts: [Count]) -> Histogram {
  Histogram.of(bounds.map(bound => ms(bound)), counts) catch flaw { panic("{flaw.message}") }
}

// There are few of these, so that generated bounds and durations often coincide.
pub type Millis = Int where 0 <= it <= 12

// Counts requests one by one, as a server with these bounds would. The bounds may be in any order.
pub fn recorded(any_bounds: [Millis], durations: [Millis]) -> Histogram {
  var bounds = any_bounds.map(bound => Int(bound)).sorted()
  bounds.dedup()
  var counts = List<Count>.filled(bounds.size + 1, 0)
  for duration in durations { counts[bounds.count(bound => bound < duration)] += 1 }
  counted(bounds, counts)
}

pub fn band_ms(above: Int, up_to: Int) -> Band { Band { above: ms(above), up_to: ms(up_to) } }

// Each entry is a minute, a server from 0 to 2, and its histogram. The servers are a, b and c.
pub fn timeline_of(entries: [(Int, Size, Histogram)]) -> Timeline {
  reports = entries.map(((minute, server, histogram)) => Report { minute, server, histogram })
  Timeline.new(["a", "b", "c"], reports)
}

pub fn reports_from(timeline: Timeline) -> List<Report> {
  timeline.minutes.flat_map(
    minute => List.filled_by(minute.report_count(), at => minute.report(at))
  )
}

pub type SmallMinute = Int where -8 <= it <= 8
pub type Server = Size where it <= 2

// The raw requests behind one report, for tests that count them one by one.
pub data Sample {
  minute: SmallMinute,
  server: Server,
  bounds: List<Millis>,
  durations: List<Millis>,
}

pub type Samples = List<Sample> where it.size > 0

pub fn sampled(samples: Samples) -> Timeline {
  timeline_of(
    samples.map(it => (Int(it.minute), Int(it.server), recorded(it.bounds, it.durations)))
  )
}

// The durations of the requests in this span and band, in order.
pub fn requests_in(samples: [Sample], span: Span, band: Band) -> List<Nanos> {
  samples
    .filter(sample => span.start <= sample.minute < span.end)
    .flat_map(sample => sample.durations.map(duration => ms(duration)))
    .filter(duration => band.above < duration <= band.up_to)
    .sorted()
}
