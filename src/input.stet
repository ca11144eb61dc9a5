// Reads histograms from JSON Lines, and refuses anything that would make a count wrong.
import json { Json }
import time
import ./histogram { Count, Histogram, Nanos }
import ./timeline { Report, Timeline }

// A bound with more places is refused, since rounding it could invent a shared boundary.
type Milliseconds = Decimal(6)

data Line is Json { time: Moment, server: Text, bounds_ms: List<Milliseconds>, counts: List<Count> }

pub data BadLine { reason: Text }

pub type Loader {
  servers: Map<Text, Size> = Map(),
  // Each server's times, to the millisecond. Two that drift into one minute are both real.
  seen: Set<(Size, Int)> = Set(),
  reports: List<Report> = [],
  // Since this fits in an Int, so does every sum that's taken later.
  total: Count = 0,
}
  claim every at, entry in @servers.entry_list() { entry.value == at }
  claim every report in @reports { report.server < @servers.size }
  claim @total == @reports.sum(report => report.histogram.total())

pub fn Loader.new() -> Loader { Loader {} }

pub fn Loader.add_line(edit self, bytes: [u8]) {
  if bytes.trim().is_empty() { return }
  line = json.decode<Line>(bytes) catch e { fail BadLine { reason: "{e}" } }
  if line.server.is_blank() { fail BadLine { reason: "the server has no name" } }
  if not time.min_millis <= line.time.ms() <= time.max_millis {
    fail BadLine { reason: "in UTC, the time is outside the years 0 to 9999" }
  }

  counted = histogram_of(line)

  server = @servers.get(line.server) else @servers.size
  if @seen.has((server, line.time.ms())) {
    fail BadLine { reason: "{line.server} already has a histogram for {line.time}" }
  }

  @total = @total.checked_add(counted.total())
    else fail BadLine { reason: histogram.Flaw.too_many_requests.message }
  @servers[line.server] = server
  @seen.add((server, line.time.ms()))
  @reports.push(Report { minute: line.time.ms().floor_div(60_000), server, histogram: counted })
}

fn histogram_of(line: Line) -> Histogram {
  var bounds = List<Nanos>()
  for bound in line.bounds_ms {
    bounds.push(Nanos.of(bound.units) else fail BadLine { reason: "a bound is negative" })
  }

  Histogram.of(bounds, line.counts) catch flaw { fail BadLine { reason: flaw.message } }
}

// Returns none if no histogram was read.
pub fn Loader.finish(take self) -> Timeline? {
  if @reports.is_empty() { return none }
  Timeline.new(@servers.keys(), @reports)
}
