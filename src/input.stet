// Reads histograms from JSON Lines, and refuses anything that would make a count wrong.
import json { Json }
import splitmix
import time
import ./bound { Bound }
import ./histogram { Count, Histogram, Nanos }
import ./timeline { Report, Timeline, reports_of }

data Line is Json { time: Moment, server: Text, bounds_ms: List<Bound>, counts: List<Count> }

// A line whose bounds have no digits to drop. Most are like that, and it's quicker to read.
data ExactLine is Json {
  time: Moment,
  server: Text,
  bounds_ms: List<Milliseconds>,
  counts: List<Count>,
}

type Milliseconds = Decimal(6)

fn decode(bytes: [u8]) -> Line {
  exact = json.decode<ExactLine>(bytes) catch _ { return json.decode<Line>(bytes) }
  bounds_ms = exact.bounds_ms.map(bound => Bound { nanos: bound.units })
  Line { time: exact.time, server: exact.server, bounds_ms, counts: exact.counts }
}

pub data BadLine { reason: Text }

// A server's histogram that comes again this soon is a copy, from a second collector.
const repeat_window = 30s

// The time of the report at this position.
data Stamp { report: Size, time: Moment }

pub type Loader {
  servers: Map<Text, Size> = Map(),
  // Each server's times, to the millisecond. Two that drift into one minute may both be real.
  seen: Set<(Size, Int)> = Set(),
  // The reports that have requests, by minute, and then by server and their histogram's digest.
  stamps: Map<Int, Map<(Size, u64), List<Stamp>>> = Map(),
  reports: List<Report> = [],
  // Since this fits in an Int, so does every sum that's taken later.
  total: Count = 0,
  accepted: ProofOnly<List<Line>> = proof_only([]),
}
  claim every at, entry in @servers.entry_list() { entry.value == at }
  claim every report in @reports { report.server < @servers.size }
  claim @total == @reports.sum(report => report.histogram.total())

  // There's one report for each line that was accepted, and it says what that line does.
  claim @reports.size == @accepted.size
    and every at, line in @accepted { is_report_of(@reports[at], line, @servers) }

  // No histogram is counted twice.
  claim every j, later in @accepted {
    every earlier in @accepted[..j] { not is_repeat(earlier, later) }
  }
  claim every at, line in @accepted { @seen.has((@reports[at].server, line.time.ms())) }
  claim every at, report in @reports {
    if report.histogram.total() > 0 {
      @stamps.get(report.minute)?.get((report.server, digest_of(report.histogram))) is some(alike)
        and alike.has(Stamp { report: at, time: @accepted[at].time })
    }
  }

spec fn is_repeat(a: Line, b: Line) -> Bool {
  a.server == b.server and (a.time.ms() == b.time.ms() or is_restamped(a, b))
}

spec fn is_restamped(a: Line, b: Line) -> Bool {
  a.bounds_ms == b.bounds_ms
    and a.counts == b.counts
    and a.counts.any(count => count > 0)
    and is_near(a.time, b.time)
}

spec fn is_near(a: Moment, b: Moment) -> Bool {
  -30_000_000 <= a.micros() - b.micros() <= 30_000_000
}

spec fn is_report_of(report: Report, line: Line, servers: Map<Text, Size>) -> Bool {
  report.minute * 60_000 <= line.time.ms() < (report.minute + 1) * 60_000
    and servers.get(line.server) == report.server
    and is_histogram_of(report.histogram, line)
}

spec fn is_histogram_of(counted: Histogram, line: Line) -> Bool {
  marks = counted.marks
  marks.size == line.counts.size + 1
    and marks.size == line.bounds_ms.size + 2
    and every at, bound in line.bounds_ms { marks[at + 1].edge == bound.nanos }
    and every at, count in line.counts { marks[at + 1].count - marks[at].count == count }
}

proof fn same_line_same_histogram(a: Histogram, b: Histogram, line: Line) {
  require is_histogram_of(a, line), is_histogram_of(b, line)
  claim a == b
  claim if line.counts.any(count => count > 0) { a.total() > 0 }
}

pub fn Loader.new() -> Loader {
  claim result.accepted.is_empty()

  Loader {}
}

pub fn Loader.add_line(edit self, bytes: [u8]) {
  // Only a blank line is skipped.
  claim if succeeds and not bytes.trim().is_empty() {
    decode(bytes) returns line and @accepted == old @accepted + [line]
  }

  claim if fails or bytes.trim().is_empty() { identical(self, old self) }

  if bytes.trim().is_empty() { return }
  line = decode(bytes) catch e { fail BadLine { reason: "{e}" } }
  if line.server.is_blank() { fail BadLine { reason: "the server has no name" } }
  if not time.min_millis <= line.time.ms() <= time.max_millis {
    fail BadLine { reason: "in UTC, the time is outside the years 0 to 9999" }
  }

  counted = histogram_of(line)

  server = @servers.get(line.server) else @servers.size
  if @seen.has((server, line.time.ms())) {
    fail BadLine { reason: "{line.server} already has a histogram for {line.time}" }
  }

  digest = digest_of(counted)
  if @time_of_copy(server, line.time, counted, digest) is some(earlier) {
    fail BadLine {
      reason: "{line.server} already has the same histogram for {earlier}, within 30 seconds",
    }
  }

  prove every at, earlier in @accepted { not is_repeat(earlier, line) } by {
    if is_restamped(earlier, line) {
      same_line_same_histogram(@reports[at].histogram, counted, line)
    }
  }

  @total = @total.checked_add(counted.total())
    else fail BadLine { reason: histogram.Flaw.too_many_requests.message }
  @servers[line.server] = server
  @seen.add((server, line.time.ms()))
  minute = minute_of(line.time)
  if counted.total() > 0 {
    edit alike = @stamps.get_or_insert_by(minute, () => Map()).get_or_insert((server, digest), [])
    alike.push(Stamp { report: @reports.size, time: line.time })
  }

  @reports.push(Report { minute, server, histogram: counted })
  @accepted = proof_only(@accepted + [line])
}

fn minute_of(moment: Moment) -> Int { moment.ms().floor_div(60_000) }

// When this server reported the same requests, if that's within `repeat_window` of `moment`.
fn Loader.time_of_copy(
  self,
  server: Size,
  moment: Moment,
  counted: Histogram,
  digest: u64,
) -> Moment? {
  proved require digest == digest_of(counted)
  claim if result is none and counted.total() > 0 {
    every at, report in @reports {
      not (report.server == server
        and report.histogram == counted
        and is_near(@accepted[at].time, moment))
    }
  }

  (from, to) = (moment - repeat_window, moment + repeat_window)
  for minute in minute_of(from)..minute_of(to) + 1 {
    invariant every at, report in @reports {
      if report.server == server
          and report.histogram == counted
          and counted.total() > 0
          and report.minute < minute {
        not is_near(@accepted[at].time, moment)
      }
    }

    alike = @stamps.get(minute)?.get((server, digest)) else continue
    for stamp in alike {
      if from <= stamp.time <= to and @reports[stamp.report].histogram == counted {
        return stamp.time
      }
    }
  }

  none
}

// Histograms that differ seldom share a digest, so a line is compared with few others, however
// often its server reports.
fn digest_of(counted: Histogram) -> u64 {
  var digest: u64 = 0
  for mark in counted.marks {
    digest = splitmix.mix(digest +% u64.wrap(mark.edge)) +% u64(mark.count)
  }

  digest
}

fn histogram_of(line: Line) -> Histogram {
  claim if succeeds { is_histogram_of(result, line) }

  var bounds = List<Nanos>()
  for bound in line.bounds_ms {
    bounds.push(Nanos.of(bound.nanos) else fail BadLine { reason: "a bound is negative" })
  }

  Histogram.of(bounds, line.counts) catch flaw { fail BadLine { reason: flaw.message } }
}

// Returns none if no histogram was read.
pub fn Loader.finish(take self) -> Timeline? {
  claim (result is none) == (old @accepted).is_empty()
  claim if result is some(loaded) {
    is_permutation(reports_of(loaded.minutes), old @reports)
      and every name, server in old @servers { loaded.servers.get(server) == name }
  }

  if @reports.is_empty() { return none }
  Timeline.new(@servers.keys(), @reports)
}
