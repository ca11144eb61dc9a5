// All of the loaded histograms, in order of time.
import ./histogram { Band, Count, Histogram }

// The minutes from `start` up to but not including `end`. Minutes are numbered from 1970, in UTC.
pub data Span { start: Int, end: Int } where start < end

pub fn Span.size(self) -> Int { @end - @start }
pub fn Span.overlaps(self, other: Span) -> Bool { @start < other.end and other.start < @end }
pub fn Span.holds(self, minute: Int) -> Bool { @start <= minute < @end }

// What one server counted in one minute. `server` is a position in the timeline's `servers`.
pub data Report { minute: Int, server: Size, histogram: Histogram }

pub spec fn own_reports(reports: [Report], server: Int) -> [Report] {
  reports.filter(report => report.server == server)
}

pub spec fn all_have_ends(reports: [Report], band: Band) -> Bool {
  every report in reports {
    report.histogram.has_edge(band.above) and report.histogram.has_edge(band.up_to)
  }
}

// It means nothing unless the reports all have both of the band's ends.
pub spec fn requests_within(reports: [Report], band: Band) -> Int {
  reports.sum(report => report.histogram.count_at(band.up_to))
    - reports.sum(report => report.histogram.count_at(band.above))
}

// Whether `merged` has just the boundaries that all of the reports share, and their sum at each.
pub spec fn is_merge_of(merged: Histogram, reports: [Report]) -> Bool {
  every edge: Int {
    merged.has_edge(edge) == every report in reports { report.histogram.has_edge(edge) }
  }
    and every edge: Int {
      if merged.has_edge(edge) {
        merged.count_at(edge) == reports.sum(report => report.histogram.count_at(edge))
      }
    }
}

pub type Minute {
  pub readonly number: Int,
  pub readonly reports: ProofOnly<List<Report>>,
  pub readonly merged: Histogram,
  // The reports are those at `places` in `stored`. That's shared with the same minute of a timeline
  // of fewer servers, so hiding one copies no counts.
  stored: Frozen<List<Report>>,
  places: List<Size>,
}
  claim @places.size == @reports.size
    and every at, place in @places { place < @stored.size and @stored[place] == @reports[at] }
  claim @reports.size > 0 and every report in @reports { report.minute == @number }
  claim @merged.total() == @reports.sum(report => report.histogram.total())
  claim is_merge_of(@merged, @reports)

fn Minute.new(take first: Report) -> Minute {
  claim result.number == (old first).minute and result.reports == [old first]
  claim result.merged.total() == (old first).histogram.total()

  Minute.of(Frozen.of([first]), 0)
}

// A minute with just one of these reports.
fn Minute.of(take stored: Frozen<List<Report>>, place: Size) -> Minute {
  first = stored[place]
  Minute {
    number: first.minute,
    reports: proof_only([first]),
    merged: first.histogram,
    stored,
    places: [place],
  }
}

fn Minute.add(edit self, take report: Report) {
  require report.minute == @number
  claim @number == old @number and @reports == old @reports + [old report]
  claim @merged.total() == (old @merged).total() + (old report).histogram.total()

  @stored.edit_value(stored => stored.push(report))
  @include(@stored.size - 1)
}

// Counts one more of the stored reports.
fn Minute.include(edit self, place: Size) {
  proved require place < @stored.size and @stored[place].minute == @number
  claim @number == old @number and @stored == old @stored
  claim @reports == old @reports + [@stored[place]]

  @merged = @merged.merge(@stored[place].histogram)
  @reports = proof_only(@reports + [@stored[place]])
  @places.push(place)
}

pub fn Minute.report_count(self) -> Size {
  claim result == @reports.size

  @places.size
}

pub fn Minute.report(self, at: Size) -> read Report {
  require at < @report_count()
  claim result == @reports[at]

  @stored[@places[at]]
}

// Returns none if no shown server reported.
fn Minute.only(self, is_shown: [Bool]) -> Minute? {
  proved require every report in @reports { report.server < is_shown.size }

  spec shown = shown_of(@reports, is_shown)
  claim (result is none) == shown.is_empty()
  claim if result is some(part) { part.number == @number and part.reports == shown }

  var part: Minute? = none
  for at, place in @places {
    invariant (part is none) == shown_of(@reports[..at], is_shown).is_empty()
    invariant if part is some(so_far) {
      so_far.number == @number
        and so_far.stored == @stored
        and so_far.reports == shown_of(@reports[..at], is_shown)
    }

    if not is_shown[@stored[place].server] { continue }
    if edit part is some(so_far) { so_far.include(place) } else { part = Minute.of(@stored, place) }
  }

  part
}

spec fn shown_of(reports: [Report], is_shown: [Bool]) -> [Report] {
  reports.filter(report => is_shown.get(report.server) == true)
}

// A minute in which no server reported is left out, so a stray date costs nothing.
pub type Timeline { pub readonly servers: List<Text>, pub readonly minutes: List<Minute> }
  claim @minutes.size > 0 and is_in_order(@minutes)

  // Every report's server has a name, and no two servers have the same one.
  claim every report in reports_of(@minutes) { report.server < @servers.size }
  claim @servers.all_distinct(name => name)

spec fn is_in_order(minutes: [Minute]) -> Bool {
  every j in 0..minutes.size {
    every i in 0..j { minutes[i].number < minutes[j].number }
  }
}

pub spec fn reports_of(minutes: [Minute]) -> [Report] { minutes.flat_map(minute => minute.reports) }

// The reports may be in any order. All of their counts together have to fit in an Int.
pub fn Timeline.new(take servers: List<Text>, take reports: List<Report>) -> Timeline {
  require reports.size > 0
  proved require servers.all_distinct(name => name)
  proved require every report in reports { report.server < servers.size }
  claim result.total() == (old reports).sum(report => report.histogram.total())

  // Each report is kept once, as it was given. Minute's claim puts it under its own minute.
  claim is_permutation(reports_of(result.minutes), old reports) and result.servers == old servers

  reports.sort_by_int(report => report.minute)
  spec sorted = reports
  var minutes = List<Minute>()
  for at, report in take reports {
    invariant is_in_order(minutes) and (minutes.size > 0) == (at > 0)
    invariant if at > 0 { minutes[minutes.size - 1].number == sorted[at - 1].minute }
    invariant reports_of(minutes) == sorted[..at]
    invariant minutes.sum(minute => minute.merged.total())
      == sorted[..at].sum(done => done.histogram.total())

    if minutes.size > 0 and minutes[minutes.size - 1].number == report.minute {
      minutes[minutes.size - 1].add(report)
    } else {
      minutes.push(Minute.new(report))
    }
  }

  Timeline { servers, minutes }
}

// The timeline that just the shown servers' reports would make, or none if they have no reports.
// Every server keeps its position, which is also its place in `is_shown`.
pub fn Timeline.only(self, is_shown: [Bool]) -> Timeline? {
  proved require is_shown.size == @servers.size
  claim (result is none) == @reports_from(is_shown).is_empty()
  claim if result is some(part) { part.is_part_of(self, is_shown) }

  var minutes = List<Minute>()
  for at, minute in @minutes {
    invariant reports_of(minutes) == shown_of(reports_of(@minutes[..at]), is_shown)
    invariant every kept in minutes {
      at > 0 and @minutes[0].number <= kept.number <= @minutes[at - 1].number
    }

    if minute.only(is_shown) is some(part) { minutes.push(part) }
  }

  if minutes.is_empty() { none } else { Timeline { servers: @servers, minutes } }
}

pub spec fn Timeline.reports_from(self, is_shown: [Bool]) -> [Report] {
  shown_of(reports_of(@minutes), is_shown)
}

// Whether this has just those of `whole`'s reports that are from the shown servers.
pub spec fn Timeline.is_part_of(self, whole: Timeline, is_shown: [Bool]) -> Bool {
  @servers == whole.servers
    and reports_of(@minutes) == whole.reports_from(is_shown)
    and every minute in @minutes {
      whole.minutes[0].number <= minute.number <= whole.minutes[whole.minutes.size - 1].number
    }
}

pub fn Timeline.total(self) -> Count { @minutes.sum(minute => minute.merged.total()) }

// From the first minute with a report to the last.
pub fn Timeline.span(self) -> Span {
  claim every minute in @minutes { result.holds(minute.number) }

  Span { start: @minutes[0].number, end: @minutes[@minutes.size - 1].number + 1 }
}

// How many requests were reported in the minutes from `start` up to but not including `end`.
pub spec fn Timeline.requests_between(self, start: Int, end: Int) -> Int {
  @minutes.sum(minute => if start <= minute.number < end { minute.merged.total() } else { 0 })
}

pub spec fn Timeline.reports_in(self, span: Span) -> [Report] {
  reports_of(@minutes).filter(report => span.holds(report.minute))
}

pub fn Timeline.minutes_in(self, span: Span) -> [Minute] {
  claim result.sum(minute => minute.merged.total()) == @requests_between(span.start, span.end)
  claim every minute in result { span.holds(minute.number) }
  claim result.size == @minutes.count(minute => span.holds(minute.number))
  claim reports_of(result) == @reports_in(span)

  first = @minutes.partition_point(minute => minute.number < span.start)
  end = @minutes.partition_point(minute => minute.number < span.end)
  prove @minutes[first..end] == @minutes.filter(minute => span.holds(minute.number))
  proof reports_follow_minutes(@minutes, span)
  @minutes[first..end]
}

proof fn reports_follow_minutes(minutes: [Minute], span: Span) {
  claim reports_of(minutes.filter(minute => span.holds(minute.number)))
    == reports_of(minutes).filter(report => span.holds(report.minute))

  if minutes.size > 0 { reports_follow_minutes(minutes[..minutes.size - 1], span) }
}

// Merges these minutes at the boundaries that all of them share. Returns none if there are none.
pub fn merge_all(minutes: [Minute]) -> Histogram? {
  claim (result is none) == minutes.is_empty()
  claim if result is some(sum) {
    is_merge_of(sum, reports_of(minutes))
      and sum.total() == minutes.sum(minute => minute.merged.total())
  }

  var sum = (try minutes.first()).merged
  for at in 1..minutes.size {
    invariant is_merge_of(sum, reports_of(minutes[..at]))

    sum = sum.merge(minutes[at].merged)
  }

  sum
}
