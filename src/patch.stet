// What's inside a framed patch of the map.
import ./histogram {
  Band, Bucket, Count, CountRange, Histogram, Nanos, Permille, any_duration, count_in_band,
  count_over_is_honest, covering_is_exact, is_percentile, percentile_is_honest,
}
import ./timeline {
  Minute, Report, Span, Timeline, all_have_ends, is_merge_of, merge_all, own_reports, reports_of,
  requests_within,
}
import ./traffic {
  Batch, batches_from, batches_in, durations_of, is_record_of, merge_is_true, server_is_true,
  span_is_true, sum_at_edge_is_true,
}

pub data Patch { span: Span, band: Band }

// The smallest patch that holds both.
pub fn Patch.joined(self, other: Patch) -> Patch {
  Patch {
    span: Span { start: min(@span.start, other.span.start), end: max(@span.end, other.span.end) },
    band: Band {
      above: min(@band.above, other.band.above),
      up_to: max(@band.up_to, other.band.up_to),
    },
  }
}

pub data Contribution { server: Text, count: Count }

pub data Summary {
  // All of the requests in the patch's minutes, whatever their durations.
  merged: Histogram,
  // The patch's band, widened to boundaries that every histogram in those minutes has, so that its
  // count is exact.
  framed: Bucket,
  // The servers with a request in `framed`, the largest first, and by name where they tie.
  contributions: List<Contribution>,
}

// The range that holds this percentile of the framed requests, or none if there are none.
pub fn Summary.framed_percentile(self, permille: Permille) -> Band? {
  @merged.percentile(@framed.band, permille)
}

// The same, of all the requests in the patch's minutes.
pub fn Summary.overall_percentile(self, permille: Permille) -> Band? {
  @merged.percentile(any_duration, permille)
}

// How many of all the requests in the patch's minutes took longer than `target`.
pub fn Summary.overall_count_over(self, target: Nanos) -> CountRange { @merged.count_over(target) }

// Returns none if no server reported in the patch's minutes.
pub fn summarize(timeline: Timeline, patch: Patch) -> Summary? {
  claim (result is none) == not timeline.minutes.any(minute => patch.span.holds(minute.number))
  claim (result is none) == timeline.reports_in(patch.span).is_empty()
  claim if result is some(summary) {
    summary.merged.total() == timeline.requests_between(patch.span.start, patch.span.end)
      and is_merge_of(summary.merged, timeline.reports_in(patch.span))
      and summary.framed == summary.merged.covering(patch.band)
      and summary.contributions.sum(it => it.count) == summary.framed.count
  }

  // Each server is credited with what its own reports have in the band.
  claim if result is some(summary) {
    is_ranking(summary.contributions, timeline.servers) and every server, name in timeline.servers {
      credit_of(summary.contributions, name)
        == requests_from(timeline.reports_in(patch.span), server, summary.framed.band)
    }
  }

  minutes = timeline.minutes_in(patch.span)
  merged = try merge_all(minutes)
  framed = merged.covering(patch.band)
  counts = count_by_server(minutes, framed.band, timeline.servers.size)
  Summary { merged, framed, contributions: ranked(timeline.servers, counts) }
}

// Whether each is one of `servers`, has a request and is listed once, with the largest first, and
// by name where they tie.
pub spec fn is_ranking(contributions: [Contribution], servers: [Text]) -> Bool {
  every it in contributions { it.count > 0 and servers.has(it.server) }
    and contributions.all_distinct(it => it.server)
    and every j, later in contributions {
      every earlier in contributions[..j] {
        earlier.count > later.count
          or (earlier.count == later.count and earlier.server <= later.server)
      }
    }
}

// This is 0 for a server that isn't listed.
pub spec fn credit_of(contributions: [Contribution], name: Str) -> Int {
  contributions.sum(it => if it.server == name { it.count } else { 0 })
}

// It means nothing unless the server's reports all have both of the band's ends.
pub spec fn requests_from(reports: [Report], server: Int, band: Band) -> Int {
  reports.sum(report => if report.server == server {
    report.histogram.count_at(band.up_to) - report.histogram.count_at(band.above)
  } else {
    0
  })
}

// Whichever requests lie behind the reports, a summary's two counts are exactly theirs.
pub proof fn counts_are_true(timeline: Timeline, traffic: [Batch], patch: Patch) {
  require is_record_of(timeline, traffic)

  spec durations = durations_of(batches_in(traffic, patch.span))
  claim if summarize(timeline, patch) is some(summary) {
    summary.merged.describes(durations)
      and summary.merged.total() == durations.size
      and summary.framed.count == durations.count(duration => summary.framed.band.holds(duration))
  }

  if summarize(timeline, patch) is some(summary) {
    span_is_true(timeline, traffic, patch.span)
    merge_is_true(summary.merged, timeline.reports_in(patch.span), batches_in(traffic, patch.span))
    covering_is_exact(summary.merged, patch.band, durations)
  }
}

// Their true percentiles are inside its ranges.
pub proof fn percentiles_are_true(
  timeline: Timeline,
  traffic: [Batch],
  patch: Patch,
  permille: Permille,
  value: Nanos,
) {
  require is_record_of(timeline, traffic)

  spec durations = durations_of(batches_in(traffic, patch.span))
  claim if summarize(timeline, patch) is some(summary)
      and is_percentile(value, permille, summary.framed.band, durations) {
    summary.framed_percentile(permille) is some(range) and range.holds(value)
  }

  claim if summarize(timeline, patch) is some(summary)
      and is_percentile(value, permille, any_duration, durations) {
    summary.overall_percentile(permille) is some(range) and range.holds(value)
  }

  counts_are_true(timeline, traffic, patch)
  if summarize(timeline, patch) is some(summary) {
    if is_percentile(value, permille, summary.framed.band, durations) {
      percentile_is_honest(summary.merged, summary.framed.band, permille, durations, value)
    }

    if is_percentile(value, permille, any_duration, durations) {
      percentile_is_honest(summary.merged, any_duration, permille, durations, value)
    }
  }
}

// The true number of them that missed a target is inside its range, whatever the patch's band. That
// range is one number if every report has the target as a boundary.
pub proof fn count_over_is_true(timeline: Timeline, traffic: [Batch], patch: Patch, target: Nanos) {
  require is_record_of(timeline, traffic)

  spec missed = durations_of(batches_in(traffic, patch.span)).count(duration => duration > target)
  claim if summarize(timeline, patch) is some(summary) {
    summary.overall_count_over(target).fewest <= missed <= summary.overall_count_over(target).most
  }

  claim if summarize(timeline, patch) is some(summary)
      and every report in timeline.reports_in(patch.span) { report.histogram.has_edge(target) } {
    summary.overall_count_over(target).fewest == summary.overall_count_over(target).most
  }

  counts_are_true(timeline, traffic, patch)
  if summarize(timeline, patch) is some(summary) {
    count_over_is_honest(summary.merged, target, durations_of(batches_in(traffic, patch.span)))
  }
}

// Each server is credited with exactly the framed requests that it handled.
pub proof fn credit_is_true(timeline: Timeline, traffic: [Batch], patch: Patch, server: Size) {
  require is_record_of(timeline, traffic), server < timeline.servers.size

  spec handled = batches_from(batches_in(traffic, patch.span), server)
  claim if summarize(timeline, patch) is some(summary) {
    credit_of(summary.contributions, timeline.servers[server])
      == durations_of(handled).count(duration => summary.framed.band.holds(duration))
  }

  if summarize(timeline, patch) is some(summary) {
    spec band = summary.framed.band
    spec reports = timeline.reports_in(patch.span)
    spec own = own_reports(reports, server)
    span_is_true(timeline, traffic, patch.span)
    server_is_true(reports, batches_in(traffic, patch.span), server)
    prove all_have_ends(reports, band)
    sum_at_edge_is_true(own, handled, band.above)
    sum_at_edge_is_true(own, handled, band.up_to)
    count_in_band(durations_of(handled), band.above, band.up_to)
    own_reports_add_up(reports, server, band)
  }
}

pub proof fn own_reports_add_up(reports: [Report], server: Int, band: Band) {
  claim requests_from(reports, server, band) == requests_within(own_reports(reports, server), band)
}

fn count_by_server(minutes: [Minute], band: Band, server_count: Size) -> List<Count> {
  proved require all_have_ends(reports_of(minutes), band)
  claim result.size == server_count
  claim every server, count in result { count == requests_from(reports_of(minutes), server, band) }
  claim result.sum() == requests_within(reports_of(minutes), band)

  var counts = List<Count>.filled(server_count, 0)
  for at, minute in minutes {
    invariant counts.sum() == requests_within(reports_of(minutes[..at]), band)

    add_by_server(edit counts, minute, band)
  }

  counts
}

fn add_by_server(edit counts: List<Count>, minute: Minute, band: Band) {
  proved require all_have_ends(minute.reports, band)
  claim counts.size == (old counts).size
  claim every server, count in counts {
    count == (old counts)[server] + requests_from(minute.reports, server, band)
  }

  claim counts.sum() - (old counts).sum() == requests_within(minute.reports, band)

  for at in 0..minute.report_count() {
    invariant every server, count in counts {
      count == (old counts)[server] + requests_from(minute.reports[..at], server, band)
    }

    report = minute.report(at)
    counts[report.server] += report.histogram.covering(band).count
  }
}

fn ranked(servers: [Text], counts: [Count]) -> List<Contribution> {
  proved require counts.size == servers.size and servers.all_distinct(name => name)
  claim result.sum(it => it.count) == counts.sum()
  claim is_ranking(result, servers)
  claim every server, name in servers { credit_of(result, name) == counts[server] }

  var contributions = List<Contribution>()
  for at, count in counts {
    invariant every it in contributions { it.count > 0 and servers[..at].has(it.server) }
    invariant contributions.all_distinct(it => it.server)
    invariant every server, name in servers {
      credit_of(contributions, name) == if server < at { counts[server] } else { 0 }
    }

    if count > 0 {
      contributions.push(Contribution { server: servers[at], count })
    }
  }

  contributions.sort_by(it => (-it.count, it.server[..]))
  contributions
}
