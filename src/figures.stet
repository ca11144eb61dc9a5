// What the list says about each server, for a patch of the map.
import ./histogram {
  Band, Count, Edge, Histogram, Nanos, any_duration, covering_is_exact, is_percentile,
  percentile_is_honest,
}
import ./patch { Patch, own_reports_add_up, requests_from }
import ./timeline {
  Minute, Report, Span, Timeline, all_have_ends, is_merge_of, own_reports, reports_of,
  requests_within,
}
import ./traffic {
  Batch, batches_from, batches_in, durations_of, is_record_of, merge_is_true, server_is_true,
  span_is_true,
}

pub data Figures {
  // All of the server's requests in the patch's minutes, at the boundaries that it has.
  merged: Histogram,
  // Those that are in the patch, as that's widened for all of the servers.
  requests: Count,
  // How many of the common boundaries it doesn't have.
  lacks: Int,
}

// The range that holds the p99 of all its requests, or none if it has none.
pub fn Figures.p99(self) -> Band? { @merged.percentile(any_duration, 990) }

// Whether these figures come from just this server's reports.
pub spec fn Figures.are_of(self, server: Int, reports: [Report], band: Band) -> Bool {
  is_merge_of(@merged, own_reports(reports, server))
    and @merged.has_edge(band.above)
    and @merged.has_edge(band.up_to)
    and @requests == requests_from(reports, server, band)
}

// The figures of each of the timeline's servers, by position. `band` has already been widened.
pub fn by_server(timeline: Timeline, span: Span, band: Band) -> List<Figures> {
  spec reports = timeline.reports_in(span)
  proved require all_have_ends(reports, band)
  claim result.size == timeline.servers.size
  claim every server, found in result { found.are_of(server, reports, band) }
  claim result.sum(found => found.requests) == requests_within(reports, band)

  merges = merge_by_server(timeline.minutes_in(span), timeline.servers.size)
  common = common_edges(merges)
  prove every server, own in merges {
    own.covering(band).count == requests_from(reports, server, band)
  } by {
    own_reports_add_up(reports, server, band)
  }

  all = merges.map(own => Figures {
    merged: own,
    requests: own.covering(band).count,
    lacks: count_lacking(own, common),
  })

  proof sum_by_server(all.map(found => Int(found.requests)), reports, band)
  all
}

// Whichever requests lie behind the reports, a server's counts are exactly those that it handled,
// and their true p99 is inside its range.
pub proof fn figures_are_true(
  found: Figures,
  server: Int,
  timeline: Timeline,
  traffic: [Batch],
  patch: Patch,
  p99: Nanos,
) {
  require is_record_of(timeline, traffic)
  require found.are_of(server, timeline.reports_in(patch.span), patch.band)

  spec batches = batches_from(batches_in(traffic, patch.span), server)
  spec handled = durations_of(batches)
  claim found.merged.total() == handled.size
  claim found.requests == handled.count(duration => patch.band.holds(duration))
  claim if is_percentile(p99, 990, any_duration, handled) {
    found.p99() is some(range) and range.holds(p99)
  }

  spec reports = timeline.reports_in(patch.span)
  span_is_true(timeline, traffic, patch.span)
  server_is_true(reports, batches_in(traffic, patch.span), server)
  merge_is_true(found.merged, own_reports(reports, server), batches)
  own_reports_add_up(reports, server, patch.band)
  covering_is_exact(found.merged, patch.band, handled)
  if is_percentile(p99, 990, any_duration, handled) {
    percentile_is_honest(found.merged, any_duration, 990, handled, p99)
  }
}

proof fn sum_by_server(counts: [Int], reports: [Report], band: Band) {
  require every report in reports { report.server < counts.size }
  require every server, count in counts { count == requests_from(reports, server, band) }
  claim counts.sum() == requests_within(reports, band)

  if reports.last() is some(last) {
    spec earlier = reports[..reports.size - 1]
    sum_by_server(
      counts.with_item_at(last.server, requests_from(earlier, last.server, band)),
      earlier,
      band,
    )
  }
}

// Merges each server's histograms apart from the others', so it keeps all of its own boundaries.
fn merge_by_server(minutes: [Minute], server_count: Size) -> List<Histogram> {
  claim result.size == server_count
  claim every server, own in result { is_merge_of(own, own_reports(reports_of(minutes), server)) }

  var merges = List.filled(server_count, Histogram.empty())
  for done, minute in minutes {
    invariant every server, own in merges {
      is_merge_of(own, own_reports(reports_of(minutes[..done]), server))
    }

    for at in 0..minute.report_count() {
      invariant every server, own in merges {
        is_merge_of(own, own_reports(reports_of(minutes[..done]) + minute.reports[..at], server))
      }

      report = minute.report(at)
      merges[report.server] = merges[report.server].merge(report.histogram)
    }
  }

  merges
}

// The boundaries that at least half of the servers with requests have. They include the two ends,
// which no server lacks.
fn common_edges(merges: [Histogram]) -> Set<Edge> {
  var servers_with = Map<Edge, Int>(), busy_count = 0
  for own in merges {
    if own.total() == 0 { continue }
    busy_count += 1
    for mark in own.marks { servers_with.increment(mark.edge) }
  }

  Set.of(servers_with.filter((_, count) => 2 * count >= busy_count).keys())
}

// A server with no requests has every boundary.
fn count_lacking(own: Histogram, common: Set<Edge>) -> Int {
  if own.total() == 0 { 0 } else { common.size - own.marks.count(mark => common.has(mark.edge)) }
}
