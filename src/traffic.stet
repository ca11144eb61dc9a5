// The requests that the servers really handled. The program never sees them, so this is all for
// claims: it's what the counts and ranges on the screen are proved to be true of.
import ./histogram { Histogram, Nanos }
import ./timeline { Report, Span, Timeline, is_merge_of, own_reports, reports_of }

// A report, and how long each of the requests behind it took.
pub spec data Batch { report: Report, durations: List<Nanos> }

// Whether these are the batches' reports, in any order, and each server counted correctly.
pub spec fn are_true_reports(reports: [Report], batches: [Batch]) -> Bool {
  is_permutation(reports, batches.map(batch => batch.report))
    and every batch in batches { batch.report.histogram.describes(batch.durations) }
}

pub spec fn is_record_of(timeline: Timeline, traffic: [Batch]) -> Bool {
  are_true_reports(reports_of(timeline.minutes), traffic)
}

pub spec fn batches_in(traffic: [Batch], span: Span) -> [Batch] {
  traffic.filter(batch => span.holds(batch.report.minute))
}

pub spec fn batches_from(batches: [Batch], server: Int) -> [Batch] {
  batches.filter(batch => batch.report.server == server)
}

pub spec fn durations_of(batches: [Batch]) -> [Nanos] { batches.flat_map(batch => batch.durations) }

// True reports, given in any order, make a true timeline.
pub proof fn gathering_stays_true(servers: List<Text>, reports: List<Report>, traffic: [Batch]) {
  require servers.all_distinct(name => name),
    every report in reports { report.server < servers.size }
  require reports.size > 0, are_true_reports(reports, traffic)
  claim is_record_of(Timeline.new(servers, reports), traffic)
}

pub spec fn batches_shown(traffic: [Batch], is_shown: [Bool]) -> [Batch] {
  traffic.filter(batch => is_shown.get(batch.report.server) == true)
}

// With servers hidden, a timeline is a true record of just the shown servers' requests.
pub proof fn hiding_stays_true(
  whole: Timeline,
  part: Timeline,
  is_shown: [Bool],
  traffic: [Batch],
) {
  require is_record_of(whole, traffic), part.is_part_of(whole, is_shown)
  claim is_record_of(part, batches_shown(traffic, is_shown))

  prove traffic.map(batch => batch.report).filter(report => is_shown.get(report.server) == true)
    == batches_shown(traffic, is_shown).map(batch => batch.report)
}

// A span's reports are those of the requests in its minutes.
pub proof fn span_is_true(timeline: Timeline, traffic: [Batch], span: Span) {
  require is_record_of(timeline, traffic)
  claim are_true_reports(timeline.reports_in(span), batches_in(traffic, span))
}

// A server's reports are those of the requests that it handled.
pub proof fn server_is_true(reports: [Report], batches: [Batch], server: Int) {
  require are_true_reports(reports, batches)
  claim are_true_reports(own_reports(reports, server), batches_from(batches, server))
}

// Merging any number of true reports gives a true record of all their requests.
pub proof fn merge_is_true(merged: Histogram, reports: [Report], batches: [Batch]) {
  require is_merge_of(merged, reports), are_true_reports(reports, batches)
  claim merged.describes(durations_of(batches))

  prove every mark in merged.marks {
    mark.count == durations_of(batches).count(duration => duration <= mark.edge)
  } by {
    sum_at_edge_is_true(reports, batches, mark.edge)
  }
}

pub proof fn sum_at_edge_is_true(reports: [Report], batches: [Batch], edge: Int) {
  require are_true_reports(reports, batches)
  require every report in reports { report.histogram.has_edge(edge) }
  claim reports.sum(report => report.histogram.count_at(edge))
    == durations_of(batches).count(duration => duration <= edge)

  // The order of the reports doesn't matter, so they can be taken a batch at a time.
  permutation_sum(
    reports,
    batches.map(batch => batch.report),
    report => report.histogram.count_at(edge),
  )
  prove every batch in batches {
    batch.report.histogram.count_at(edge) == batch.durations.count(duration => duration <= edge)
  }

  count_by_batch(batches, edge)
}

proof fn count_by_batch(batches: [Batch], edge: Int) {
  claim durations_of(batches).count(duration => duration <= edge)
    == batches.sum(batch => batch.durations.count(duration => duration <= edge))
}
