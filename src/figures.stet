// What the list says about each server, for a patch of the map.
import ./histogram { Band, Count, Edge, Histogram, any_duration }
import ./patch { Patch }
import ./timeline { Minute, Timeline, merge_all }

pub data Figures {
  // Its requests in the patch, as that's widened for all of the servers.
  requests: Count,
  // All of its requests in the patch's minutes, and the range that holds their p99.
  total: Count,
  p99: Band?,
  // How many of the common boundaries it doesn't have.
  lacks: Int,
}

// The figures of each of the timeline's servers, by position.
pub fn by_server(timeline: Timeline, patch: Patch) -> List<Figures> {
  claim result.size == timeline.servers.size

  minutes = timeline.minutes_in(patch.span)
  band = merge_all(minutes)?.covering(patch.band).band else patch.band
  merges = merge_by_server(minutes, timeline.servers.size)
  common = common_edges(merges)
  merges.map(own => Figures {
    requests: own.covering(band).count,
    total: own.total(),
    p99: own.percentile(any_duration, 990),
    lacks: if own.total() == 0 {
      0
    } else {
      common.size - own.marks.count(it => common.has(it.edge))
    },
  })
}

// Merges each server's histograms apart from the others', so it keeps all of its own boundaries.
fn merge_by_server(minutes: [Minute], server_count: Size) -> List<Histogram> {
  var merges = List.filled(server_count, Histogram.empty())
  for minute in minutes {
    for at in 0..minute.report_count() {
      report = minute.report(at)
      merges[report.server] = merges[report.server].merge(report.histogram)
    }
  }

  merges
}

// The boundaries that at least half of the servers with requests have. They include the two ends,
// which no server lacks.
fn common_edges(merges: [Histogram]) -> Set<Edge> {
  var servers_with = Map<Edge, Int>(), busy_count = 0
  for own in merges {
    if own.total() == 0 { continue }
    busy_count += 1
    for mark in own.marks { servers_with.increment(mark.edge) }
  }

  Set.of(servers_with.filter((_, count) => 2 * count >= busy_count).keys())
}
