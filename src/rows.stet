// Chooses the map's rows, when there may be more boundaries than there's room for.
//
// They're spread over all of the boundaries, if that serves the whole day. But a row's boundary is
// no use to a minute that lacks it, so spreading favors the part of the day that has the most. If
// another part would be smeared, the rows are shared out between the parts instead.
import ./histogram { Band, Count, Edge, Histogram, Nanos, Positive, top }
import ./timeline { Timeline }

// The rows are the buckets of an empty histogram. Fitting a column to it keeps only the
// boundaries that the column and the rows share, so a bucket is never cut to fit a row.
pub type Rows { pub readonly ruler: Histogram }
  claim @ruler.total() == 0

// Rows that are parted by at most `limit` of these boundaries.
pub fn Rows.new(boundaries: Boundaries, limit: Positive) -> Rows {
  edges = boundaries.kept_edges(limit)
  ruler = Histogram.of(edges, List<Count>.filled(edges.size + 1, 0)) catch _ {
    panic("the boundaries are in order")
  }

  Rows { ruler }
}

pub fn Rows.count(self) -> Positive { @ruler.marks.size - 1 }

// Row 0 is the fastest.
pub fn Rows.band_of(self, row: Int) -> Band {
  Band { above: @ruler.marks[row].edge, up_to: @ruler.marks[row + 1].edge }
}

pub fn Rows.row_of(self, duration: Nanos) -> Int {
  @ruler.marks.partition_point(mark => mark.edge < duration) - 1
}

// All the minutes whose servers share exactly the same boundaries: how many, and their requests.
data Part { minutes: Int, merged: Histogram }

// A boundary that a row could begin or end at, and the positions of the parts that have it.
pub data Boundary { edge: Nanos, parts: List<Size> }

// `parts` is in order from the longest, and `all` from the fastest. A minute with no requests or no
// shared boundary is in no part.
pub type Boundaries { parts: List<Part>, pub readonly all: List<Boundary> }

pub fn Boundaries.of(timeline: Timeline) -> Boundaries {
  parts = parts_of(timeline)
  var parts_with = Map<Edge, List<Size>>()
  for at, part in parts {
    for mark in part.merged.inner_marks() { parts_with.get_or_insert(mark.edge, []).push(at) }
  }

  all = parts_with.map((edge, places) => Boundary { edge, parts: places })
  Boundaries { parts, all: all.sorted_by(it => it.edge) }
}

fn parts_of(timeline: Timeline) -> List<Part> {
  var positions = Map<List<Edge>, Size>(), parts = List<Part>()
  for minute in timeline.minutes {
    edges = minute.merged.inner_marks().map(mark => mark.edge)
    if minute.merged.total() == 0 or edges.is_empty() { continue }
    at = positions.get_or_insert(edges, parts.size)
    if at == parts.size { parts.push(Part { minutes: 0, merged: Histogram.empty() }) }
    parts[at].minutes += 1
    parts[at].merged = parts[at].merged.merge(minute.merged)
  }

  parts.sort_by(part => -part.minutes)
  parts
}

fn Boundaries.kept_edges(self, limit: Positive) -> List<Nanos> {
  if @all.size <= limit { return @all.map(it => it.edge) }
  spread = @thin_out(@all, limit)
  sharers = @parts_with_a_share()
  if are_all_served(sharers, Set.of(spread), limit) { return spread }

  // The parts that are too short for a share are left room in proportion to their minutes.
  var kept = share_out(sharers, (limit * minutes_in(sharers)).ceil_div(minutes_in(@parts)))
  if kept.size < limit {
    kept.extend(@thin_out(@all.filter(it => not kept.has(it.edge)), limit - kept.size))
  }

  kept.keys().sorted()
}

fn minutes_in(parts: [Part]) -> Int { parts.sum(part => part.minutes) }

// Keeps one boundary from each group: the one whose minutes have gone without for longest. That
// favors boundaries that many minutes share, and makes the parts of the day take turns.
fn Boundaries.thin_out(self, choices: [Boundary], limit: Positive) -> List<Nanos> {
  var edges = List<Nanos>(), passed_by_part = List.filled(@parts.size, 0), start = 0
  uses = choices.map(boundary => boundary.parts.sum(at => @parts[at].minutes))
  for end in group_ends(uses, limit) {
    group = choices[start..end]
    for boundary in group {
      for at in boundary.parts { passed_by_part[at] += 1 }
    }

    kept = group.max_by(it => it.parts.sum(at => @parts[at].minutes * passed_by_part[at]))
      else panic("no group is empty")
    for at in kept.parts { passed_by_part[at] = 0 }
    edges.push(kept.edge)
    start = end
  }

  edges
}

// Cuts the boundaries into at most `limit` groups of about equal use, so that one odd minute with
// many boundaries of its own can't crowd out those of the rest of the day. `uses` says how many
// minutes have each boundary.
fn group_ends(uses: [Int], limit: Positive) -> List<Int> {
  all_use = uses.sum()
  var ends = List<Int>(), use_so_far = 0, last_group = 0
  for at, minutes in uses {
    group = (2 * use_so_far + minutes) * limit / (2 * all_use)
    if at > 0 and group != last_group { ends.push(at) }
    use_so_far += minutes
    last_group = group
  }

  ends + [uses.size]
}

// A part has a share of the rows if it has this fraction of the minutes. That's less than a column
// of a whole day, at 80 columns.
const min_part_length = 0.01

fn Boundaries.parts_with_a_share(self) -> [Part] {
  shortest = min_part_length * F64(minutes_in(@parts))
  @parts[..@parts.partition_point(part => F64(part.minutes) >= shortest)]
}

// Whether rows with these boundaries do well enough by every part, so there's no need to share out.
fn are_all_served(parts: [Part], kept: Set<Nanos>, limit: Int) -> Bool {
  if parts.any(part => part.count_in(kept) < min(part.merged.inner_marks().size, limit / 2)) {
    return false
  }

  // Up to a limit of four, two dips would take every boundary.
  parts.size == 1
    or limit <= 4
    or not parts.any(part => part.deepest_dip() is some(dip) and not part.shows(dip, kept))
}

// Chooses at most `room` boundaries. The ends of the parts' dips come first, and then the part that
// has the fewest takes each turn.
fn share_out(parts: [Part], room: Int) -> Set<Nanos> {
  var kept = Set<Nanos>()
  for part in parts {
    if kept.size + 2 <= room and part.deepest_dip() is some(dip) and not part.shows(dip, kept) {
      kept.extend([dip.above, dip.up_to])
    }
  }

  var wanting = copy parts
  while kept.size < room and wanting.find_min_by(part => part.count_in(kept)) is some(turn) {
    if wanting[turn].best_cut(kept) is some(edge) {
      kept.add(edge)
    } else {
      _ = wanting.remove(turn)
    }
  }

  kept
}

fn Part.count_in(self, kept: Set<Nanos>) -> Int {
  @merged.inner_marks().count(mark => kept.has(mark.edge))
}

// Whether any of this part's blocks would lie wholly in the dip.
fn Part.shows(self, dip: Band, kept: Set<Nanos>) -> Bool {
  @merged.inner_marks().count(mark => dip.above <= mark.edge <= dip.up_to and kept.has(mark.edge))
    >= 2
}

// A dip is a run of buckets that would look dark between two bright bands. It isn't the valley of
// splits.stet, which has to be sure of one minute, and so weighs each bucket's width, chance and
// the servers. A dip only places two rows, so it goes by the plain counts that the map is shaded
// by, in all of a part's minutes together. Either rule can change without the other.
//
// It has this share of the requests on each side, and a bucket that's at most this full.
const min_side_share = 0.01
const max_dip_fullness = 0.1

// It takes in the neighbors that are up to this many times as full, so an empty one stays empty.
const dip_slope = 4.0

fn Part.deepest_dip(self) -> Band? {
  buckets = @merged.buckets()
  counts = buckets.map(bucket => bucket.count)
  levels = List.filled_by(buckets.size, at => (buckets[at].band, fullness(counts, at)))
  lowest = try levels.filter_map(((_, level)) => level).min()
  if lowest > max_dip_fullness { return none }

  runs = levels.split_where(
    ((_, level)) => level is none or level is some(it) and it > dip_slope * lowest
  )
  run = try runs.max_by(it => it.size)
  Band { above: run[0].0.above, up_to: run[run.size - 1].0.up_to }
}

// A bucket's requests as a fraction of the lower of the peaks on its two sides. Returns none if
// either side has too few requests for a band.
fn fullness(counts: [Count], at: Int) -> F64? {
  (below, above) = (counts[..at], counts[at + 1..])
  if F64(min(below.sum(), above.sum())) < min_side_share * F64(counts.sum()) { return none }
  F64(counts[at]) / F64(min(try below.max(), try above.max()))
}

// The boundary that takes the most blur out of one of this part's blocks, or none if none has any.
fn Part.best_cut(self, kept: Set<Nanos>) -> Nanos? {
  var best: Nanos? = none, best_gain = 0, low = 0
  for high, mark in @merged.marks {
    if mark.edge != top and not kept.has(mark.edge) { continue }
    for cut in low + 1..high {
      gain = @blur(low, high) - @blur(low, cut) - @blur(cut, high)
      if gain > best_gain { (best, best_gain) = (@merged.marks[cut].edge, gain) }
    }

    low = high
  }

  best
}

// How much is hidden by one block between the marks at these positions. An empty one hides nothing,
// and the square makes it best to cut a busy one in half.
fn Part.blur(self, low: Int, high: Int) -> Int {
  if @merged.marks[low].count == @merged.marks[high].count { 0 } else { (high - low).pow(2) }
}
