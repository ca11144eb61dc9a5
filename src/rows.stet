// Chooses the map's rows, and shares them between the parts of a day that have different bounds.
//
// A row's boundary is no use to a minute that lacks it, so rows that are spread over all of the
// boundaries at once go to whichever part has the most.
import ./grid { Positive }
import ./histogram { Band, Count, Edge, Histogram, Mark, Nanos, top }
import ./timeline { Timeline }

// A set of bounds has a share of its own if it's used for this part of the minutes. That's less
// than a column of a whole day, at 80 columns.
const min_use = 0.01

// A valley has this share of the requests on each side, and a bucket that's at most this full.
const min_band_share = 0.01
const max_valley_fullness = 0.1

// It takes in the neighbors that are up to this many times as full, so an empty one stays empty.
const valley_slope = 4.0

// A boundary, and the minutes with requests in which all of the servers had it.
pub data Boundary { edge: Nanos, minutes: List<Int> }

// The boundaries that a row could begin or end at, from the fastest to the slowest, and the sets
// that they come in.
pub type Boundaries { pub readonly all: List<Boundary>, sets: BoundSets }

pub fn Boundaries.of(timeline: Timeline) -> Boundaries {
  var minutes_with = Map<Edge, List<Int>>()
  for minute in timeline.minutes {
    if minute.merged.total() == 0 { continue }
    marks = minute.merged.marks
    for mark in marks[1..marks.size - 1] {
      minutes_with.get_or_insert(mark.edge, []).push(minute.number)
    }
  }

  all = minutes_with.map((edge, minutes) => Boundary { edge, minutes }).sorted_by(it => it.edge)
  Boundaries { all, sets: BoundSets.of(timeline) }
}

// The rows are the buckets of an empty histogram. Fitting a column to it keeps only the
// boundaries that the column and the rows share, so a bucket is never cut to fit a row.
pub type Rows { pub readonly ruler: Histogram }
  claim @ruler.total() == 0

// Rows that are parted by at most `limit` of these boundaries.
pub fn Rows.new(boundaries: Boundaries, limit: Positive) -> Rows {
  edges = kept_edges(boundaries, limit)
  ruler = Histogram.of(edges, List<Count>.filled(edges.size + 1, 0)) catch _ {
    panic("the boundaries are in order")
  }

  Rows { ruler }
}

// The rows are spread over all of the boundaries, unless that would smear a part of the day.
fn kept_edges(boundaries: Boundaries, limit: Positive) -> List<Nanos> {
  if boundaries.all.size <= limit { return boundaries.all.map(it => it.edge) }
  spread = thin_out(boundaries.all, limit)
  if boundaries.sets.are_served_by(Set.of(spread), limit) { return spread }

  var kept = boundaries.sets.deal(limit)
  if kept.size < limit {
    kept.extend(thin_out(boundaries.all.filter(it => not kept.has(it.edge)), limit - kept.size))
  }

  kept.keys().sorted()
}

// Keeps one boundary from each group: the one whose minutes have gone without for longest. That
// favors boundaries that many minutes share, and makes sets that are used at different times of
// day take turns.
fn thin_out(boundaries: [Boundary], limit: Positive) -> List<Nanos> {
  var edges = List<Nanos>(), passed_by_minute = Map<Int, Int>(), start = 0
  for end in group_ends(boundaries, limit) {
    group = boundaries[start..end]
    for boundary in group {
      for minute in boundary.minutes { passed_by_minute.increment(minute) }
    }

    kept = group.max_by(boundary => boundary.minutes.sum(minute => passed_by_minute[minute]))
      else panic("no group is empty")
    for minute in kept.minutes { passed_by_minute[minute] = 0 }
    edges.push(kept.edge)
    start = end
  }

  edges
}

// Cuts the boundaries into at most `limit` groups of about equal use, so that one odd minute with
// many boundaries of its own can't crowd out those of the rest of the day.
fn group_ends(boundaries: [Boundary], limit: Positive) -> List<Int> {
  all_use = boundaries.sum(boundary => boundary.minutes.size)
  var ends = List<Int>(), use_so_far = 0, last_group = 0
  for at, boundary in boundaries {
    group = (2 * use_so_far + boundary.minutes.size) * limit / (2 * all_use)
    if at > 0 and group != last_group { ends.push(at) }
    use_so_far += boundary.minutes.size
    last_group = group
  }

  ends + [boundaries.size]
}

pub fn Rows.count(self) -> Positive { @ruler.marks.size - 1 }

// Row 0 is the fastest.
pub fn Rows.band_of(self, row: Int) -> Band {
  Band { above: @ruler.marks[row].edge, up_to: @ruler.marks[row + 1].edge }
}

pub fn Rows.row_of(self, duration: Nanos) -> Int {
  @ruler.marks.partition_point(mark => mark.edge < duration) - 1
}

// The minutes whose servers share exactly the same boundaries, and all of their requests.
data BoundSet { minutes: Int, merged: Histogram }

// The sets that have a share, from the most used, out of `minutes` with requests and boundaries.
type BoundSets { sets: List<BoundSet>, minutes: Int }

fn BoundSets.of(timeline: Timeline) -> BoundSets {
  var by_edges = Map<List<Edge>, BoundSet>(), minutes = 0
  for minute in timeline.minutes {
    if minute.merged.total() == 0 or minute.merged.marks.size == 2 { continue }
    edges = minute.merged.marks.map(mark => mark.edge)
    edit set =
      by_edges.get_or_insert_by(edges, () => BoundSet { minutes: 0, merged: Histogram.empty() })
    set.minutes += 1
    set.merged = set.merged.merge(minute.merged)
    minutes += 1
  }

  sets = by_edges.filter_map((_, set) => if F64(set.minutes) >= min_use * F64(minutes) {
    set
  } else {
    none
  })

  BoundSets { sets: sets.sorted_by(set => -set.minutes), minutes }
}

// Whether rows with these boundaries do well enough by every set, so that there's no need to deal.
fn BoundSets.are_served_by(self, kept: Set<Nanos>, limit: Int) -> Bool {
  if @sets.any(set => set.count_in(kept) < min(set.inner_marks().size, limit / 2)) { return false }

  // Up to a limit of four, two valleys would take every boundary.
  @sets.size == 1 or limit <= 4 or @sets.all(set => set.hidden_valley(kept) is none)
}

// Chooses at most `limit` boundaries. The ends of the sets' valleys come first, and then the set
// that has the fewest takes each turn. Minutes in no set are left their part of the limit.
fn BoundSets.deal(self, limit: Int) -> Set<Nanos> {
  room = (limit * @sets.sum(set => set.minutes)).ceil_div(@minutes)
  var kept = Set<Nanos>()
  for set in @sets {
    if kept.size + 2 <= room and set.hidden_valley(kept) is some(valley) {
      kept.extend([valley.above, valley.up_to])
    }
  }

  var wanting = @sets
  while kept.size < room and wanting.find_min_by(set => set.count_in(kept)) is some(turn) {
    if wanting[turn].best_cut(kept) is some(edge) {
      kept.add(edge)
    } else {
      _ = wanting.remove(turn)
    }
  }

  kept
}

fn BoundSet.inner_marks(self) -> [Mark] { @merged.marks[1..@merged.marks.size - 1] }

fn BoundSet.count_in(self, kept: Set<Nanos>) -> Int {
  @inner_marks().count(mark => kept.has(mark.edge))
}

// The deepest valley between two bands, unless the rows already show it.
fn BoundSet.hidden_valley(self, kept: Set<Nanos>) -> Band? {
  buckets = @merged.buckets()
  counts = buckets.map(bucket => bucket.count)
  levels = List.filled_by(buckets.size, at => (buckets[at].band, fullness(counts, at)))
  lowest = try levels.filter_map(((_, level)) => level).min()
  if lowest > max_valley_fullness { return none }

  runs = levels.split_where(
    ((_, level)) => level is none or level is some(it) and it > valley_slope * lowest
  )
  run = try runs.max_by(it => it.size)
  valley = Band { above: run[0].0.above, up_to: run[run.size - 1].0.up_to }
  shown =
    @inner_marks().count(mark => valley.above <= mark.edge <= valley.up_to and kept.has(mark.edge))
  if shown >= 2 { none } else { valley }
}

// A bucket's requests as a fraction of the lower of the peaks on its two sides. Returns none if
// either side has too few requests for a band.
fn fullness(counts: [Count], at: Int) -> F64? {
  (below, above) = (counts[..at], counts[at + 1..])
  if F64(min(below.sum(), above.sum())) < min_band_share * F64(counts.sum()) { return none }
  F64(counts[at]) / F64(min(try below.max(), try above.max()))
}

// The boundary that takes the most blur out of one of this set's blocks, or none if none has any.
fn BoundSet.best_cut(self, kept: Set<Nanos>) -> Nanos? {
  var best: Nanos? = none, best_gain = 0, low = 0
  for high, mark in @merged.marks {
    if mark.edge != top and not kept.has(mark.edge) { continue }
    for cut in low + 1..high {
      gain = @blur(low, high) - @blur(low, cut) - @blur(cut, high)
      if gain > best_gain { (best, best_gain) = (@merged.marks[cut].edge, gain) }
    }

    low = high
  }

  best
}

// How much is hidden by one block between the marks at these positions. An empty one hides nothing,
// and the square makes it best to cut a busy one in half.
fn BoundSet.blur(self, low: Int, high: Int) -> Int {
  if @merged.marks[low].count == @merged.marks[high].count { 0 } else { (high - low).pow(2) }
}
