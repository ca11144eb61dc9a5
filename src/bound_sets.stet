// Shares the map's rows between the parts of a day that have different bounds.
//
// A row's boundary is no use to a minute that lacks it, so rows that are spread over all of the
// boundaries at once go to whichever part has the most.
import ./histogram { Band, Count, Edge, Histogram, Mark, Nanos, top }
import ./timeline { Timeline }

// A set of bounds has a share of its own if it's used for this part of the minutes. That's less
// than a column of a whole day, at 80 columns.
const min_use = 0.01

// A valley has this share of the requests on each side, and a bucket that's at most this full.
const min_band_share = 0.01
const max_valley_fullness = 0.1

// It takes in the neighbors that are up to this many times as full, so an empty one stays empty.
const valley_slope = 4.0

// The minutes whose servers share exactly the same boundaries, and all of their requests.
data BoundSet { minutes: Int, merged: Histogram }

// The sets that have a share, from the most used, out of `minutes` with requests and boundaries.
pub type BoundSets { sets: List<BoundSet>, minutes: Int }

pub fn BoundSets.of(timeline: Timeline) -> BoundSets {
  var by_edges = Map<List<Edge>, BoundSet>(), minutes = 0
  for minute in timeline.minutes {
    if minute.merged.total() == 0 or minute.merged.marks.size == 2 { continue }
    edges = minute.merged.marks.map(mark => mark.edge)
    edit set =
      by_edges.get_or_insert_by(edges, () => BoundSet { minutes: 0, merged: Histogram.empty() })
    set.minutes += 1
    set.merged = set.merged.merge(minute.merged)
    minutes += 1
  }

  sets = by_edges.filter_map((_, set) => if F64(set.minutes) >= min_use * F64(minutes) {
    set
  } else {
    none
  })

  BoundSets { sets: sets.sorted_by(set => -set.minutes), minutes }
}

// Whether rows with these boundaries do well enough by every set, so that there's no need to deal.
pub fn BoundSets.are_served_by(self, kept: Set<Nanos>, limit: Int) -> Bool {
  if @sets.any(set => set.count_in(kept) < min(set.inner_marks().size, limit / 2)) { return false }

  // Up to a limit of four, two valleys would take every boundary.
  @sets.size == 1 or limit <= 4 or @sets.all(set => set.hidden_valley(kept) is none)
}

// Chooses at most `limit` boundaries. The ends of the sets' valleys come first, and then the set
// that has the fewest takes each turn. Minutes in no set are left their part of the limit.
pub fn BoundSets.deal(self, limit: Int) -> Set<Nanos> {
  room = (limit * @sets.sum(set => set.minutes)).ceil_div(@minutes)
  var kept = Set<Nanos>()
  for set in @sets {
    if kept.size + 2 <= room and set.hidden_valley(kept) is some(valley) {
      kept.extend([valley.above, valley.up_to])
    }
  }

  var wanting = @sets
  while kept.size < room and wanting.find_min_by(set => set.count_in(kept)) is some(turn) {
    if wanting[turn].best_cut(kept) is some(edge) {
      kept.add(edge)
    } else {
      _ = wanting.remove(turn)
    }
  }

  kept
}

fn BoundSet.inner_marks(self) -> [Mark] { @merged.marks[1..@merged.marks.size - 1] }

fn BoundSet.count_in(self, kept: Set<Nanos>) -> Int {
  @inner_marks().count(mark => kept.has(mark.edge))
}

// The deepest valley between two bands, unless the rows already show it.
fn BoundSet.hidden_valley(self, kept: Set<Nanos>) -> Band? {
  buckets = @merged.buckets()
  counts = buckets.map(bucket => bucket.count)
  levels = List.filled_by(buckets.size, at => (buckets[at].band, fullness(counts, at)))
  lowest = try levels.filter_map(((_, level)) => level).min()
  if lowest > max_valley_fullness { return none }

  runs = levels.split_where(
    ((_, level)) => level is none or level is some(it) and it > valley_slope * lowest
  )
  run = try runs.max_by(it => it.size)
  valley = Band { above: run[0].0.above, up_to: run[run.size - 1].0.up_to }
  shown =
    @inner_marks().count(mark => valley.above <= mark.edge <= valley.up_to and kept.has(mark.edge))
  if shown >= 2 { none } else { valley }
}

// A bucket's requests as a fraction of the lower of the peaks on its two sides. Returns none if
// either side has too few requests for a band.
fn fullness(counts: [Count], at: Int) -> F64? {
  (below, above) = (counts[..at], counts[at + 1..])
  if F64(min(below.sum(), above.sum())) < min_band_share * F64(counts.sum()) { return none }
  F64(counts[at]) / F64(min(try below.max(), try above.max()))
}

// The boundary that takes the most blur out of one of this set's blocks, or none if none has any.
fn BoundSet.best_cut(self, kept: Set<Nanos>) -> Nanos? {
  var best: Nanos? = none, best_gain = 0, low = 0
  for high, mark in @merged.marks {
    if mark.edge != top and not kept.has(mark.edge) { continue }
    for cut in low + 1..high {
      gain = @blur(low, high) - @blur(low, cut) - @blur(cut, high)
      if gain > best_gain { (best, best_gain) = (@merged.marks[cut].edge, gain) }
    }

    low = high
  }

  best
}

// How much is hidden by one block between the marks at these positions. An empty one hides nothing,
// and the square makes it best to cut a busy one in half.
fn BoundSet.blur(self, low: Int, high: Int) -> Int {
  if @merged.marks[low].count == @merged.marks[high].count { 0 } else { (high - low).pow(2) }
}
