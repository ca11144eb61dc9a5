// Histograms of request durations, and how to merge them without guessing.
//
// A histogram is kept as running totals: at each boundary, how many requests took that long or
// less. Dropping a boundary then joins two whole buckets, and there's no way to split one.

// How long a request took, in nanoseconds.
pub type Nanos = Int where it >= 0
pub type Count = Int where it >= 0
pub type Positive = Int where it >= 1

// A boundary between buckets, in nanoseconds. Every histogram begins at `bottom`, which is below
// every duration, and ends at `top`, which stands for no limit.
pub type Edge = Int where it >= bottom
pub const bottom = -1
pub const top = Int.max_value()

// `count` requests took no longer than `edge`.
pub data Mark { edge: Edge, count: Count }

pub type Histogram { pub readonly marks: List<Mark> }
  claim @marks.size >= 2
    and @marks[0].edge == bottom
    and @marks[0].count == 0
    and @marks[@marks.size - 1].edge == top
  claim is_rising(@marks)

spec fn is_rising(marks: [Mark]) -> Bool {
  every j in 0..marks.size {
    every i in 0..j {
      marks[i].edge < marks[j].edge and marks[i].count <= marks[j].count
    }
  }
}

// Whether this histogram is a true record of requests that took these durations.
pub spec fn Histogram.describes(self, durations: [Nanos]) -> Bool {
  every mark in @marks {
    mark.count == durations.count(duration => duration <= mark.edge)
  }
}

pub spec fn Histogram.has_mark(self, edge: Int) -> Bool {
  any mark in @marks { mark.edge == edge }
}

// A histogram with no requests has none on either side of any boundary, so it has them all.
pub spec fn Histogram.has_edge(self, edge: Int) -> Bool { @total() == 0 or @has_mark(edge) }

// The running total at `edge`. It means nothing unless the histogram has that edge.
pub spec fn Histogram.count_at(self, edge: Int) -> Int {
  if @marks.first_where(mark => mark.edge == edge) is some(found) { found.count } else { 0 }
}

pub table Flaw      | message: Str {
  wrong_size        | "there must be one more count than there are bounds"
  bounds_not_rising | "each bound must be larger than the one before"
  too_many_requests | "the counts add up to more than 64 bits can hold"
}

// `counts[i]` requests took longer than the bound before, and no longer than `bounds[i]`. The last
// count is of those that took longer than every bound.
pub fn Histogram.of(bounds: [Nanos], counts: [Count]) -> Histogram {
  claim if succeeds {
    result.marks.size == counts.size + 1
      and counts.size == bounds.size + 1
      and every i, bound in bounds { result.marks[i + 1].edge == bound }
      and every i, count in counts { result.marks[i + 1].count - result.marks[i].count == count }
  }

  if counts.size != bounds.size + 1 { fail Flaw.wrong_size }
  var marks = List<Mark>()
  marks.reserve(counts.size + 1)
  marks.push(Mark { edge: bottom, count: 0 })
  for at, count in counts {
    edge = bounds.get(at) else top
    if edge <= marks[at].edge { fail Flaw.bounds_not_rising }
    so_far = marks[at].count.checked_add(count) else fail Flaw.too_many_requests
    marks.push(Mark { edge, count: so_far })
  }

  Histogram { marks }
}

pub fn Histogram.empty() -> Histogram {
  claim result.total() == 0

  Histogram { marks: [Mark { edge: bottom, count: 0 }, Mark { edge: top, count: 0 }] }
}

// Files give a count for each bucket. If those are right, so are the running totals.
pub proof fn true_buckets_give_true_totals(histogram: Histogram, durations: [Nanos]) {
  spec marks = histogram.marks
  claim histogram.describes(durations) == every at in 1..marks.size {
    marks[at].count - marks[at - 1].count
      == durations.count(duration => marks[at - 1].edge < duration <= marks[at].edge)
  }

  prove every at in 1..marks.size {
    durations.count(duration => marks[at - 1].edge < duration <= marks[at].edge)
      == durations.count(duration => duration <= marks[at].edge)
        - durations.count(duration => duration <= marks[at - 1].edge)
  }
}

pub fn Histogram.total(self) -> Count { @marks[@marks.size - 1].count }

// The marks between buckets, which leaves out `bottom` and `top`.
pub fn Histogram.inner_marks(self) -> [Mark] { @marks[1..@marks.size - 1] }

// Adds two histograms at the boundaries that they share, and drops the other boundaries. The caller
// sees to it that the two totals fit in an Int together.
pub fn Histogram.merge(self, other: Histogram) -> Histogram {
  claim result.total() == @total() + other.total()
  claim every edge: Int {
    result.has_edge(edge) == (@has_edge(edge) and other.has_edge(edge))
  }

  claim every edge: Int {
    if result.has_edge(edge) {
      result.count_at(edge) == @count_at(edge) + other.count_at(edge)
    }
  }

  // A server that handled no requests changes nothing, whichever side it's on.
  claim if other.total() == 0 { result == self }
  claim if @total() == 0 and other.total() > 0 { result == other }

  if other.total() == 0 { return self }
  if @total() == 0 { return other }
  @add_at_shared_marks(other)
}

// The same requests, parted at just those of `ruler`'s marks that are boundaries here too.
pub fn Histogram.fitted_to(self, ruler: Histogram) -> Histogram {
  proved require ruler.total() == 0
  claim result.total() == @total()
  claim every edge: Int {
    result.has_mark(edge) == (@has_edge(edge) and ruler.has_mark(edge))
  }

  claim every mark in result.marks { mark.count == @count_at(mark.edge) }

  if @total() == 0 { return ruler }
  @add_at_shared_marks(ruler)
}

fn Histogram.add_at_shared_marks(self, other: Histogram) -> Histogram {
  claim result.total() == @total() + other.total()
  claim every mark in result.marks { is_shared_sum(mark, @marks, other.marks) }

  // No shared boundary is given up.
  claim every ours in @marks {
    every theirs in other.marks {
      if ours.edge == theirs.edge { result.has_mark(ours.edge) }
    }
  }

  var marks = List<Mark>(), at = 0
  marks.reserve(min(@marks.size, other.marks.size))
  for done, ours in @marks {
    invariant every mark in marks { is_shared_sum(mark, @marks[..done], other.marks[..at + 1]) }
    invariant every i in done..@marks.size {
      every passed in other.marks[..at] { passed.edge < @marks[i].edge }
    }

    invariant if done > 0 { marks.size > 0 and marks[0].edge == bottom }
    invariant every a in @marks[..done] {
      every b in other.marks {
        if a.edge == b.edge {
          any mark in marks { mark.edge == a.edge }
        }
      }
    }

    // Both lists end at `top`, so this stops in range.
    while other.marks[at].edge < ours.edge { at += 1 }
    theirs = other.marks[at]
    if theirs.edge == ours.edge {
      marks.push(Mark { edge: ours.edge, count: ours.count + theirs.count })
    }
  }

  Histogram { marks }
}

spec fn is_shared_sum(mark: Mark, left: [Mark], right: [Mark]) -> Bool {
  any a in left {
    any b in right {
      a.edge == mark.edge and b.edge == mark.edge and mark.count == a.count + b.count
    }
  }
}

// The durations that are longer than `above`, and no longer than `up_to`.
pub data Band { above: Edge, up_to: Edge } where above < up_to

pub const any_duration = Band { above: bottom, up_to: top }

pub spec fn Band.holds(self, duration: Int) -> Bool { @above < duration <= @up_to }

pub fn Band.contains(self, other: Band) -> Bool { @above <= other.above and other.up_to <= @up_to }

// Moves each end outward to a multiple of `step`.
pub fn Band.rounded_out(self, step: Int) -> Band {
  require step >= 1
  claim result.contains(self)

  Band {
    above: if @above == bottom { bottom } else { @above - @above % step },
    up_to: if @up_to > top - step { top } else { @up_to.round_up(step) },
  }
}

pub data Bucket { band: Band, count: Count }

fn between(low: Mark, high: Mark) -> Bucket {
  Bucket { band: Band { above: low.edge, up_to: high.edge }, count: high.count - low.count }
}

// The buckets, from the fastest to the slowest.
pub fn Histogram.buckets(self) -> List<Bucket> {
  claim result.sum(bucket => bucket.count) == @total()
  claim result.size == @marks.size - 1 and every at, bucket in result {
    bucket.band.above == @marks[at].edge
      and bucket.band.up_to == @marks[at + 1].edge
      and bucket.count == @marks[at + 1].count - @marks[at].count
  }

  var buckets = List<Bucket>()
  for at in 1..@marks.size { buckets.push(between(@marks[at - 1], @marks[at])) }

  buckets
}

// Each run of empty buckets that has requests on both sides, from the fastest to the slowest.
pub fn Histogram.empty_stretches(self) -> List<Band> {
  busy = @buckets().filter(bucket => bucket.count > 0)
  var stretches = List<Band>()
  for at in 1..busy.size {
    (above, up_to) = (busy[at - 1].band.up_to, busy[at].band.above)
    if above < up_to { stretches.push(Band { above, up_to }) }
  }

  stretches
}

// The nearest marks at or outside the two ends of `band`.
fn Histogram.marks_around(self, band: Band) -> (Mark, Mark) {
  claim @marks.has(result.0) and @marks.has(result.1)
  claim result.0.edge <= band.above and band.up_to <= result.1.edge
  claim every mark in @marks {
    not (result.0.edge < mark.edge <= band.above) and not (band.up_to <= mark.edge < result.1.edge)
  }

  low = @marks.partition_point(mark => mark.edge <= band.above) - 1
  high = @marks.partition_point(mark => mark.edge < band.up_to)
  (@marks[low], @marks[high])
}

// Joins the fewest whole buckets that cover `band`.
pub fn Histogram.covering(self, band: Band) -> Bucket {
  claim @has_edge(result.band.above) and @has_edge(result.band.up_to)
  claim result.band.above <= band.above and band.up_to <= result.band.up_to
  claim result.count == @count_at(result.band.up_to) - @count_at(result.band.above)
  claim if @has_edge(band.above) and @has_edge(band.up_to) { result.band == band }

  // Each end stops at the first boundary that it comes to.
  claim every edge: Int {
    if @has_edge(edge) {
      not (result.band.above < edge <= band.above) and not (band.up_to <= edge < result.band.up_to)
    }
  }

  if @total() == 0 { return Bucket { band, count: 0 } }
  (low, high) = @marks_around(band)
  between(low, high)
}

// The count is of exactly the requests in the band that comes with it.
pub proof fn covering_is_exact(histogram: Histogram, band: Band, durations: [Nanos]) {
  require histogram.describes(durations)

  spec bucket = histogram.covering(band)
  claim bucket.count == durations.count(duration => bucket.band.holds(duration))
}

pub proof fn count_in_band(durations: [Nanos], above: Int, up_to: Int) {
  require above <= up_to
  claim durations.count(duration => above < duration <= up_to)
    == durations.count(duration => duration <= up_to)
      - durations.count(duration => duration <= above)

  if durations.size > 0 { count_in_band(durations[..durations.size - 1], above, up_to) }
}

// A percentile in tenths, so that 999 is p99.9.
pub type Permille = Int where 1 <= it <= 1000

// The bucket that holds this percentile of the requests in `covering(band)`, or none if there are
// no such requests.
pub fn Histogram.percentile(self, band: Band, permille: Permille) -> Band? {
  claim (result is none) == (@covering(band).count == 0)

  // The range is one bucket, so it's as narrow as the counts allow.
  claim if result is some(found) {
    every mark in @marks { not (found.above < mark.edge < found.up_to) }
  }

  claim if result is some(found) { @has_mark(found.above) and @has_mark(found.up_to) }

  (low, high) = @marks_around(band)
  if low.count == high.count { return none }
  rank = low.count + Int((i128(high.count - low.count) * permille + 999) / 1000)
  at = @marks.partition_point(mark => mark.count < rank)
  Band { above: @marks[at - 1].edge, up_to: @marks[at].edge }
}

// Whether `value` is the true percentile of the durations in `band`: the least that at least that
// share of them don't exceed.
pub spec fn is_percentile(value: Int, permille: Int, band: Band, durations: [Nanos]) -> Bool {
  needed = permille * durations.count(duration => band.holds(duration))
  1000 * durations.count(duration => band.above < duration <= value) >= needed
    and 1000 * durations.count(duration => band.above < duration <= value - 1) < needed
}

// Whichever durations lie behind the counts, their true percentile is in the range that's given.
pub proof fn percentile_is_honest(
  histogram: Histogram,
  band: Band,
  permille: Permille,
  durations: [Nanos],
  value: Nanos,
) {
  require histogram.describes(durations)
  require is_percentile(value, permille, histogram.covering(band).band, durations)
  claim histogram.percentile(band, permille) is some(found) and found.holds(value)

  covering_is_exact(histogram, band, durations)
  spec above = histogram.covering(band).band.above
  if value > above {
    count_in_band(durations, above, value)
    count_in_band(durations, above, value - 1)
  }

  if histogram.percentile(band, permille) is some(found) {
    if value <= found.above { count_in_band(durations, value, found.above) }
    if value > found.up_to { count_in_band(durations, found.up_to, value - 1) }
  }
}

// A count that's only known to lie between these two, either of which it may be.
pub data CountRange { fewest: Count, most: Count }

// How many requests took longer than `limit`. If that's inside a bucket, any of the bucket's
// requests may have, so the two ends differ by all of them.
pub fn Histogram.count_over(self, limit: Nanos) -> CountRange {
  claim if @has_edge(limit) { result.fewest == result.most }

  // The range is as narrow as the counts allow.
  claim every mark in @marks {
    (mark.edge > limit or result.most <= @total() - mark.count)
      and (mark.edge < limit or result.fewest >= @total() - mark.count)
  }

  low = @marks[@marks.partition_point(mark => mark.edge <= limit) - 1]
  high = @marks[@marks.partition_point(mark => mark.edge < limit)]
  CountRange { fewest: @total() - high.count, most: @total() - low.count }
}

// Whichever durations lie behind the counts, the number that are over the limit is in the range.
pub proof fn count_over_is_honest(histogram: Histogram, limit: Nanos, durations: [Nanos]) {
  require histogram.describes(durations)

  spec range = histogram.count_over(limit)
  claim range.fewest <= durations.count(duration => duration > limit) <= range.most
}
