import random
import ./helpers { counted, doubling, ms, timeline_of }
import ./periods { Period, find_periods }
import ./timeline { Span, Timeline }

// Where a minute with this one report is divided.
fn divide_of(histogram: Histogram) -> Edge? {
  split_of(timeline_of([(0, 0, histogram)]).minutes[0])?.divide
}

test "two bands are divided at the end of the emptiest valley" {
  expect divide_of(counted(doubling, [0, 900, 30, 2, 10, 80, 0])) == ms(40)
}

test "requests that time out past the last bound are a band" {
  expect divide_of(counted(doubling, [10, 900, 30, 0, 0, 0, 50])) == ms(40)
}

test "a bucket that's open at one end is taken to span a factor of ten" {
  // That's 3.32 doublings, so it takes 6.64 times the valley's requests to be twice as dense.
  for (count, is_split) in [(6700, true), (6600, false)] {
    counts: List<Count> = each([count, 1000, 9000, 0], [0, 9000, 1000, count])
    expect (divide_of(counted([5, 10, 20], counts)) is not none) == is_split
  }
}

test "these aren't two bands" {
  expect divide_of(
    each(
      counted([], [5]),
      counted(doubling, [0, 0, 0, 0, 0, 0, 0]),
      counted(doubling, [0, 900, 300, 100, 50, 25, 60]),    // a long tail
      counted(doubling, [0, 90, 0, 0, 0, 3, 0]),            // a few stragglers
      counted(doubling, [0, 90_000, 0, 0, 0, 800, 0]),      // under 1%
      counted(doubling, [0, 9000, 6000, 9000, 0, 0, 0]),    // a shallow dip
      counted([10, 20, 28, 100], [0, 1000, 480, 1800, 0]),  // a narrow bucket between wide ones
    )
  ) is none
}

test "each threshold is met at its limit, and not just short of it, by either band" {
  (enough, too_few) = each(
    ([0, 9900, 0, 0, 0, 100, 0], [0, 9901, 0, 0, 0, 100, 0]),          // 1% of the requests
    ([0, 0, 9000, 3000, 6000, 0, 0], [0, 0, 9000, 3001, 6000, 0, 0]),  // half as dense
    ([0, 100, 0, 0, 0, 10, 0], [0, 100, 0, 0, 0, 8, 0]),               // three standard deviations
  )

  is_mirrored = each(false, true)
  for (counts, is_split) in [(enough, true), (too_few, false)] {
    ordered =
      (if is_mirrored { counts.reversed() } else { copy counts[..] }).map(count => Count(count))
    expect (divide_of(counted(doubling, ordered)) is not none) == is_split
  }
}

test "counts that rise to one peak and then fall are never two bands" (
  rising: List<u32>,
  falling: List<u32>,
) {
  counts =
    [u32(0)] + rising.first_items(15).sorted() + falling.first_items(15).sorted().reversed() + [0]
  bounds = List.filled_by(counts.size - 1, at => 1 << at)
  expect divide_of(counted(bounds, counts.map(count => Count(count)))) is none
}

type Few = Int where 0 <= it <= 14
type Crowd = Int where 0 <= it <= 8

// Server a stands for the rest of the fleet, which has a few stragglers. Server b reports twice in
// each minute, and it's the two together that count.
test "a slow band is marked if it's 1% of the requests, or ten and half of one server's" (
  fast: [Few; 2],
  slow: [Few; 2],
  stragglers: Few,
  crowd: Crowd,
) {
  usual = 100 * Int(10).pow(crowd)
  var entries = List<(Int, Size, Histogram)>()
  for minute in 0..3 {
    entries.push((minute, 0, counted(doubling, [0, usual, 0, 0, 0, 10 + stragglers, 0])))
    for at in 0..2 {
      entries.push((minute, 1, counted(doubling, [0, fast[at], 0, 0, 0, slow[at], 0])))
    }
  }

  in_band = 10 + stragglers + slow.sum()
  is_marked =
    100 * in_band >= usual + fast.sum() + in_band or (slow.sum() >= 10 and slow.sum() >= fast.sum())
  expect find_periods(timeline_of(entries))
    == if is_marked { [Period { span: Span { start: 0, end: 3 }, divide: ms(20) }] } else { [] }
}

test "one server makes no band if it's the fast one, or if the merged traffic has no valley" {
  (fleet, alone): (List<Count>, List<Count>) = each(
    ([0, 0, 0, 0, 0, 90_000, 0], [0, 60, 0, 0, 0, 0, 0]),
    ([0, 90_000, 9000, 900, 90, 0, 0], [0, 30, 0, 0, 0, 30, 0]),
  )

  var entries = List<(Int, Size, Histogram)>()
  for minute in 0..3 {
    entries.append([(minute, 0, counted(doubling, fleet)), (minute, 1, counted(doubling, alone))])
  }

  expect find_periods(timeline_of(entries)).is_empty()
}

// A band that fills one bucket, and the two nearly empty buckets below it.
data Hump { valley: [Few; 2], extra: u8 }

test "of three or more bands only the highest is framed, whichever valley is emptiest" (
  first: [Hump; 2],
  later: List<Hump>,
  highest: Hump,
  is_small: Bool,
) {
  var usual: List<Count> = [0]
  for hump in first[..] + later.first_items(3) {
    usual.append([hump.valley[0], hump.valley[1], 20_000 + 100 * Int(hump.extra)])
  }

  // The highest band is all of b's requests, so it counts even when it's under 1%.
  slow = Int(highest.extra) + if is_small { 100 } else { 5000 }
  bounds = List.filled_by(usual.size + 3, at => 1 << at)
  healthy = counted(bounds, usual + [highest.valley[0], highest.valley[1], 0, 0])
  sick = counted(bounds, List<Count>.filled(usual.size + 2, 0) + [slow, 0])
  var entries = List<(Int, Size, Histogram)>()
  for minute in 0..3 { entries.append([(minute, 0, healthy), (minute, 1, sick)]) }

  // The slow band begins where the emptier bucket of the valley below it ends.
  valley_at = usual.size + if highest.valley[1] < highest.valley[0] { 1 } else { 0 }
  expect find_periods(timeline_of(entries))
    == [Period { span: Span { start: 0, end: 3 }, divide: ms(bounds[valley_at]) }]
}

test "a middle band needs a peak, and 1% of the requests or half of one server's" {
  (fleet, alone, has_third_band): (List<Count>, List<Count>, Bool) = each(
    ([0, 4900, 0, 100, 0, 5000, 0], [0, 0, 0, 0, 0, 0, 0], true),
    ([0, 4901, 0, 100, 0, 5000, 0], [0, 0, 0, 0, 0, 0, 0], false),
    ([0, 5000, 0, 0, 0, 5000, 0], [0, 10, 0, 10, 0, 0, 0], true),
    ([0, 5000, 0, 0, 0, 5000, 0], [0, 11, 0, 10, 0, 0, 0], false),
    ([0, 5000, 0, 500, 900, 5000, 0], [0, 0, 0, 0, 0, 0, 0], false),
    ([0, 5000, 900, 500, 0, 5000, 0], [0, 0, 0, 0, 0, 0, 0], false),
  )

  timeline = timeline_of([(0, 0, counted(doubling, fleet)), (0, 1, counted(doubling, alone))])
  expect split_of(timeline.minutes[0])?.has_third_band == has_third_band
}

// How many bands a minute with this one report has, counting no further than three.
fn bands_in(histogram: Histogram) -> Int {
  split = split_of(timeline_of([(0, 0, histogram)]).minutes[0]) else return 1
  if split.has_third_band { 3 } else { 2 }
}

type Load = empty | few(Few) | many(u16)

fn Load.count(self) -> Count {
  match self {
    :empty => 0
    :few(count) => count
    :many(count) => Int(count)
  }
}

// How many percent above or below a bound another one is added. At 0, none is.
type Offset = Int where -23 <= it <= 29

// These are multiples of 100, so that an offset is exact.
const far_apart: List<Int> = [200, 500, 1000, 2000, 5000, 10_000, 20_000, 50_000]

// Adds a bound beside each of `far_apart` but the first and the last.
fn with_close_bounds(offsets: [Offset; 6]) -> List<Int> {
  var bounds = copy far_apart
  for at, offset in offsets { bounds.push_unique(far_apart[at + 1] * (100 + offset) / 100) }
  bounds.sorted()
}

test "adding bounds close to others never loses a band" (offsets: [Offset; 6], loads: [Load; 15]) {
  bounds = with_close_bounds(offsets)
  with_added = counted(bounds, loads[..bounds.size + 1].map(load => load.count()))
  without = with_added.fitted_to(counted(far_apart, List<Count>.filled(far_apart.size + 1, 0)))
  expect bands_in(with_added) >= bands_in(without)
}

test "the search for the highest middle band finds what trying every pair of valleys does" (
  offsets: [Offset; 6],
  fleet: [Load; 15],
  alone: [Few; 15],
) {
  bounds = with_close_bounds(offsets)
  minute = timeline_of([
    (0, 0, counted(bounds, fleet[..bounds.size + 1].map(load => load.count()))),
    (0, 1, counted(bounds, alone[..bounds.size + 1].map(few => Count(few)))),
  ]).minutes[0]

  bins = bins_of(minute.merged)
  valleys = valleys_of(bins, minute)
  expect below_middle_band(valleys, bins, minute)
    == valleys.last_where(low => valleys.any(high => has_middle_band(low, high, bins, minute)))
}

test "one band is never marked, wherever bounds are added close to others" (
  offsets: [Offset; 6],
  peak: Offset,
  reach: u8,
) {
  bounds = with_close_bounds(offsets)

  // This is the share of a log-logistic distribution that's within each bound.
  (median, spread) = (3000.0 * (F64(peak) / 12.0).exp(), 0.01 + F64(reach) / 200.0)
  shares =
    [0.0] + bounds.map(bound => 1.0 / (1.0 + (median / F64(bound)).pow(1.0 / spread))) + [1.0]
  totals = shares.map(share => (100_000.0 * share).to_int_clamped(0, 100_000))
  counts = List.filled_by(bounds.size + 1, at => Count(totals[at + 1] - totals[at]))
  expect bands_in(counted(bounds, counts)) == 1
}

// How many percent longer a bound is than the one before.
type Step = Int where 1 <= it <= 900

fn after_step(bound: Int, step: Step) -> Int { bound * (100 + step) / 100 }

test "ten requests beyond either end are a band, across any empty stretch of a factor of four" (
  steps: List<Step>,
  last_step: Step,
  width: Step,
  extra: u8,
  more: u8,
  is_below: Bool,
) {
  // The stretch is cut into any buckets, and the main band fills one bucket of any width.
  var stretch: List<Int> = [10_000], end = 10_000
  while end < 40_000 {
    end = steps.get(stretch.size - 1).map(step => after_step(end, step))
      else min(after_step(end, last_step), 40_000)
    stretch.push(end)
  }

  (beyond, main) = (10 + Int(extra), 10 + Int(extra) + more)
  empty = List<Count>.filled(stretch.size - 1, 0)
  histogram = if is_below {
    counted(stretch + [after_step(end, width)], [beyond] + empty + [main, 0])
  } else {
    counted([1_000_000 / (100 + width)] + stretch, [0, main] + empty + [beyond])
  }

  divide = divide_of(histogram) else panic("it has only one band")
  expect bands_in(histogram) == 2
  expect histogram.covering(Band { above: divide, up_to: top }).count
    == if is_below { main } else { beyond }
}

test "each limit on a band beyond the bounds is met exactly, and not just short of it" {
  (bounds, counts, bands): (List<Int>, List<Count>, Int) = each(
    ([50, 100, 200, 400], [0, 90, 0, 0, 10], 2),
    ([50, 100, 200, 400], [0, 90, 0, 0, 9], 1),   // too few
    ([50, 100, 200, 399], [0, 90, 0, 0, 10], 1),  // too short a stretch
    ([50, 100, 200, 400], [0, 90, 1, 0, 10], 1),  // not empty
    ([50, 100, 400, 800], [0, 90, 0, 1, 10], 2),  // a straggler past the stretch
    ([50, 100, 200, 400], [0, 990, 0, 0, 10], 2),
    ([50, 100, 200, 400], [0, 991, 0, 0, 10], 1),             // under 1%
    ([10, 40, 80, 160, 320], [0, 0, 0, 0, 0, 500], 1),        // nothing else
    ([10, 20, 40, 80, 160], [0, 3, 0, 0, 0, 100], 1),         // only stragglers besides
    ([10, 40, 80, 160, 320], [0, 0, 500, 100, 20, 10], 1),    // a stretch with nothing beyond it
    ([10, 40, 80, 160, 320], [300, 0, 500, 100, 20, 10], 2),  // a long tail is no third band
    ([10, 40, 80, 160, 320], [10, 0, 500, 0, 0, 10], 3),
    ([10, 20, 40, 80], [10, 0, 0, 0, 10], 2),
  )

  // Mirrored, what was past the last bound is below the first.
  mirror = counted(bounds.reversed().map(bound => 63_840_000 / bound), counts.reversed())
  expect bands_in(counted(bounds, counts)) == bands and bands_in(mirror) == bands
}

test "a bound at zero doesn't hide the requests below the next" {
  expect bands_in(counted([0, 5, 10, 20, 40], [0, 10, 0, 0, 90, 0])) == 2
}

// Two hours of random requests around 20ms, of which `slow_share` take 30 times as long.
fn random_traffic(per_minute: Int, spread: F64, slow_share: F64, bounds: [Int]) -> Timeline {
  var rng = random.new(7), entries = List<(Int, Size, Histogram)>()
  for minute in 0..120 {
    var counts = List<Count>.filled(bounds.size + 1, 0)
    for _ in 0..per_minute {
      draw = rng.float()
      took = (draw / (1.0 - draw)).pow(spread) * if rng.float() < slow_share { 600.0 } else { 20.0 }
      counts[bounds.partition_point(bound => F64(bound) < took)] += 1
    }

    entries.push((minute, 0, counted(bounds, counts)))
  }

  timeline_of(entries)
}

fn each_layout() -> List<Int> {
  each([5, 10, 25, 50, 75, 100, 250, 500, 750, 1000], List.filled_by(400, i => 3 * i))
}

test "noise in one band isn't marked, however it's spread and counted" {
  expect find_periods(random_traffic(each(10, 100, 2000), each(0.1, 0.4, 1.0), 0.0, each_layout()))
    .is_empty()
}

test "a noisy second band is marked as one period" {
  found = find_periods(random_traffic(1000, 0.2, each(0.05, 0.5, 0.95), each_layout()))
  expect found.map(period => period.span) == [Span { start: 0, end: 120 }]
  expect ms(40) <= found[0].divide <= ms(300)
}
