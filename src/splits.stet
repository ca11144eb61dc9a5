// Judges whether a minute's traffic splits into a fast band and a slow one.
//
// Each minute is judged alone. Merging minutes first would make one band that moves look like two,
// and would make the answer depend on the zoom.
//
// A valley is some durations with a band on each side. A band usually shows as a peak that stands
// out from the valley. Timeouts and cache hits have a simpler rule, which is OpenBands, at the end.
import ./histogram { Band, Count, Edge, Histogram, bottom, top }
import ./timeline { Minute }

// Each band holds at least this share of the minute's requests.
const min_band_share = 0.01

// A slow band may instead hold this many of one server's requests, if that's at least half of them.
const min_server_requests = 10

// The valley between the bands is at most this fraction as dense as the peak of either.
const max_valley_density = 0.5

// It's also this many standard deviations emptier than chance would leave it.
const min_deviations = 3.0

// Narrower buckets are joined until their ends have this ratio, as they'd have too few requests.
const min_bin_ratio = 1.3

// A valley needs a bucket on each side, so it takes two shared boundaries to see one.
pub fn is_too_coarse(minute: Minute) -> Bool {
  minute.merged.total() > 0 and minute.merged.inner_marks().size < 2
}

// A minute with two bands or more. The highest is above `divide`.
pub data SplitMinute { number: Int, merged: Histogram, divide: Edge, has_third_band: Bool }

// One or more whole buckets. `width` is on a logarithmic scale, where a bucket that's busy only
// because it's wide doesn't look like a peak.
data Bin { band: Band, count: Count, width: F64 }

fn Bin.density(self) -> F64 { F64(@count) / @width }
fn Bin.is_narrow(self) -> Bool { @width < min_bin_ratio.ln() }

fn Bin.joined(self, next: Bin) -> Bin {
  band = Band { above: @band.above, up_to: next.band.up_to }
  width = if is_open(band) { @width + next.width } else { width_of(band) }
  Bin { band, count: @count + next.count, width }
}

fn is_open(band: Band) -> Bool { band.above <= 0 or band.up_to == top }

// A bucket that's open at one end has no known width. Guessing wide, at a factor of ten, keeps a
// long tail from passing for a second band.
fn width_of(band: Band) -> F64 {
  (if is_open(band) { 10.0 } else { F64(band.up_to) / F64(band.above) }).ln()
}

// The buckets, with narrow ones joined to each other. The last of a run may still be narrow.
fn pieces_of(histogram: Histogram) -> List<Bin> {
  var pieces = List<Bin>()
  for bucket in histogram.buckets() {
    piece = Bin { band: bucket.band, count: bucket.count, width: width_of(bucket.band) }
    if edit pieces.last() is some(last) and last.is_narrow() and piece.is_narrow() {
      last = last.joined(piece)
    } else {
      pieces.push(piece)
    }
  }

  pieces
}

// Either neighbor of a narrow piece may be a valley that it would fill, so each wide piece is a bin
// both with and without those beside it. The bins overlap, and are in order of their upper ends.
fn bins_of(histogram: Histogram) -> List<Bin> {
  pieces = pieces_of(histogram)
  var bins = List<Bin>()
  for at, piece in pieces {
    if piece.is_narrow() {
      for below in bins.filter(bin => bin.band.up_to == piece.band.above) {
        bins.push(below.joined(piece))
      }
    } else {
      if pieces.get(at - 1) is some(below) and below.is_narrow() { bins.push(below.joined(piece)) }
      bins.push(piece)
    }
  }

  bins
}

fn Bin.all_below(self) -> Band { Band { above: bottom, up_to: @band.above } }
fn Bin.all_above(self) -> Band { Band { above: @band.up_to, up_to: top } }
fn between(low: Bin, high: Bin) -> Band { Band { above: low.band.up_to, up_to: high.band.above } }

// Divides a minute where the emptiest valley just below its highest band ends. Returns none if
// there aren't two bands.
pub fn split_of(minute: Minute) -> SplitMinute? {
  bins = bins_of(minute.merged)
  valleys = valleys_of(bins, minute)
  highest = above_middle_band(valleys, bins, minute)
  emptiest = try (highest else valleys).min_by(valley => valley.density())
  SplitMinute {
    number: minute.number,
    merged: minute.merged,
    divide: emptiest.band.up_to,
    has_third_band: highest is not none,
  }
}

// The bins that have a band on each side.
fn valleys_of(bins: [Bin], minute: Minute) -> List<Bin> {
  open_bands = OpenBands.of(bins, minute.merged)
  var valleys = List<Bin>()
  for bin in bins {
    if bin.band.above == bottom or bin.band.up_to == top { continue }
    (below, above) = (bin.all_below(), bin.all_above())
    is_between_bands = open_bands.make_valley(bin, bins, minute.merged)
      or (has_peak(bins, below, bin) and has_peak(bins, above, bin))
    if not is_between_bands { continue }

    // There's no more above any higher valley.
    if not is_slow_band(above, minute) { break }
    if has_share(below, minute) { valleys.push(bin) }
  }

  valleys
}

// The valleys that close off the highest middle band from above, or none if there's no such band.
fn above_middle_band(valleys: [Bin], bins: [Bin], minute: Minute) -> List<Bin>? {
  low = try below_middle_band(valleys, bins, minute)
  valleys.filter(high => has_middle_band(low, high, bins, minute))
}

// A middle band lies between two valleys, stands out from both, and is as large as a slow band.
fn has_middle_band(low: Bin, high: Bin, bins: [Bin], minute: Minute) -> Bool {
  has_peak_between(low, high, bins) and is_slow_band(between(low, high), minute)
}

fn has_peak_between(low: Bin, high: Bin, bins: [Bin]) -> Bool {
  if high.band.above <= low.band.up_to { return false }
  middle = between(low, high)
  has_peak(bins, middle, low) and has_peak(bins, middle, high)
}

// The highest valley for which `has_middle_band` is true, with any valley above it.
//
// Trying every pair is too slow, since `is_slow_band` may take a look at every server. Fewer
// durations never have more requests, so this tries only the widest choice from each valley, and
// skips one that's within a choice that had too few.
fn below_middle_band(valleys: [Bin], bins: [Bin], minute: Minute) -> Bin? {
  var highest: Bin? = none, too_few: Band? = none
  for low in valleys {
    closing = valleys.filter(high => has_peak_between(low, high, bins))
    widest = between(low, closing.max_by(high => high.band.above) else continue)
    if too_few is some(known) and known.contains(widest) { continue }
    if is_slow_band(widest, minute) { highest = low } else { too_few = widest }
  }

  highest
}

fn has_share(band: Band, minute: Minute) -> Bool {
  F64(minute.merged.covering(band).count) >= min_band_share * F64(minute.merged.total())
}

// Whether these durations have enough requests for a band that's above another.
fn is_slow_band(band: Band, minute: Minute) -> Bool {
  has_share(band, minute) or holds_half_a_server(band, minute)
}

// A server may report more than once in a minute, so its reports are added up first.
fn holds_half_a_server(band: Band, minute: Minute) -> Bool {
  var by_server = Map<Size, (Count, Count)>()
  for at in 0..minute.report_count() {
    report = minute.report(at)
    edit counts = by_server.get_or_insert(report.server, (0, 0))
    counts.0 += report.histogram.covering(band).count
    counts.1 += report.histogram.total()
  }

  by_server.any((_, (inside, all)) => inside >= min_server_requests and inside >= all - inside)
}

// Whether any bin that's within `side` stands out from the valley.
fn has_peak(bins: [Bin], side: Band, valley: Bin) -> Bool {
  for bin in bins[bins.partition_point(it => it.band.up_to <= side.above)..] {
    if bin.band.up_to > side.up_to { break }
    if bin.band.above >= side.above and is_peak(bin, valley) { return true }
  }

  false
}

fn is_peak(bin: Bin, valley: Bin) -> Bool {
  if bin.count == 0 or valley.density() > max_valley_density * bin.density() { return false }

  // If the two were equally dense, each of their requests would be in the valley with this chance.
  chance = valley.width / (valley.width + bin.width)
  expected = F64(bin.count + valley.count) * chance
  expected - F64(valley.count) >= min_deviations * (expected * (1.0 - chance)).sqrt()
}

// Nobody knows how the requests in an open bucket are spread, so they may never look like a peak.
// They're a band anyway if there are this many, beyond an empty stretch whose ends have this ratio.
const min_open_requests = 10
const min_stretch_ratio = 4

// A minute's open bins that have enough requests, and its empty stretches that are wide enough.
data OpenBands { bands: List<Band>, stretches: List<Band> }

fn OpenBands.of(bins: [Bin], histogram: Histogram) -> OpenBands {
  open = bins.filter(bin => is_open(bin.band) and bin.count >= min_open_requests)
  OpenBands {
    bands: open.map(bin => bin.band),
    stretches: histogram.empty_stretches().filter(it => it.up_to / min_stretch_ratio >= it.above),
  }
}

// Whether `bin` is in one of the stretches, and parts one of these bands from another band.
fn OpenBands.make_valley(self, bin: Bin, bins: [Bin], histogram: Histogram) -> Bool {
  if @bands.is_empty() or not @stretches.any(it => it.contains(bin.band)) { return false }
  (below, above) = (bin.all_below(), bin.all_above())
  if [below, above].all(side => @has_one_in(side) or has_peak(bins, side, bin)) { return true }

  // A quiet service's main band may be spread too thin for any one bin to be a peak, and that
  // mustn't hide its timeouts. So half of the requests will do for the other side. An open bin that
  // overlaps `bin` is taken to be below it, even at the top, which NOTES.md mentions.
  @bands.any(open => {
    count = histogram.covering(if above.contains(open) { below } else { above }).count
    count >= histogram.total() - count
  })
}

fn OpenBands.has_one_in(self, side: Band) -> Bool { @bands.any(open => side.contains(open)) }
