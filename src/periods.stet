// Joins the minutes whose traffic splits into periods, and finds where each one's slow band begins.
import ./histogram { Band, Bucket, Edge, Histogram, top }
import ./splits { SplitMinute, split_of }
import ./timeline { Span, Timeline, merge_all }

// A period has at least this many split minutes, and runs on through a lapse of up to this many.
const min_split_minutes = 3
const max_lapse_minutes = 2

// The slow band is the requests that took longer than `divide`.
pub data Period { span: Span, divide: Edge }

// A run of minutes with a third band is a period of its own, and so is what's left on each side.
pub fn find_periods(timeline: Timeline) -> List<Period> {
  var found = List<Period>()
  for run in runs_of(timeline.minutes.filter_map(minute => split_of(minute))) {
    whole = span_of(run)
    var start = whole.start
    for inner in runs_of(run.filter(minute => minute.has_third_band)) {
      span = span_of(inner)
      if start < span.start {
        found.push(period_of(Span { start, end: span.start }, run, timeline))
      }

      found.push(period_of(span, inner, timeline))
      start = span.end
    }

    if start < whole.end {
      found.push(period_of(Span { start, end: whole.end }, run, timeline))
    }
  }

  found
}

// Parts these minutes at each long lapse, and keeps the runs that are long enough for a period.
fn runs_of(take minutes: List<SplitMinute>) -> List<List<SplitMinute>> {
  var runs = List<List<SplitMinute>>()
  for minute in take minutes {
    if edit runs.last() is some(run) and minute.number - span_of(run).end <= max_lapse_minutes {
      run.push(minute)
    } else {
      runs.push([minute])
    }
  }

  runs.retain(run => run.size >= min_split_minutes)
  runs
}

fn span_of(run: [SplitMinute]) -> Span {
  Span { start: run[0].number, end: run[run.size - 1].number + 1 }
}

// The slow band is that of the run's minutes in `span`, and there has to be at least one.
fn period_of(span: Span, run: [SplitMinute], timeline: Timeline) -> Period {
  first = run.partition_point(minute => minute.number < span.start)
  end = run.partition_point(minute => minute.number < span.end)
  shared = merge_all(timeline.minutes_in(span)) else panic("the run's minutes have reports")
  Period { span, divide: best_divide(run[first..end], shared) }
}

// Bands move, and a frame is widened to the boundaries that its minutes share, so the median of the
// minutes' divides may let the fast band in. It's kept unless a shared boundary does better.
fn best_divide(run: [SplitMinute], shared: Histogram) -> Edge {
  median = run.map(minute => minute.divide).sorted()[run.size / 2]
  choices = [median] + shared.buckets().map(bucket => bucket.band.above)
  choices.min_by(edge => misfit(run, slower_than(edge, shared).band.above))
    else panic("there's a choice")
}

// How badly `edge` parts the bands: whether it leaves out most of the slow requests, and then how
// many requests it puts in the wrong band.
fn misfit(run: [SplitMinute], edge: Edge) -> (Bool, Int) {
  var kept = 0, left_out = 0, let_in = 0
  for minute in run {
    slow = slower_than(minute.divide, minute.merged).count
    framed = slower_than(edge, minute.merged).count
    kept += min(slow, framed)
    left_out += max(slow - framed, 0)
    let_in += max(framed - slow, 0)
  }

  (left_out > kept, left_out + let_in)
}

fn slower_than(edge: Edge, histogram: Histogram) -> Bucket {
  histogram.covering(Band { above: edge, up_to: top })
}
