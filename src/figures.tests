import ./helpers {
  Millis, Sample, Samples, SmallMinute, band_ms, counted, ms, requests_in, sampled, timeline_of,
}
import ./histogram { bottom, top }
import ./patch { summarize }

// The figures for 5ms to 10ms in the first two minutes.
fn in_two_minutes(timeline: Timeline) -> List<Figures> {
  patch = Patch { span: Span { start: 0, end: 2 }, band: band_ms(5, 10) }
  by_server(timeline, patch.span, summarize(timeline, patch)?.framed.band else patch.band)
}

test "a server's requests are in the widened band, but its p99 is from its own boundaries" {
  timeline = timeline_of([
    (0, 0, counted([5, 10, 20], [90, 9, 1, 0])),
    (0, 1, counted([20], [3, 1])),
    (2, 2, counted([5], [1, 1])),
  ])

  expect in_two_minutes(timeline).map(it => (it.requests, it.merged.total(), it.p99(), it.lacks))
    == [
      (100, 100, band_ms(5, 10), 0),
      (3, 4, Band { above: ms(20), up_to: top }, 2),
      (0, 0, none, 0),
    ]
}

test "a server lacks a boundary that one of its histograms does, unless that has no requests" {
  (count, lacks): (Count, Int) = each((1, 1), (0, 0))
  timeline = timeline_of([
    (0, 0, counted([5, 10], [1, 1, 1])),
    (1, 0, counted([10], [count, 0])),
    (0, 1, counted([5, 10], [1, 1, 1])),
  ])

  expect in_two_minutes(timeline).map(it => it.lacks) == [lacks, 0, 0]
}

test "a boundary that under half of the servers have isn't common" {
  timeline = timeline_of([
    (0, 0, counted([5, 7], [1, 1, 1])),
    (0, 1, counted([5, 10], [1, 1, 1])),
    (0, 2, counted([10, 20], [1, 1, 1])),
  ])

  expect in_two_minutes(timeline).map(it => it.lacks) == [1, 0, 1]
}

fn all_have(samples: [Sample], bound: Int) -> Bool {
  samples.all(it => it.durations.is_empty() or it.bounds.any(own => own == bound))
}

test "the figures agree with the raw requests" (
  samples: Samples,
  start: SmallMinute,
  length: Millis,
  above: Millis,
  height: Millis,
) {
  span = Span { start, end: start + length + 1 }
  patch = Patch { span, band: band_ms(above, above + height + 1) }
  framed = summarize(sampled(samples), patch)?.framed
  found = by_server(sampled(samples), span, framed?.band else patch.band)
  expect found.sum(it => it.requests) == (framed?.count else 0)

  owns = List.filled_by(3, at => samples.filter(it => it.server == at and span.holds(it.minute)))
  busy = owns.filter(own => own.any(it => it.durations.size > 0))
  bounds = List.filled_by(13, bound => bound)
  common = bounds.filter(bound => 2 * busy.count(own => all_have(own, bound)) >= busy.size)
  for at, own in owns {
    durations = requests_in(own, span, any_duration)
    expect found[at].requests == requests_in(own, span, framed?.band else patch.band).size
    expect found[at].merged.total() == durations.size
    expect found[at].lacks == common.count(bound => not all_have(own, bound))
    expect (found[at].p99() is none) == durations.is_empty()

    range = found[at].p99() else continue
    took = durations[(durations.size * 99).ceil_div(100) - 1]
    edges = bounds.filter(bound => all_have(own, bound)).map(bound => ms(bound))
    expect range.above == (edges.last_where(edge => edge < took) else bottom)
    expect range.up_to == (edges.first_where(edge => edge >= took) else top)
  }
}
