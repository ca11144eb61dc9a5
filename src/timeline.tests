import ./helpers { Samples, counted, reports_from, sampled, timeline_of }

fn out_of_order() -> Timeline {
  timeline_of([
    (7, 0, counted([5, 10], [1, 2, 4])),
    (-3, 0, counted([5, 10], [8, 16, 32])),
    (7, 1, counted([10, 20], [64, 128, 256])),
  ])
}

test "reports are gathered by minute" {
  timeline = out_of_order()
  expect timeline.minutes.map(minute => minute.number) == [-3, 7]
  expect timeline.span() == Span { start: -3, end: 8 } and timeline.total() == 511
  expect timeline.minutes[1].merged == counted([10], [67, 388])
}

test "a server with other boundaries coarsens only the spans that it's in" {
  timeline = out_of_order()
  expect merge_all(timeline.minutes_in(Span { start: -3, end: 7 })) == counted([5, 10], [8, 16, 32])
  expect merge_all(timeline.minutes_in(Span { start: -3, end: 8 })) == counted([10], [91, 420])
  expect merge_all(timeline.minutes_in(Span { start: -2, end: 7 })) is none
}

test "leaving a server out gives back the boundaries that it lacked, and drops its own minutes" {
  timeline = out_of_order()
  expect timeline.only([true, false, true])?.minutes.map(minute => minute.merged)
    == [counted([5, 10], [8, 16, 32]), counted([5, 10], [1, 2, 4])]
  expect timeline.only([false, true, true])?.span() == Span { start: 7, end: 8 }
  expect timeline.only([false, false, true]) is none
}

test "some servers' part of a timeline is what loading only those would give" (
  samples: Samples,
  is_shown: [Bool; 3],
) {
  kept = Samples.of(samples.filter(sample => is_shown[sample.server]))
  expect sampled(samples).only(is_shown).map(it => contents_of(it))
    == kept.map(it => contents_of(sampled(it)))
}

fn contents_of(timeline: Timeline) -> (List<Text>, List<Report>, List<(Int, Histogram)>) {
  merges = timeline.minutes.map(minute => (minute.number, minute.merged))
  (timeline.servers, reports_from(timeline), merges)
}
