import ./helpers {
  Millis, Samples, SmallMinute, band_ms, counted, requests_in, sampled, timeline_of,
}
import ./histogram { Permille }

test "a patch widens to the boundaries that its minutes share" {
  timeline = timeline_of([
    (0, 0, counted([5, 10, 20], [1, 2, 4, 8])),
    (1, 2, counted([5, 20], [0, 6, 0])),
    (1, 1, counted([5, 20], [9, 0, 9])),
  ])

  one = summarize(timeline, Patch { span: Span { start: 0, end: 1 }, band: band_ms(5, 10) })
  expect one?.framed == Bucket { band: band_ms(5, 10), count: 2 }

  both = summarize(timeline, Patch { span: Span { start: 0, end: 2 }, band: band_ms(5, 10) })
    else panic("both minutes have reports")
  expect both.framed == Bucket { band: band_ms(5, 20), count: 12 }
  expect both.contributions
    == [Contribution { server: "a", count: 6 }, Contribution { server: "c", count: 6 }]
}

test "a summary agrees with the raw requests" (
  samples: Samples,
  start: SmallMinute,
  length: Millis,
  above: Millis,
  height: Millis,
  permille: Permille,
) {
  span = Span { start, end: start + length + 1 }
  found = summarize(sampled(samples), Patch { span, band: band_ms(above, above + height + 1) })
  expect (found is none) == not samples.any(sample => span.start <= sample.minute < span.end)
  summary = found else return

  band = summary.framed.band
  durations = requests_in(samples, span, band)
  expect summary.framed.count == durations.size

  var expected = List<Contribution>()
  for at, server in ["a", "b", "c"] {
    count = requests_in(samples.filter(sample => sample.server == at), span, band).size
    if count > 0 { expected.push(Contribution { server, count }) }
  }

  expect summary.contributions == expected.sorted_by(it => -it.count)
  if durations.is_empty() { return }
  value = durations[(durations.size * permille).ceil_div(1000) - 1]
  expect summary.framed_percentile(permille) is some(range) and range.above < value <= range.up_to
}
