// Which slow bands are marked, and what n and p frame, as someone at the keyboard sees it.
import ./demo
import ./helpers { Line, counted, gathered, morning, timeline_of, usual }
import ./histogram { Count, Histogram }
import ./screen_helpers { screen_after }
import ./timeline { Timeline }

test "n and p frame each slow band, which names the server behind it" {
  (keys, period, server) = each(
    ("n", "02:00–02:40 (1 of 3)", "web-1"),
    ("nn", "09:10–10:40 (2 of 3)", "web-3"),
    ("nan", "09:10–10:40 (2 of 3)", "web-3"),
    ("nnnn", "19:20–21:00 (3 of 3)", "spare-1"),
    ("++++nnnp", "09:10–10:40 (2 of 3)", "web-3"),
  )

  screen = screen_after(demo.day(), keys)
  expect screen.contains("two bands: {period}") and screen.contains("┐")
  expect screen.lines.any(line => line.starts_with("p50") and line.contains(server))
}

test "n frames just the slow band, even from inside its period" {
  histogram = counted([5, 10, 20, 40], [0, 500, 0, 70, 0])
  screen = screen_after(
    timeline_of(List.filled_by(4, minute => (minute, Size(0), histogram))),
    each("n", "lln", "llp"),
  )
  expect screen.contains("280 requests (12.3%) in frame: >20ms, 1970-01-01 00:00–00:04")
}

test "n leaves out the fast band when a server with other boundaries joins during the period" {
  bounds = [10, 25, 50, 100, 250, 500]
  var entries = List<(Int, Size, Histogram)>()
  entries.push((4, 2, counted([10, 100, 250, 500], [30, 20, 0, 0, 0])))
  for minute in 0..5 {
    entries.push((minute, 0, counted(bounds, [3000, 2000, 0, 0, 0, 0, 0])))
    entries.push((minute, 1, counted(bounds, [300, 200, 0, 0, 0, 200, 0])))
  }

  screen = screen_after(timeline_of(entries), "n")
  expect screen.contains("1,000 requests (3.5%) in frame: >100ms, 1970-01-01 00:00–00:05")
  expect screen.lines.any(line => line.starts_with("p50") and line.contains(" b "))
}

// Of 200 servers, only web-7 has slow requests, from 09:03 to 09:06.
fn one_slow_server(fast: Count, slow: Count) -> Timeline {
  servers = List.filled_by(200, at => morning("web-{at + 1}", minute => {
    is_slow = at + 1 == 7 and 3 <= minute <= 6
    usual(if is_slow { [0, fast, 0, 0, 0, 0, slow, 0, 0] } else { [20, 40, 0, 0, 0, 0, 0, 0, 0] })
  }))

  gathered(servers.flat_map(lines => lines))
}

test "one server of 200 is marked if at least half of its requests turn slow" {
  (fast, slow, framed): (Count, Count, Int) = each((0, 60, 240), (30, 30, 120))
  screen = screen_after(one_slow_server(fast, slow), "n")
  expect screen.contains("two bands: 09:03–09:07 (1 of 1)")
  expect screen.count_line().starts_with("{framed} requests")
  expect screen.top_server() == "web-7 {framed} 100%"
  expect screen_after(one_slow_server(31, 29), "n").contains("two bands: none")
}

test "a third band is a period of its own, and n leads to the server behind it" {
  healthy = morning("web-1", _ => usual([300, 0, 0, 400, 300, 0, 0, 0, 0]), minutes: 12)
  sick = morning(
    "web-2",
    minute => usual([30, 0, 0, 40, 30, 0, 0, if 4 <= minute <= 7 { 100 } else { 0 }, 0]),
    minutes: 12,
  )

  (keys, period, framed, first) = each(
    ("n", "09:00–09:04 (1 of 3)", "3,080", "web-1 2,800 90.9%"),
    ("nn", "09:04–09:08 (2 of 3)", "400", "web-2 400 100%"),
    ("nnn", "09:08–09:12 (3 of 3)", "3,080", "web-1 2,800 90.9%"),
    ("nnnp", "09:04–09:08 (2 of 3)", "400", "web-2 400 100%"),
  )

  screen = screen_after(gathered(healthy + sick), keys)
  expect screen.contains("two bands: {period}")
  expect screen.count_line().starts_with("{framed} requests") and screen.top_server() == first
}

// The legend's words about two bands, and the count of what's framed, after these keys.
fn framed_by(timeline: Timeline, keys: Str) -> (Text, Text) {
  screen = screen_after(timeline, keys)
  period = screen.legend().cut_text("two bands: ").1 else panic("there's a legend")
  (period, screen.count_line().cut(' ').0)
}

const all_ten_minutes = "09:00–09:10 (1 of 1)"

test "two bands are marked with a bound at 200ms beside the one at 250ms" {
  (bounds, counts, framed): (List<Int>, List<Count>, Str) = each(
    ([50, 100, 200, 250, 500, 1000, 2500], [0, 100, 650, 150, 0, 100, 0, 0], "1,000"),
    ([50, 100, 200, 250, 500, 1000, 2500], [0, 100, 650, 150, 5, 100, 0, 0], "1,000"),
    ([100, 200, 250, 1000, 2500], [0, 0, 1000, 0, 1000, 0], "10,000"),
  )

  timeline = gathered(morning("web-1", _ => counted(bounds, counts)))
  expect framed_by(timeline, "n") == (all_ten_minutes, framed)
}

test "a third band is marked with a bound at 200ms, and n leads to the server behind it" {
  bounds: List<Int> = [10, 25, 50, 100, 200, 250, 500, 1000, 2500]
  healthy = morning("web-1", _ => counted(bounds, [2000, 0, 0, 0, 650, 150, 0, 0, 0, 0]))
  sick = morning("web-2", minute => {
    slow = if 3 <= minute <= 6 { 100 } else { 0 }
    counted(bounds, [200, 0, 0, 0, 65, 15, 0, slow, 0, 0])
  })

  timeline = gathered(healthy + sick)
  expect framed_by(timeline, "n").0 == "09:00–09:03 (1 of 3)"
  expect framed_by(timeline, "nn") == ("09:03–09:07 (2 of 3)", "400")
  expect framed_by(timeline, "nnn").0 == "09:07–09:10 (3 of 3)"
  expect screen_after(timeline, "nn").top_server() == "web-2 400 100%"
}

test "ten timeouts a minute are a band, and three aren't" {
  (timeouts, legend, framed): (Count, Str, Str) =
    each((20, all_ten_minutes, "200"), (10, all_ten_minutes, "100"), (3, "none", "80"))

  timeline = gathered(morning("web-1", _ => usual([0, 80, 0, 0, 0, 0, 0, 0, timeouts])))
  expect framed_by(timeline, "n") == (legend, framed)
}

test "a main band that's too thin for a peak needs half of the requests, beside ten timeouts" {
  enough = gathered(morning("web-1", _ => usual([0, 4, 3, 3, 0, 0, 0, 0, 10])))
  expect framed_by(enough, "n").0 == all_ten_minutes
  expect screen_after(enough, "n").count_line().starts_with("100 requests (50.0%) in frame")

  too_few = gathered(morning("web-1", _ => usual([0, 3, 3, 3, 0, 0, 0, 0, 10])))
  expect framed_by(too_few, "").0 == "none"
}

test "a long tail past the last bound isn't a band" {
  bounds: List<Int> = [10, 20, 40, 80, 160, 320]
  timeline = gathered(morning("web-1", _ => counted(bounds, [0, 900, 300, 100, 50, 25, 60])))
  expect framed_by(timeline, "").0 == "none"
}

test "a server whose every request times out is marked" {
  healthy = morning("web-1", _ => usual([1500, 3000, 500, 0, 0, 0, 0, 0, 0]))
  sick = morning("web-2", _ => usual([0, 0, 0, 0, 0, 0, 0, 0, 20]))
  timeline = gathered(healthy + sick)
  expect framed_by(timeline, "n") == (all_ten_minutes, "200")
  expect screen_after(timeline, "n").top_server() == "web-2 200 100%"
}

test "cache hits below the first bound are a band" {
  bounds = List.filled_by(9, at => 1 << at)
  timeline = gathered(morning("web-1", _ => counted(bounds, [25, 0, 0, 0, 0, 0, 0, 0, 100, 0])))
  expect framed_by(timeline, "n") == (all_ten_minutes, "1,000")
}

test "timeouts may be a third band" {
  timeline = gathered(morning("web-1", minute => {
    timeouts = if 3 <= minute <= 6 { 20 } else { 0 }
    usual([300, 0, 0, 0, 700, 0, 0, 0, timeouts])
  }))

  expect framed_by(timeline, "n").0 == "09:00–09:03 (1 of 3)"
  expect framed_by(timeline, "nn") == ("09:03–09:07 (2 of 3)", "80")
  expect framed_by(timeline, "nnn").0 == "09:07–09:10 (3 of 3)"
}

test "with everything framed, n or p frames the slow band of the only period" {
  healthy = morning("web-1", _ => usual([300, 600, 100, 0, 0, 0, 0, 0, 0]))
  sick = morning("web-2", _ => usual([15, 35, 10, 0, 0, 0, 40, 0, 0]))
  timeline = gathered(healthy + sick)
  key = each("n", "p")
  keys = "\x1b[Ha\x1b[F{key}"
  expect framed_by(timeline, keys) == (all_ten_minutes, "400")
  expect screen_after(timeline, keys).top_server() == "web-2 400 100%"
  expect screen_after(timeline, keys + key) == screen_after(timeline, keys)
}

test "a period that crosses midnight gives the date of its end" {
  histogram = usual([0, 900, 0, 0, 0, 0, 100, 0, 0])
  late = List.filled_by(6, at => Line { server: "web-1", minute: 14 * 60 + 57 + at, histogram })
  screen = screen_after(gathered(late), "n")
  expect screen.legend().ends_with("two bands: 23:57–2027-01-07 00:03 (1 of 1)")
  expect screen.count_line().starts_with("600 requests (10.0%) in frame")
}

test "End goes to the last minute, so p and a zoom find an incident that's still going on" {
  day = timeline_of(List.filled_by(1440, minute => {
    slow = if minute >= 1425 { 70 } else { 0 }
    (minute, Size(0), counted([5, 10, 20, 40], [0, 500, 0, slow, 0]))
  }))

  expect screen_after(day, "\x1b[Fp").contains("in frame: >20ms, 1970-01-01 23:45–24:00")
  expect screen_after(day, "\x1b[F++++++").contains("in cell: 5ms–10ms, 1970-01-01 23:59–24:00")
}
