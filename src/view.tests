import ./demo
import ./helpers {
  Samples, counted, gathered, json_line, loaded, morning, read_duration, sampled, timeline_of,
  usual,
}
import ./histogram { Band, Count, Histogram }
import ./labels
import ./screen_helpers { Screen, Viewer, everything, screen_after }
import ./timeline { Report, Timeline }

// The second minute lacks the boundary at 10ms, and nobody reported in the third.
fn four_minutes() -> Timeline {
  timeline_of([
    (0, 0, counted([5, 10, 20], [1000, 100, 0, 1])),
    (1, 1, counted([5, 20], [0, 20, 0])),
    (3, 0, counted([5, 10, 20], [0, 0, 0, 1000])),
  ])
}

test "time runs across and duration runs upward" {
  expect screen_after(four_minutes(), "", (58, 15)).lines.first_items(8) == [
    "1970-01-01 00:00–00:04 UTC  2,121 requests  1 min/column",
    "",
    ">20ms│.............             /////////////█████████████",
    "≤20ms│             ░░░░░░░░░░░░░/////////////",
    "≤10ms│▓▓▓▓▓▓▓▓▓▓▓▓▓░░░░░░░░░░░░░/////////////",
    " ≤5ms│██████+██████             /////////////",
    "      └Jan 1       └00:01       └00:02       └00:03",
    "1 .░▒▓█ 1,000 per cell  / no report  ━ two bands: none",
  ]
}

test "a window that's too small says so" {
  expect screen_after(four_minutes(), "", (40, 4)).contains("too small")
}

test "zooming out merges the columns, and the rows that they don't share" {
  expect screen_after(four_minutes(), "-", (58, 15)).lines.first_items(6) == [
    "1970-01-01 00:00–00:04 UTC  2,121 requests  2 min/column",
    "",
    ">20ms│..........................██████████████████████████",
    "≤20ms│▒▒▒▒▒▒▒▒▒▒▒▒▒▒▒▒▒▒▒▒▒▒▒▒▒▒",
    "≤10ms│▒▒▒▒▒▒▒▒▒▒▒▒▒▒▒▒▒▒▒▒▒▒▒▒▒▒",
    " ≤5ms│█████████████+████████████",
  ]
}

test "arrows show where the map goes on" {
  day = demo.day()
  expect ["▲", "▼", "◀", "▶"].all(arrow => not screen_after(day, "", (80, 22)).contains(arrow))
  zoomed = screen_after(day, "LLL++++]]]]kkkkkkkkk", (80, 22))
  expect ["▲", "▼", "◀", "▶"].all(arrow => zoomed.contains(arrow))
}

test "a frame is outlined, with its count, percentiles and servers below" {
  expect screen_after(four_minutes(), "k lk", (74, 15)).lines.first_items(14) == [
    "1970-01-01 00:00–00:04 UTC  2,121 requests  1 min/column",
    "",
    ">20ms│.................                 /////////////////█████████████████",
    "≤20ms│┌────────────────────────+───────┐/////////////////",
    "≤10ms│└────────────────────────────────┘/////////////////",
    " ≤5ms│█████████████████                 /////////////////",
    "      └Jan 1           └00:01           └00:02           └00:03",
    "1 .░▒▓█ 1,000 per cell  / no report  ━ two bands: none",
    "120 requests (10.7%) in frame: 5ms–20ms, 1970-01-01 00:00–00:02",
    "       In frame       All durations  Top 2 of 2  Requests  Share",
    "p50    5ms–20ms       ≤5ms           a                100  83.3%",
    "p90    5ms–20ms       5ms–20ms       b                 20  16.7%",
    "p99    5ms–20ms       5ms–20ms",
    "p99.9  5ms–20ms       5ms–20ms",
  ]
}

test "a frame that would cut a bucket is widened, and says so" {
  screen = screen_after(four_minutes(), "k l", (74, 15))
  expect screen.contains("120 requests (10.7%) in frame: 5ms–20ms (widened)")
  expect screen.map()[1].starts_with("≤20ms│┌") and screen.map()[2].starts_with("≤10ms│└")
}

test "a minute with no report isn't shown as one with no requests" {
  expect screen_after(four_minutes(), "ll").contains("No server reported in this cell")
  expect screen_after(four_minutes(), "lll").contains("0 requests (0%) in cell")
}

// The count, and then p50, p90 and p99, after Home, a, End.
fn everything_in(timeline: Timeline) -> List<Text> {
  screen = screen_after(timeline, everything)
  ranges = screen.percentiles().first_items(3).map(line => Text(line[7..].cut_text("  ").0))
  [Text(screen.count_line().cut(' ').0)] + ranges
}

fn busy_line() -> Text {
  json_line(server: "web-1", bounds: "10,100", counts: "70,25,5")
}

test "an idle server limits no boundaries, and is still a report" {
  timeline = loaded([
    busy_line(),
    json_line(server: "idle", bounds: "1000", counts: "0,0"),
    json_line("2027-01-06T09:01:00Z", "idle", "1000", "0,0"),
  ])
  expect everything_in(timeline) == ["100", "≤10ms", "10ms–100ms", ">100ms"]

  screen = screen_after(timeline, "l")
  expect screen.contains("0 requests (0%) in cell: ≤10ms, 2027-01-06 09:01–09:02")
  expect screen.map().all(line => not line.contains("/") and not line.contains("1s"))
  expect screen.marks().is_empty() and screen.contains("two bands: none")
}

test "a server with even one request limits the boundaries" {
  timeline = loaded([busy_line(), json_line(server: "idle", bounds: "1000", counts: "1,0")])
  expect everything_in(timeline) == ["101", "any duration", "any duration", "any duration"]

  screen = screen_after(timeline, "")
  expect screen.marks().trim() == "?".repeat(76) and screen.contains("two bands: can't tell")
}

test "? is above a minute with under two shared boundaries, unless it's in a period" {
  split = counted([5, 10, 20, 40], [0, 500, 0, 70, 0])
  (one, two) = (counted([10], [500, 70]), counted([10, 20], [570, 0, 0]))
  minutes = [split, one, split, split, one, two, counted([], [0]), counted([], [1])]
  timeline = timeline_of(List.filled_by(8, at => (at, Size(0), minutes[at])))
  (keys, marks) = each(("", "━━━━?  ?"), ("-", "━━━━????"), ("----", "━━━━━━━━"))
  screen = screen_after(timeline, keys, (78, 24))
  expect screen.marks().trim() == marks.char_list().map(mark => "{mark}".repeat(9)).join("")
  expect not screen.contains("can't tell")
}

test "computed bounds are shared if they agree to the sixth place" {
  timeline = loaded([
    json_line(server: "web-1", bounds: "0.30000000000000004,1.0905077326652577", counts: "6,3,1"),
    json_line(server: "web-2", bounds: "0.3,1.090507", counts: "6,3,1"),
  ])

  expect everything_in(timeline) == ["20", "≤0.3ms", "0.3ms–1.090507ms", ">1.090507ms"]
}

test "a and End frame everything, and Esc drops the frame" {
  expect screen_after(four_minutes(), "a\x1b[F")
    .contains("2,121 requests (100%) in frame: any duration")
  expect screen_after(four_minutes(), "a\x1b").contains("1,000 requests (90.8%) in cell")
}

test "Home stretches an open frame, so framing everything begins with Esc" {
  expect screen_after(demo.day(), "n\x1b[Ha\x1b[F").contains("any duration, 2027-01-05 02:39–24:00")
  expect screen_after(demo.day(), "n\x1b\x1b[Ha\x1b[F")
    .contains("any duration, 2027-01-05 00:00–24:00")
}

test "the columns with two bands are marked" {
  screen = screen_after(demo.day(), "")
  expect screen.marks()
    == " ".repeat(7 + 6) + "━━" + " ".repeat(19) + "━━━━━" + " ".repeat(26) + "━━━━━"
  expect screen.contains("two bands: 3 periods")
}

test "n and p frame each slow band, which names the server behind it" {
  (keys, period, server) = each(
    ("n", "02:00–02:40 (1 of 3)", "web-1"),
    ("nn", "09:10–10:40 (2 of 3)", "web-3"),
    ("nan", "09:10–10:40 (2 of 3)", "web-3"),
    ("nnnn", "19:20–21:00 (3 of 3)", "spare-1"),
    ("++++nnnp", "09:10–10:40 (2 of 3)", "web-3"),
  )

  screen = screen_after(demo.day(), keys)
  expect screen.contains("two bands: {period}") and screen.contains("┐")
  expect screen.lines.any(line => line.starts_with("p50") and line.contains(server))
}

test "n frames just the slow band, even from inside its period" {
  histogram = counted([5, 10, 20, 40], [0, 500, 0, 70, 0])
  screen = screen_after(
    timeline_of(List.filled_by(4, minute => (minute, Size(0), histogram))),
    each("n", "lln", "llp"),
  )
  expect screen.contains("280 requests (12.3%) in frame: >20ms, 1970-01-01 00:00–00:04")
}

test "n leaves out the fast band when a server with other boundaries joins during the period" {
  bounds = [10, 25, 50, 100, 250, 500]
  var entries = List<(Int, Size, Histogram)>()
  entries.push((4, 2, counted([10, 100, 250, 500], [30, 20, 0, 0, 0])))
  for minute in 0..5 {
    entries.push((minute, 0, counted(bounds, [3000, 2000, 0, 0, 0, 0, 0])))
    entries.push((minute, 1, counted(bounds, [300, 200, 0, 0, 0, 200, 0])))
  }

  screen = screen_after(timeline_of(entries), "n")
  expect screen.contains("1,000 requests (3.5%) in frame: >100ms, 1970-01-01 00:00–00:05")
  expect screen.lines.any(line => line.starts_with("p50") and line.contains(" b "))
}

// Of 200 servers, only web-7 has slow requests, from 09:03 to 09:06.
fn one_slow_server(fast: Count, slow: Count) -> Timeline {
  servers = List.filled_by(200, at => morning("web-{at + 1}", minute => {
    is_slow = at + 1 == 7 and 3 <= minute <= 6
    usual(if is_slow { [0, fast, 0, 0, 0, 0, slow, 0, 0] } else { [20, 40, 0, 0, 0, 0, 0, 0, 0] })
  }))

  gathered(servers.flat_map(lines => lines))
}

// The name, the requests and the share of the server that's listed first.
fn top_server(screen: Screen) -> Text {
  screen.percentiles()[0].words().list().last_items(3).join(" ")
}

test "one server of 200 is marked if at least half of its requests turn slow" {
  (fast, slow, framed): (Count, Count, Int) = each((0, 60, 240), (30, 30, 120))
  screen = screen_after(one_slow_server(fast, slow), "n")
  expect screen.contains("two bands: 09:03–09:07 (1 of 1)")
  expect screen.count_line().starts_with("{framed} requests")
  expect top_server(screen) == "web-7 {framed} 100%"
  expect screen_after(one_slow_server(31, 29), "n").contains("two bands: none")
}

test "a third band is a period of its own, and n leads to the server behind it" {
  healthy = morning("web-1", _ => usual([300, 0, 0, 400, 300, 0, 0, 0, 0]), minutes: 12)
  sick = morning(
    "web-2",
    minute => usual([30, 0, 0, 40, 30, 0, 0, if 4 <= minute <= 7 { 100 } else { 0 }, 0]),
    minutes: 12,
  )

  (keys, period, framed, first) = each(
    ("n", "09:00–09:04 (1 of 3)", "3,080", "web-1 2,800 90.9%"),
    ("nn", "09:04–09:08 (2 of 3)", "400", "web-2 400 100%"),
    ("nnn", "09:08–09:12 (3 of 3)", "3,080", "web-1 2,800 90.9%"),
    ("nnnp", "09:04–09:08 (2 of 3)", "400", "web-2 400 100%"),
  )

  screen = screen_after(gathered(healthy + sick), keys)
  expect screen.contains("two bands: {period}")
  expect screen.count_line().starts_with("{framed} requests") and top_server(screen) == first
}

// The legend's words about two bands, and the count of what's framed, after these keys.
fn framed_by(timeline: Timeline, keys: Str) -> (Text, Text) {
  screen = screen_after(timeline, keys)
  period = screen.legend().cut_text("two bands: ").1 else panic("there's a legend")
  (period, screen.count_line().cut(' ').0)
}

const all_ten_minutes = "09:00–09:10 (1 of 1)"

test "two bands are marked with a bound at 200ms beside the one at 250ms" {
  (bounds, counts, framed): (List<Int>, List<Count>, Str) = each(
    ([50, 100, 200, 250, 500, 1000, 2500], [0, 100, 650, 150, 0, 100, 0, 0], "1,000"),
    ([50, 100, 200, 250, 500, 1000, 2500], [0, 100, 650, 150, 5, 100, 0, 0], "1,000"),
    ([100, 200, 250, 1000, 2500], [0, 0, 1000, 0, 1000, 0], "10,000"),
  )

  timeline = gathered(morning("web-1", _ => counted(bounds, counts)))
  expect framed_by(timeline, "n") == (all_ten_minutes, framed)
}

test "a third band is marked with a bound at 200ms, and n leads to the server behind it" {
  bounds: List<Int> = [10, 25, 50, 100, 200, 250, 500, 1000, 2500]
  healthy = morning("web-1", _ => counted(bounds, [2000, 0, 0, 0, 650, 150, 0, 0, 0, 0]))
  sick = morning("web-2", minute => {
    slow = if 3 <= minute <= 6 { 100 } else { 0 }
    counted(bounds, [200, 0, 0, 0, 65, 15, 0, slow, 0, 0])
  })

  timeline = gathered(healthy + sick)
  expect framed_by(timeline, "n").0 == "09:00–09:03 (1 of 3)"
  expect framed_by(timeline, "nn") == ("09:03–09:07 (2 of 3)", "400")
  expect framed_by(timeline, "nnn").0 == "09:07–09:10 (3 of 3)"
  expect top_server(screen_after(timeline, "nn")) == "web-2 400 100%"
}

test "ten timeouts a minute are a band, and three aren't" {
  (timeouts, legend, framed): (Count, Str, Str) =
    each((20, all_ten_minutes, "200"), (10, all_ten_minutes, "100"), (3, "none", "80"))

  timeline = gathered(morning("web-1", _ => usual([0, 80, 0, 0, 0, 0, 0, 0, timeouts])))
  expect framed_by(timeline, "n") == (legend, framed)
}

test "a long tail past the last bound isn't a band" {
  bounds: List<Int> = [10, 20, 40, 80, 160, 320]
  timeline = gathered(morning("web-1", _ => counted(bounds, [0, 900, 300, 100, 50, 25, 60])))
  expect framed_by(timeline, "").0 == "none"
}

test "a server whose every request times out is marked" {
  healthy = morning("web-1", _ => usual([1500, 3000, 500, 0, 0, 0, 0, 0, 0]))
  sick = morning("web-2", _ => usual([0, 0, 0, 0, 0, 0, 0, 0, 20]))
  timeline = gathered(healthy + sick)
  expect framed_by(timeline, "n") == (all_ten_minutes, "200")
  expect top_server(screen_after(timeline, "n")) == "web-2 200 100%"
}

test "cache hits below the first bound are a band" {
  bounds = List.filled_by(9, at => 1 << at)
  timeline = gathered(morning("web-1", _ => counted(bounds, [25, 0, 0, 0, 0, 0, 0, 0, 100, 0])))
  expect framed_by(timeline, "n") == (all_ten_minutes, "1,000")
}

test "timeouts may be a third band" {
  timeline = gathered(morning("web-1", minute => {
    timeouts = if 3 <= minute <= 6 { 20 } else { 0 }
    usual([300, 0, 0, 0, 700, 0, 0, 0, timeouts])
  }))

  expect framed_by(timeline, "n").0 == "09:00–09:03 (1 of 3)"
  expect framed_by(timeline, "nn") == ("09:03–09:07 (2 of 3)", "80")
  expect framed_by(timeline, "nnn").0 == "09:07–09:10 (3 of 3)"
}

test "with everything framed, n or p frames the slow band of the only period" {
  healthy = morning("web-1", _ => usual([300, 600, 100, 0, 0, 0, 0, 0, 0]))
  sick = morning("web-2", _ => usual([15, 35, 10, 0, 0, 0, 40, 0, 0]))
  timeline = gathered(healthy + sick)
  key = each("n", "p")
  keys = "\x1b[Ha\x1b[F{key}"
  expect framed_by(timeline, keys) == (all_ten_minutes, "400")
  expect top_server(screen_after(timeline, keys)) == "web-2 400 100%"
  expect screen_after(timeline, keys + key) == screen_after(timeline, keys)
}

test "End goes to the last minute, so p and a zoom find an incident that's still going on" {
  day = timeline_of(List.filled_by(1440, minute => {
    slow = if minute >= 1425 { 70 } else { 0 }
    (minute, Size(0), counted([5, 10, 20, 40], [0, 500, 0, slow, 0]))
  }))

  expect screen_after(day, "\x1b[Fp").contains("in frame: >20ms, 1970-01-01 23:45–24:00")
  expect screen_after(day, "\x1b[F++++++").contains("in cell: 5ms–10ms, 1970-01-01 23:59–24:00")
}

test "space drops the frame that it started" {
  expect screen_after(four_minutes(), " l ") == screen_after(four_minutes(), "l")
}

test "Enter zooms to the frame, [ and ] change the rows, and 0 undoes every zoom" {
  histogram = counted([5, 10, 20, 40], [1, 1, 1, 1, 1])
  day = timeline_of(List.filled_by(1440, minute => (minute, Size(0), histogram)))
  expect screen_after(day, " llll\r").contains("2 min/column")
  expect ["", "[", "[]"].map(
    keys => screen_after(day, keys).lines.count(line => line.contains("ms│"))
  ) == [5, 3, 5]
  expect screen_after(day, "+++[0") == screen_after(day, "")
}

test "a long range is shown whole" {
  screen = screen_after(timeline_of([(0, 0, counted([1001, 123_456], [9, 1, 0]))]), "")
  expect screen.contains("1.001s–123.456s")
}

// One minute in which the first of these servers has the most requests, and the last the fewest.
fn fleet(names: [Text]) -> Timeline {
  reports = List.filled_by(names.size, server => Report {
    minute: 0,
    server,
    histogram: counted([5], [1_000_000 * (names.size - server), 0]),
  })

  Timeline.new(copy names, reports)
}

test "servers whose long names differ only at the end can be told apart" {
  pods = fleet(["checkout-service-7d9f8b6c5d-x2k4p", "checkout-service-7d9f8b6c5d-9qwrt"])
  wide = screen_after(pods, "", (160, 24))
  expect pods.servers.all(name => wide.contains(name))
  expect ["x2k4p", "9qwrt", "66.7%"].all(part => screen_after(pods, "").contains(part))
}

// Whether `shown` could stand for `name`, if each ellipsis stands for any text.
fn could_be(shown: Str, name: Str) -> Bool {
  (start, some(rest)) = shown.cut_text("…") else return shown == name
  tail = name.strip_prefix(start) else return false
  any at in 0..=tail.size { could_be(rest, tail[at..]) }
}

type Padding = Size where it <= 40
type UsualWidth = Int where 80 <= it <= 200

test "each listed name fits only its own server, wherever the names differ" (
  before: Padding,
  between: Padding,
  after: Padding,
  width: UsualWidth,
) {
  words = "checkout-service.production.example.com."
  var names = List<Text>()
  for region in ["eu", "us"] {
    for number in [107, 108, 117, 207] {
      names.push("{words[..before]}{region}{words[..between]}{number}{words[..after]}")
    }
  }

  for at, line in screen_after(fleet(names), "", (width, 24)).percentiles() {
    [_, _, _, shown, requests, share] = line.words().list() else panic("{line} lacks a cell")
    expect names.filter(name => could_be(shown, name)) == [names[at]]
    expect requests == "{8 - at},000,000" and share.ends_with("%")

    // The rest of the table takes 55 columns.
    expect shown == names[at] or 55 + names[at].size > width
  }
}

test "with computed bounds, the top servers have different names and whole figures" {
  bounds = "128,139.58498978115574,152.21851072034832,165.99546299532923"
  lines = List.filled_by(
    4,
    at => json_line(server: "api-server-{at + 1}", bounds: bounds, counts: "0,0,{at + 1}00000,0,0"),
  )
  expect screen_after(loaded(lines), each("", "a")).percentiles() == [
    "p50    139.584ms–152.219ms  139.584ms–152.219ms  api-server-4   400,000  40.0%",
    "p90    139.584ms–152.219ms  139.584ms–152.219ms  api-server-3   300,000  30.0%",
    "p99    139.584ms–152.219ms  139.584ms–152.219ms  api-server-2   200,000  20.0%",
    "p99.9  139.584ms–152.219ms  139.584ms–152.219ms  api-server-1   100,000  10.0%",
  ]
}

test "even the shortest durations leave room for the servers" {
  screen = screen_after(
    loaded([json_line(server: "web-1", bounds: "0.000001,0.000002", counts: "0,1000000,0")]),
    "",
  )
  expect screen.percentiles()[0]
    == "p50    0ms–0.00001ms  0ms–0.00001ms  web-1       1,000,000   100%"
}

// A number of nanoseconds with up to this many digits, which reach to about a day.
data Digits { count: DigitCount, rest: u64 }
type DigitCount = Int where 1 <= it <= 14
type Requests = Int where 1 <= it <= 100_000_000

fn Digits.value(self) -> Int { Int(@rest % u64(Int(10).pow(@count))) }

test "at 80 columns or more, the names differ, the figures are whole and each range is true" (
  low: Digits,
  bucket_width: Digits,
  requests: Requests,
  before: Padding,
  after: Padding,
  width: UsualWidth,
) {
  words = "checkout-service.production.example.com."
  names = ["eu-1", "eu-2", "us-1", "us-2"].map(it => "{words[..before]}{it}{words[..after]}")
  (above, up_to) = (low.value(), low.value() + bucket_width.value() + 1)
  reports = List.filled_by(4, server => Report {
    minute: 0,
    server,
    histogram: Histogram.of([above, up_to], [0, (4 - server) * requests, 0]),
  })

  exact = labels.band(Band { above, up_to })
  for at, line in screen_after(Timeline.new(names, reports), "", (width, 24)).percentiles() {
    [_, framed, overall, name, count, share] = line.words().list() else panic("{line} lacks a cell")
    expect names.filter(it => could_be(name, it)) == [names[at]]
    expect count == ((4 - at) * requests).with_commas() and share == "{4 - at}0.0%"
    for range in [framed, overall] {
      [some(from), some(to)] =
        range.split_text("–").map(end => read_duration(end)) else panic("it has two ends")
      expect from <= above and up_to <= to

      // An end moves by under 1% of the upper one or 0.01ms, and not at all if the table has room.
      expect max(above - from, to - up_to) < max(to / 100, 10_000)
      expect range == exact or 2 * exact.char_count() + max(names[at].size, 10) + 31 > width
    }
  }
}

test "? lists the keys, and closing it leaves the frame alone" {
  help = screen_after(four_minutes(), "?")
  expect ["show everything", "? marks a minute", "Esc closes this."].all(
    part => help.contains(part)
  )
  expect screen_after(four_minutes(), " l?l\x1b") == screen_after(four_minutes(), " l")
}

test "each key does what its other spelling does" {
  (key, letter) = each(
    ("\x1b[D", "h"),
    ("\x1b[B", "j"),
    ("\x1b[A", "k"),
    ("\x1b[C", "l"),
    ("\x1b[5~", "H"),
    ("\x1b[6~", "L"),
    ("=", "+"),
  )

  histogram = counted([5, 10], [1, 5, 1])
  day = timeline_of(List.filled_by(100, minute => (minute, Size(0), histogram)))
  expect screen_after(day, "L" + key) == screen_after(day, "L" + letter)
  expect screen_after(day, "L" + key) != screen_after(day, "L")
}

type Width = Int where 1 <= it <= 90
type Height = Int where 1 <= it <= 30
type KeyChoice = Int where 0 <= it < 25

test "any keys can be drawn at any size" (
  samples: Samples,
  choices: List<KeyChoice>,
  width: Width,
  height: Height,
) {
  keys = choices.first_items(20).map(at => "{Char("hjklHL+-[]0 anp?\r\tsuxoXO/"[at])}").join("")
  expect screen_after(sampled(samples), keys, (width, height)).lines.size <= height
}

test "the extremes of time, duration and count can be drawn" {
  server = `\u001b[2J`
  timeline = loaded([
    json_line("0000-01-01T00:00:00Z", server, "0,9223372036854.775806", "1,0,1"),
    json_line("9999-12-31T23:59:59Z", server, "0", "9223372036854775804,1"),
  ])

  screen = screen_after(
    timeline,
    "a\x1b[F" + each("", "-----------[[", "++++++++++++++++++++++++++++++++++++"),
  )
  expect screen.contains("9,223,372,036,854,775,807 requests (100%)")
    and not screen.contains("\x1b")
}

// A day from two servers, whose only boundaries have long labels and aren't shared.
fn unshared_day() -> Timeline {
  layouts = [counted([123_456_789], [1, 1]), counted([5], [1, 1])]
  timeline_of(List.filled_by(2880, at => (at / 2, Size(at % 2), layouts[at % 2])))
}

test "hiding a server keeps the zoom in time, even if the duration axis gets wider" {
  var viewer = Viewer.of(unshared_day())
  whole = viewer.draw().heading()
  expect whole == "1970-01-01 00:00–24:00 UTC  5,760 requests  20 min/column"

  expect viewer.app.show_only([true, false, true])
  expect viewer.draw().heading()
    == "2 of 3 servers  1970-01-01 00:00–22:20 UTC  2,680 requests  20 min/column"

  (keys, width, heading) = each(
    ("u", 80, whole[..]),
    ("0\x1b", 80, "2 of 3 servers  1970-01-01 00:00–24:00 UTC  2,880 requests  30 min/column"),
    ("", 160, "2 of 3 servers  1970-01-01 00:00–24:00 UTC  2,880 requests  10 min/column"),
  )

  viewer.session.resize((width, 24))
  expect viewer.press(keys).heading() == heading
}
