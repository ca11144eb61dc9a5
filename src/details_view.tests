// The count, the ranges, the top servers and the line about the target, as someone at the keyboard
// sees them.
import ./helpers { Line, counted, json_line, loaded, ms, read_duration, timeline_of }
import ./histogram { Count, Histogram }
import ./screen_helpers {
  Viewer, down, esc, everything, four_servers, home, right, screen_after, three_servers, up,
}
import ./timeline { Report, Timeline }

// The count, and then p50, p90 and p99, after Home, a, End.
fn everything_in(timeline: Timeline) -> List<Text> {
  screen = screen_after(timeline, everything)
  ranges = screen.percentiles().first_items(3).map(line => Text(line[7..].cut_text("  ").0))
  [Text(screen.count_line().cut(' ').0)] + ranges
}

fn busy_line() -> Text {
  json_line(server: "web-1", bounds: "10,100", counts: "70,25,5")
}

test "an idle server limits no boundaries, and is still a report" {
  timeline = loaded([
    busy_line(),
    json_line(server: "idle", bounds: "1000", counts: "0,0"),
    json_line("2027-01-06T09:01:00Z", "idle", "1000", "0,0"),
  ])
  expect everything_in(timeline) == ["100", "≤10ms", "10ms–100ms", ">100ms"]

  screen = screen_after(timeline, "l")
  expect screen.contains("0 requests (0%) in cell: ≤10ms, 2027-01-06 09:01–09:02")
  expect screen.map().all(line => not line.contains("/") and not line.contains("1s"))
  expect screen.marks().is_empty() and screen.contains("two bands: none")
}

test "a server with even one request limits the boundaries" {
  timeline = loaded([busy_line(), json_line(server: "idle", bounds: "1000", counts: "1,0")])
  expect everything_in(timeline) == ["101", "any duration", "any duration", "any duration"]

  screen = screen_after(timeline, "")
  expect screen.marks().trim() == "?".repeat(76) and screen.contains("two bands: can't tell")
}

test "computed bounds are shared if they agree to the sixth place" {
  timeline = loaded([
    json_line(server: "web-1", bounds: "0.30000000000000004,1.0905077326652577", counts: "6,3,1"),
    json_line(server: "web-2", bounds: "0.3,1.090507", counts: "6,3,1"),
  ])

  expect everything_in(timeline) == ["20", "≤0.3ms", "0.3ms–1.090507ms", ">1.090507ms"]
}

test "a long range is shown whole" {
  screen = screen_after(timeline_of([(0, 0, counted([1001, 123_456], [9, 1, 0]))]), "")
  expect screen.contains("1.001s–123.456s")
}

// One minute in which the first of these servers has the most requests, and the last the fewest.
fn fleet(names: [Text]) -> Timeline {
  reports = List.filled_by(names.size, server => Report {
    minute: 0,
    server,
    histogram: counted([5], [1_000_000 * (names.size - server), 0]),
  })

  Timeline.new(copy names, reports)
}

test "servers whose long names differ only at the end can be told apart" {
  pods = fleet(["checkout-service-7d9f8b6c5d-x2k4p", "checkout-service-7d9f8b6c5d-9qwrt"])
  wide = screen_after(pods, "", (160, 24))
  expect pods.servers.all(name => wide.contains(name))
  expect ["x2k4p", "9qwrt", "66.7%"].all(part => screen_after(pods, "").contains(part))
}

// Whether `shown` could stand for `name`, if each ellipsis stands for any text.
fn could_be(shown: Str, name: Str) -> Bool {
  (start, some(rest)) = shown.cut_text("…") else return shown == name
  tail = name.strip_prefix(start) else return false
  any at in 0..=tail.size { could_be(rest, tail[at..]) }
}

type Padding = Size where it <= 40
type UsualWidth = Int where 80 <= it <= 200

test "each listed name fits only its own server, wherever the names differ" (
  before: Padding,
  between: Padding,
  after: Padding,
  width: UsualWidth,
) {
  words = "checkout-service.production.example.com."
  var names = List<Text>()
  for region in ["eu", "us"] {
    for number in [107, 108, 117, 207] {
      names.push("{words[..before]}{region}{words[..between]}{number}{words[..after]}")
    }
  }

  for at, line in screen_after(fleet(names), "", (width, 24)).percentiles() {
    [_, _, _, shown, requests, share] = line.words().list() else panic("{line} lacks a cell")
    expect names.filter(name => could_be(shown, name)) == [names[at]]
    expect requests == "{8 - at},000,000" and share.ends_with("%")

    // The rest of the table takes 55 columns.
    expect shown == names[at] or 55 + names[at].size > width
  }
}

test "with computed bounds, the top servers have different names and whole figures" {
  bounds = "128,139.58498978115574,152.21851072034832,165.99546299532923"
  lines = List.filled_by(
    4,
    at => json_line(server: "api-server-{at + 1}", bounds: bounds, counts: "0,0,{at + 1}00000,0,0"),
  )
  expect screen_after(loaded(lines), each("", "a")).percentiles() == [
    "p50    139.584ms–152.219ms  139.584ms–152.219ms  api-server-4   400,000  40.0%",
    "p90    139.584ms–152.219ms  139.584ms–152.219ms  api-server-3   300,000  30.0%",
    "p99    139.584ms–152.219ms  139.584ms–152.219ms  api-server-2   200,000  20.0%",
    "p99.9  139.584ms–152.219ms  139.584ms–152.219ms  api-server-1   100,000  10.0%",
  ]

  // The list has room for the exact range.
  rows = screen_after(loaded(lines), "s").list_rows()
  expect rows.size == 4 and rows.all(row => row.contains(" 139.584989ms–152.21851ms "))
}

test "even the shortest durations leave room for the servers" {
  screen = screen_after(
    loaded([json_line(server: "web-1", bounds: "0.000001,0.000002", counts: "0,1000000,0")]),
    "",
  )
  expect screen.percentiles()[0]
    == "p50    0ms–0.00001ms  0ms–0.00001ms  web-1       1,000,000   100%"
}

// A number of nanoseconds with up to this many digits, which reach to about a day.
data Digits { count: DigitCount, rest: u64 }
type DigitCount = Int where 1 <= it <= 14
type Requests = Int where 1 <= it <= 100_000_000

fn Digits.value(self) -> Int { Int(@rest % u64(Int(10).pow(@count))) }

test "at 80 columns or more, the names differ, the figures are whole and each range is true" (
  low: Digits,
  bucket_width: Digits,
  requests: Requests,
  before: Padding,
  after: Padding,
  width: UsualWidth,
) {
  words = "checkout-service.production.example.com."
  names = ["eu-1", "eu-2", "us-1", "us-2"].map(it => "{words[..before]}{it}{words[..after]}")
  (above, up_to) = (low.value(), low.value() + bucket_width.value() + 1)
  reports = List.filled_by(4, server => Report {
    minute: 0,
    server,
    histogram: Histogram.of([above, up_to], [0, (4 - server) * requests, 0]),
  })

  exact = labels.band(Band { above, up_to })
  for at, line in screen_after(Timeline.new(names, reports), "", (width, 24)).percentiles() {
    [_, framed, overall, name, count, share] = line.words().list() else panic("{line} lacks a cell")
    expect names.filter(it => could_be(name, it)) == [names[at]]
    expect count == ((4 - at) * requests).with_commas() and share == "{4 - at}0.0%"
    for range in [framed, overall] {
      [some(from), some(to)] =
        range.split_text("–").map(end => read_duration(end)) else panic("it has two ends")
      expect from <= above and up_to <= to

      // An end moves by under 1% of the upper one or 0.01ms, and not at all if the table has room.
      expect max(above - from, to - up_to) < max(to / 100, 10_000)
      expect range == exact or 2 * exact.char_count() + max(names[at].size, 10) + 31 > width
    }
  }
}

// Types these keys, and returns the line below the count.
fn line_after(edit viewer: Viewer, keys: Str) -> Text { viewer.press(keys).target_line() }

test "the line is about all of the requests in the minutes of the cell or the frame" {
  var viewer = Viewer(three_servers(), ms(250))
  expect line_after(edit viewer, "") == "Over 250ms: 0 of 1,300 requests (0%)"
  for keys in [right.repeat(3), Text(up), up.repeat(9), Text(down), down.repeat(9)] {
    expect line_after(edit viewer, keys) == "Over 250ms: 90 of 1,300 requests (6.9%)"
  }

  expect line_after(edit viewer, everything) == "Over 250ms: 360 of 13,000 requests (2.8%)"
}

const in_incident = "Over 250ms: 360 of 5,200 requests (6.9%)"

test "a frame's line is below its count, and is the same at any zoom" {
  var viewer = Viewer(three_servers(), ms(250))
  screen = viewer.press("{everything}{esc}{home}n")
  expect screen.count_line() == "360 requests (6.9%) in frame: >100ms, 2027-01-06 09:03–09:07"
  expect screen.target_line() == in_incident
  for key in ["-", "+", "[", "]", "0"] { expect line_after(edit viewer, key) == in_incident }
}

test "the line is about just the shown servers" {
  var viewer = Viewer(three_servers(), ms(250))
  expect line_after(edit viewer, "ns/web-2\ro{esc}") == "Over 250ms: 160 of 400 requests (40.0%)"
  expect line_after(edit viewer, "u") == in_incident
}

test "a request that took no longer than the target met it" {
  (target, line) = each(
    (25, "Over 25ms: 1,660 of 13,000 requests (12.8%)"),
    (500, "Over 500ms: 360 of 13,000 requests (2.8%)"),
    (1000, "Over 1s: 0 of 13,000 requests (0%)"),
  )

  var viewer = Viewer(three_servers(), ms(target))
  expect line_after(edit viewer, everything) == line
}

test "a minute with no requests has a line, and one with no report has a blank" {
  lines = [
    Line { server: "a", histogram: counted([10, 250], [0, 0, 0]) },
    Line { server: "a", minute: 2, histogram: counted([10, 250], [0, 0, 1]) },
  ]

  var viewer = Viewer(lines, ms(250))
  expect line_after(edit viewer, "") == "Over 250ms: 0 of 0 requests (0%)"
  unreported = viewer.press(right)
  expect unreported.count_line() == "No server reported in this cell: 2027-01-06 09:01–09:02"
  expect unreported.target_line().is_empty()
  expect line_after(edit viewer, right) == "Over 250ms: 1 of 1 request (100%)"
}

test "a target inside a bucket gives a range, unless the bucket is empty" {
  (target, line): (Nanos, Str) = each(
    (ms(750), "Over 750ms: 0–360 of 13,000 requests (0%–2.8%)"),
    (ms(25) + 1, "Over 25.000001ms: 360–1,660 of 13,000 requests (2.8%–12.8%)"),
    (0, "Over 0ms: 9,160–13,000 of 13,000 requests (70.5%–100%)"),
    (ms(300), "Over 300ms: 360 of 13,000 requests (2.8%)"),
    (ms(60_000), "Over 60s: 0 of 13,000 requests (0%)"),
  )

  var viewer = Viewer(three_servers(), target)
  expect line_after(edit viewer, everything) == line
}

test "a server that lacks the boundary makes it a range, until that server is hidden" {
  var viewer = Viewer(four_servers(), ms(250))
  expect line_after(edit viewer, everything) == "Over 250ms: 0–13,020 of 13,020 requests (0%–100%)"
  expect line_after(edit viewer, "s/canary\rx{esc}") == "Over 250ms: 360 of 13,000 requests (2.8%)"
}

test "a share that both ends have is written once, and a line that's cut short says so" {
  (counts, line): (List<Count>, Str) = each(
    ([8999, 1, 1000], "Over 250ms: 1,000–1,001 of 10,000 requests (10.0%)"),
    (
      [0, Int.max_value(), 0],
      "Over 250ms: 0–9,223,372,036,854,775,807 of 9,223,372,036,854,775,807 requests (…",
    ),
  )

  var viewer = Viewer([Line { server: "a", histogram: counted([100, 500], counts) }], ms(250))
  expect line_after(edit viewer, "") == line
}

test "the list of servers is the same with a target" {
  var ours = Viewer(three_servers(), ms(250)), theirs = Viewer(three_servers())
  for keys in ["ns", "\t", "x", "?"] { expect ours.press(keys).lines == theirs.press(keys).lines }
}
