// The line about the target, as someone at the keyboard sees it.
import ./helpers { Line, counted, ms }
import ./histogram { Count }
import ./screen_helpers {
  Viewer, down, esc, everything, four_servers, home, right, three_servers, up,
}

// Types these keys, and returns the line below the count.
fn line_after(edit viewer: Viewer, keys: Str) -> Text { viewer.press(keys).target_line() }

test "the line is about all of the requests in the minutes of the cell or the frame" {
  var viewer = Viewer(three_servers(), ms(250))
  expect line_after(edit viewer, "") == "Over 250ms: 0 of 1,300 requests (0%)"
  for keys in [right.repeat(3), Text(up), up.repeat(9), Text(down), down.repeat(9)] {
    expect line_after(edit viewer, keys) == "Over 250ms: 90 of 1,300 requests (6.9%)"
  }

  expect line_after(edit viewer, everything) == "Over 250ms: 360 of 13,000 requests (2.8%)"
}

const in_incident = "Over 250ms: 360 of 5,200 requests (6.9%)"

test "a frame's line is below its count, and is the same at any zoom" {
  var viewer = Viewer(three_servers(), ms(250))
  screen = viewer.press("{everything}{esc}{home}n")
  expect screen.count_line() == "360 requests (6.9%) in frame: >100ms, 2027-01-06 09:03–09:07"
  expect screen.target_line() == in_incident
  for key in ["-", "+", "[", "]", "0"] { expect line_after(edit viewer, key) == in_incident }
}

test "the line is about just the shown servers" {
  var viewer = Viewer(three_servers(), ms(250))
  expect line_after(edit viewer, "ns/web-2\ro{esc}") == "Over 250ms: 160 of 400 requests (40.0%)"
  expect line_after(edit viewer, "u") == in_incident
}

test "a request that took no longer than the target met it" {
  (target, line) = each(
    (25, "Over 25ms: 1,660 of 13,000 requests (12.8%)"),
    (500, "Over 500ms: 360 of 13,000 requests (2.8%)"),
    (1000, "Over 1s: 0 of 13,000 requests (0%)"),
  )

  var viewer = Viewer(three_servers(), ms(target))
  expect line_after(edit viewer, everything) == line
}

test "a minute with no requests has a line, and one with no report has a blank" {
  lines = [
    Line { server: "a", histogram: counted([10, 250], [0, 0, 0]) },
    Line { server: "a", minute: 2, histogram: counted([10, 250], [0, 0, 1]) },
  ]

  var viewer = Viewer(lines, ms(250))
  expect line_after(edit viewer, "") == "Over 250ms: 0 of 0 requests (0%)"
  unreported = viewer.press(right)
  expect unreported.count_line() == "No server reported in this cell: 2027-01-06 09:01–09:02"
  expect unreported.target_line().is_empty()
  expect line_after(edit viewer, right) == "Over 250ms: 1 of 1 request (100%)"
}

test "a target inside a bucket gives a range, unless the bucket is empty" {
  (target, line): (Nanos, Str) = each(
    (ms(750), "Over 750ms: 0–360 of 13,000 requests (0%–2.8%)"),
    (ms(25) + 1, "Over 25.000001ms: 360–1,660 of 13,000 requests (2.8%–12.8%)"),
    (0, "Over 0ms: 9,160–13,000 of 13,000 requests (70.5%–100%)"),
    (ms(300), "Over 300ms: 360 of 13,000 requests (2.8%)"),
    (ms(60_000), "Over 60s: 0 of 13,000 requests (0%)"),
  )

  var viewer = Viewer(three_servers(), target)
  expect line_after(edit viewer, everything) == line
}

test "a server that lacks the boundary makes it a range, until that server is hidden" {
  var viewer = Viewer(four_servers(), ms(250))
  expect line_after(edit viewer, everything) == "Over 250ms: 0–13,020 of 13,020 requests (0%–100%)"
  expect line_after(edit viewer, "s/canary\rx{esc}") == "Over 250ms: 360 of 13,000 requests (2.8%)"
}

test "a share that both ends have is written once, and a line that's cut short says so" {
  (counts, line): (List<Count>, Str) = each(
    ([8999, 1, 1000], "Over 250ms: 1,000–1,001 of 10,000 requests (10.0%)"),
    (
      [0, Int.max_value(), 0],
      "Over 250ms: 0–9,223,372,036,854,775,807 of 9,223,372,036,854,775,807 requests (…",
    ),
  )

  var viewer = Viewer([Line { server: "a", histogram: counted([100, 500], counts) }], ms(250))
  expect line_after(edit viewer, "") == line
}

test "the list of servers is the same with a target" {
  var ours = Viewer(three_servers(), ms(250)), theirs = Viewer(three_servers())
  for keys in ["ns", "\t", "x", "?"] { expect ours.press(keys).lines == theirs.press(keys).lines }
}
