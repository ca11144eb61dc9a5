// The map, its marks and its heading, as someone at the keyboard sees them.
import ./demo
import ./helpers { counted, timeline_of }
import ./screen_helpers { Viewer, four_minutes, screen_after }
import ./timeline { Timeline }

test "time runs across and duration runs upward" {
  expect screen_after(four_minutes(), "", (58, 15)).lines.first_items(8) == [
    "1970-01-01 00:00–00:04 UTC  2,121 requests  1 min/column",
    "",
    ">20ms│.............             /////////////█████████████",
    "≤20ms│             ░░░░░░░░░░░░░/////////////",
    "≤10ms│▓▓▓▓▓▓▓▓▓▓▓▓▓░░░░░░░░░░░░░/////////////",
    " ≤5ms│██████+██████             /////////////",
    "      └Jan 1       └00:01       └00:02       └00:03",
    "1 .░▒▓█ 1,000 per cell  / no report  ━ two bands: none",
  ]
}

test "a window that's too small says so" {
  expect screen_after(four_minutes(), "", (40, 4)).contains("too small")
}

test "zooming out merges the columns, and the rows that they don't share" {
  expect screen_after(four_minutes(), "-", (58, 15)).lines.first_items(6) == [
    "1970-01-01 00:00–00:04 UTC  2,121 requests  2 min/column",
    "",
    ">20ms│..........................██████████████████████████",
    "≤20ms│▒▒▒▒▒▒▒▒▒▒▒▒▒▒▒▒▒▒▒▒▒▒▒▒▒▒",
    "≤10ms│▒▒▒▒▒▒▒▒▒▒▒▒▒▒▒▒▒▒▒▒▒▒▒▒▒▒",
    " ≤5ms│█████████████+████████████",
  ]
}

test "arrows show where the map goes on" {
  day = demo.day()
  expect ["▲", "▼", "◀", "▶"].all(arrow => not screen_after(day, "", (80, 22)).contains(arrow))
  zoomed = screen_after(day, "LLL++++]]]]kkkkkkkkk", (80, 22))
  expect ["▲", "▼", "◀", "▶"].all(arrow => zoomed.contains(arrow))
}

test "a frame is outlined, with its count, percentiles and servers below" {
  expect screen_after(four_minutes(), "k lk", (74, 15)).lines.first_items(14) == [
    "1970-01-01 00:00–00:04 UTC  2,121 requests  1 min/column",
    "",
    ">20ms│.................                 /////////////////█████████████████",
    "≤20ms│┌────────────────────────+───────┐/////////////////",
    "≤10ms│└────────────────────────────────┘/////////////////",
    " ≤5ms│█████████████████                 /////////////////",
    "      └Jan 1           └00:01           └00:02           └00:03",
    "1 .░▒▓█ 1,000 per cell  / no report  ━ two bands: none",
    "120 requests (10.7%) in frame: 5ms–20ms, 1970-01-01 00:00–00:02",
    "       In frame       All durations  Top 2 of 2  Requests  Share",
    "p50    5ms–20ms       ≤5ms           a                100  83.3%",
    "p90    5ms–20ms       5ms–20ms       b                 20  16.7%",
    "p99    5ms–20ms       5ms–20ms",
    "p99.9  5ms–20ms       5ms–20ms",
  ]
}

test "a frame that would cut a bucket is widened, and says so" {
  screen = screen_after(four_minutes(), "k l", (74, 15))
  expect screen.contains("120 requests (10.7%) in frame: 5ms–20ms (widened)")
  expect screen.map()[1].starts_with("≤20ms│┌") and screen.map()[2].starts_with("≤10ms│└")
}

test "a minute with no report isn't shown as one with no requests" {
  expect screen_after(four_minutes(), "ll").contains("No server reported in this cell")
  expect screen_after(four_minutes(), "lll").contains("0 requests (0%) in cell")
}

test "? is above a minute with under two shared boundaries, unless it's in a period" {
  split = counted([5, 10, 20, 40], [0, 500, 0, 70, 0])
  (one, two) = (counted([10], [500, 70]), counted([10, 20], [570, 0, 0]))
  minutes = [split, one, split, split, one, two, counted([], [0]), counted([], [1])]
  timeline = timeline_of(List.filled_by(8, at => (at, Size(0), minutes[at])))
  (keys, marks) = each(("", "━━━━?  ?"), ("-", "━━━━????"), ("----", "━━━━━━━━"))
  screen = screen_after(timeline, keys, (78, 24))
  expect screen.marks().trim() == marks.char_list().map(mark => "{mark}".repeat(9)).join("")
  expect not screen.contains("can't tell")
}

test "the columns with two bands are marked" {
  screen = screen_after(demo.day(), "")
  expect screen.marks()
    == " ".repeat(7 + 6) + "━━" + " ".repeat(19) + "━━━━━" + " ".repeat(26) + "━━━━━"
  expect screen.contains("two bands: 3 periods")
}

// A day from two servers, whose only boundaries have long labels and aren't shared.
fn unshared_day() -> Timeline {
  layouts = [counted([123_456_789], [1, 1]), counted([5], [1, 1])]
  timeline_of(List.filled_by(2880, at => (at / 2, Size(at % 2), layouts[at % 2])))
}

test "hiding a server keeps the zoom in time, even if the duration axis gets wider" {
  var viewer = Viewer.of(unshared_day())
  whole = viewer.draw().heading()
  expect whole == "1970-01-01 00:00–24:00 UTC  5,760 requests  20 min/column"

  expect viewer.app.show_only([true, false, true])
  expect viewer.draw().heading()
    == "2 of 3 servers  1970-01-01 00:00–22:20 UTC  2,680 requests  20 min/column"

  (keys, width, heading) = each(
    ("u", 80, whole[..]),
    ("0\x1b", 80, "2 of 3 servers  1970-01-01 00:00–24:00 UTC  2,880 requests  30 min/column"),
    ("", 160, "2 of 3 servers  1970-01-01 00:00–24:00 UTC  2,880 requests  10 min/column"),
  )

  viewer.session.resize((width, 24))
  expect viewer.press(keys).heading() == heading
}
