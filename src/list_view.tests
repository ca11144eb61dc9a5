// The list of servers, as someone at the keyboard sees it. Times are from 09:00 on 2027-01-06.
import ./helpers { Line, counted, morning, usual }
import ./screen_helpers { Screen, Viewer, canary, end, esc, everything, four_servers, home }

// The list's rows, with one space between their cells. The selected one begins with `>`.
fn rows_of(screen: Screen) -> List<Text> {
  screen.list_rows()
    .map(line => line.trim_suffix("┃").words().list().join(" "))
    .filter(row => not row.is_empty())
}

fn names_of(screen: Screen) -> List<Text> {
  rows_of(screen).map(row => Text(row.trim_prefix("> ").cut(' ').0))
}

fn selected_in(screen: Screen) -> Text {
  names_of(screen)[rows_of(screen).find_where(row => row.starts_with("> ")) else panic("{screen}")]
}

test "s lists each server's figures, and names the one that blanks the map" {
  var viewer = Viewer(four_servers())
  map = viewer.press(everything)
  expect map.contains("13,020 requests (100%) in frame") and map.contains("two bands: can't tell")
  expect map.percentiles().all(line => line.count("any duration") == 2)

  expect viewer.press("s").lines.first_items(7) == [
    "4 servers  by Requests",
    "13,020 requests (100%) in frame: any duration, 2027-01-06 09:00–09:10",
    "  Server  Requests  Share   Own        p99  Lacks",
    "> web-1     10,000  76.8%  100%   500ms–1s      0",
    "  web-3      2,000  15.4%  100%  25ms–50ms      0",
    "  web-2      1,000   7.7%  100%   500ms–1s      0",
    "  canary        20   0.2%  100%  16ms–64ms      8",
  ]

  by_lacks = viewer.press("\t\t")
  expect by_lacks.contains("by Lacks") and selected_in(by_lacks) == "web-1"
  expect names_of(by_lacks) == ["canary", "web-1", "web-2", "web-3"]
  expect viewer.press("\t").contains("by Requests")
  expect viewer.press(each(esc, "s")) == map
}

test "the list opens afresh each time, and q quits from it" {
  var viewer = Viewer(four_servers())
  expect viewer.press("s") == viewer.press("\tjjss") and not viewer.session.has_quit()
  _ = viewer.press("q")
  expect viewer.session.has_quit()
}

test "Own is ordered by its exact value, with none last" {
  var viewer = Viewer([
    Line { server: "a", histogram: counted([10], [667, 333]) },
    Line { server: "b", histogram: counted([10], [2, 1]) },
    Line { server: "idle", histogram: counted([1000], [0, 0]) },
  ])

  by_requests = viewer.press("ks")
  expect by_requests.contains("in cell: >10ms")
  expect rows_of(by_requests)
    == ["> a 333 99.7% 33.3% >10ms 0", "b 1 0.3% 33.3% >10ms 0", "idle 0 0% none none 0"]

  by_own = viewer.press("\t")
  expect by_own.contains("by Own") and names_of(by_own) == ["b", "a", "idle"]
}

test "none is below zero, and shares that a float can't tell apart are still in order" {
  big = 1_000_000_000_000_000_000
  var viewer = Viewer([
    Line { server: "a", histogram: counted([10], [0, 0]) },
    Line { server: "b", histogram: counted([10], [1, 0]) },
    Line { server: "c", histogram: counted([10], [big, big]) },
    Line { server: "d", histogram: counted([10], [big, big + 1]) },
  ])

  expect names_of(viewer.press("ks\t")) == ["d", "c", "b", "a"]
}

test "a long list scrolls, and keeps the selection in view" {
  var viewer = Viewer(List.filled_by(100, at => Line {
    server: "web-{at}",
    histogram: counted([10], [1000 - at, 0]),
  }))

  (keys, name) = each(
    ("k", "web-0"),
    ("jj\x1b[A", "web-1"),
    ("\x1b[B\x1b[Bk", "web-1"),
    ("\x1b[6~\x1b[6~", "web-38"),
    ("{end}j", "web-99"),
    ("{end}\x1b[5~", "web-80"),
    ("{end}{home}", "web-0"),
    ("jjjjjjjjj\t", "web-9"),
  )

  expect selected_in(viewer.press("s" + keys)) == name
}

test "long names, ranges and patches fit in 80 columns" {
  histogram = counted([123_456, 1_234_567], [0, 1_000_000_000, 0])
  name = "checkout-service.production.example.com-7d9f8b6c5d-"
  var viewer = Viewer(List.filled_by(30, at => Line {
    server: "{name}{at + 10}",
    minute: 1440 * at,
    histogram,
  }))

  screen = viewer.press(" {end}s")
  expect screen.contains("123.456s–1234.567s, 2027-01-06") and screen.contains("2027-02-04 09:01")
  for at, row in rows_of(screen) {
    expect row.ends_with("{at + 10} 1,000,000,000 3.3% 100% 123.456s–1234.567s 0")
  }
}

test "both hint lines name s, and are whole" {
  var viewer = Viewer(four_servers())
  expect viewer.press(each("", " ")).hint().ends_with("s servers  ? keys  q quit")
}

// Frames everything, hides the canary and closes the list.
fn without_canary() -> Viewer {
  var viewer = Viewer(four_servers())
  _ = viewer.press("{everything}s\t\t{home}x{esc}")
  viewer
}

const frame_slow_band = "{esc}{home}n"

test "hiding the canary brings back the boundaries and the period" {
  var viewer = without_canary()
  map = viewer.press("")
  expect map.heading()
    == "3 of 4 servers  2027-01-06 09:00–09:10 UTC  13,000 requests  1 min/column"
  expect map.contains("13,000 requests (100%) in frame: any duration, 2027-01-06 09:00–09:10")
  expect map.contains("p50    10ms–25ms ") and map.contains("p99    500ms–1s ")
  expect not map.marks().contains("?") and map.contains("two bands: 09:03–09:07 (1 of 1)")

  expect viewer.press(frame_slow_band).contains("360 requests (6.9%) in frame: >100ms, ")
  list = viewer.press("s")
  expect list.heading().starts_with("3 of 4 servers")
    and rows_of(list) == [
      "> web-1 200 55.6% 5.0% 500ms–1s 0",
      "web-2 160 44.4% 40.0% 500ms–1s 0",
      "web-3 0 0% 0% 25ms–50ms 0",
      "canary hidden",
    ]

  expect names_of(viewer.press("\t")) == ["web-2", "web-1", "web-3", "canary"]
}

test "a frame is widened only while a shown server needs that" {
  var viewer = without_canary()
  before = viewer.press(frame_slow_band)
  widened = viewer.press(each("u", "su{esc}", "s{end}x{esc}"))
  expect widened.contains(
    "5,208 requests (100%) in frame: any duration (widened), 2027-01-06 09:03–09:07"
  )
  expect not widened.contains("of 4 servers")
  expect viewer.press("s{end}x{esc}") == before
}

test "o shows only the selected server, even a hidden one, and the last can't be hidden" {
  var viewer = without_canary()
  one = viewer.press("{frame_slow_band}sjo{esc}")
  expect one.heading().starts_with("1 of 4 servers")
    and one.contains("160 requests (40.0%) in frame")

  list = viewer.press("s{end}o")
  expect rows_of(list)
    == ["> web-3 0 0% 0% 25ms–50ms 0", "canary hidden", "web-1 hidden", "web-2 hidden"]

  refused = viewer.press("x")
  expect refused.above_hint() == list.above_hint()
  expect refused.hint() == "That would leave no server shown, so nothing has changed."
  expect viewer.press(each(home, "k", "z")) == list

  map = viewer.press(esc)
  expect map.contains("0 requests (0%) in frame") and map.contains("two bands: none")
}

test "the selection follows a server that's hidden, so x again undoes it" {
  var viewer = Viewer(four_servers())
  before = viewer.press("s")
  expect rows_of(viewer.press("x")).last() == "> web-1 hidden"
  expect viewer.press("x") == before
}

// Each of the map's rows has one label, however many lines it takes.
fn row_count(screen: Screen) -> Int { screen.map().count(line => not line.trim().starts_with("│")) }

test "hiding a server fits the rows again, but u with none hidden changes nothing" {
  healthy = morning("web-1", _ => usual([300, 600, 100, 0, 0, 0, 0, 0, 0]))
  var viewer = Viewer(healthy + morning("web-2", _ => usual([15, 35, 10, 0, 0, 0, 40, 0, 0])))
  expect row_count(viewer.draw()) == 9

  coarser = viewer.press("[")
  expect row_count(coarser) == 5 and viewer.press("u") == coarser

  hidden = viewer.press("sjx{esc}")
  expect row_count(hidden) == 9 and hidden.heading().starts_with("1 of 2 servers")
}

test "zooming, 0 and Esc bring no server back" {
  var viewer = without_canary()
  expect viewer.press("+-[]\r0{esc}{esc}").heading().starts_with("3 of 4 servers")
}

test "the time axis still covers the minutes in which only hidden servers reported" {
  late = Line { server: "late", minute: 5, histogram: usual([5, 0, 0, 0, 0, 0, 0, 0, 0]) }
  var viewer = Viewer(four_servers() + [late])
  map = viewer.press("s{end}o{esc}")
  expect map.heading() == "1 of 5 servers  2027-01-06 09:00–09:10 UTC  5 requests  1 min/column"
  fastest = map.map().last() else panic("the map has rows")
  expect fastest.ends_with("│" + "/".repeat(35) + "█".repeat(7) + "/".repeat(28))

  list = viewer.press("s")
  expect list.contains("No server reported in this cell: 2027-01-06 09:00–09:01")
  expect rows_of(list)
    == ["> late 0 0% none none 0", "canary hidden", "web-1 hidden", "web-2 hidden", "web-3 hidden"]
}

test "hiding a batch worker clears the period that it marks" {
  web = morning("web-1", _ => usual([3000, 6000, 1000, 0, 0, 0, 0, 0, 0]))
  var viewer = Viewer(web + morning("batch", _ => usual([0, 0, 0, 0, 0, 0, 0, 20, 0])))
  before = viewer.press("")
  expect before.contains("two bands: 09:00–09:10 (1 of 1)")

  hidden = viewer.press("sjx{esc}")
  expect hidden.contains("two bands: none") and viewer.press("n") == hidden
  expect viewer.press("u") == before
}

test "the heading and the list say how many of 1,000 servers are shown, over several days" {
  var viewer = Viewer(List.filled_by(1000, at => Line {
    server: "web-{at}",
    minute: 3 * at,
    histogram: counted([10], [1_000_000, 0]),
  }))

  expect viewer.press("sx").heading().starts_with("999 of 1,000 servers  by Requests")
  expect viewer.press(esc)
    .heading()
    .starts_with("999 of 1,000 servers  2027-01-06 09:00–2027-01-08 10:58 UTC")
}

test "a search lists just the names that contain it, for X and O to act on" {
  var viewer = Viewer(four_servers() + canary("canary-2"))
  expect rows_of(viewer.press("{everything}s")).map(row => Text(row.cut_last(' ').1 else ""))
    == ["0", "0", "0", "8", "8"]

  found = viewer.press("/can\r")
  expect found.heading().starts_with(`5 servers  by Requests  2 with "can"`)
  expect found.contains("13,040 requests (100%) in frame")
  expect rows_of(found)
    == ["> canary 20 0.2% 100% 16ms–64ms 8", "canary-2 20 0.2% 100% 16ms–64ms 8"]

  hidden = viewer.press("X")
  expect hidden.heading().starts_with("3 of 5 servers") and hidden.contains("13,000 requests")
  expect rows_of(hidden) == ["> canary hidden", "canary-2 hidden"]

  map = viewer.press("O{esc}")
  expect map.heading().starts_with("2 of 5 servers") and map.contains("40 requests (100%) in frame")
  expect map.contains("p50    ≤16ms ")
  expect rows_of(viewer.press("s")).size == 5
}

test "q doesn't quit a search, and with nobody listed the keys change nothing" {
  var viewer = without_canary()
  map = viewer.press("")
  nobody = viewer.press("s/qx\r")
  expect rows_of(nobody).is_empty() and not viewer.session.has_quit()
  expect viewer.press(each("x", "o", "X", "O", "j", end)).above_hint() == nobody.above_hint()
  expect viewer.press(esc) == map
}

test "X on every shown server changes nothing, and says why" {
  var viewer = without_canary()
  before = viewer.press(each("s", "s/web\r"))
  refused = viewer.press("X")
  expect refused.above_hint() == before.above_hint() and refused.contains("no server shown")
}

test "a search is exact, can be corrected, and isn't used until Enter" {
  var viewer = Viewer(four_servers())
  all = names_of(viewer.press("s"))
  (keys, names): (Text, List<Text>) = each(
    ("/b-", all),
    ("/b-2\r", ["web-2"]),
    ("/WEB\r", []),
    ("/web \r", []),
    ("/b-2\x7f3\r", ["web-3"]),
    ("/\x7fsu?xoXOjk/é\x7f\x7f\x7f\x7f\x7f\x7f\x7f\x7f\x7f\x7f\x7fry\r", ["canary"]),
    ("/b\t-1\r", ["web-1"]),
    ("/\x1b[200~web-2\x1b[201~\r", ["web-2"]),
    ("/can{esc}", all),
    ("/can\r/web{esc}", ["canary"]),
    ("/can\r/\r", all),
  )

  screen = viewer.press(keys)
  expect names_of(screen) == names and screen.heading().starts_with("4 servers  by Requests")
}

test "the selection stays through a search that lists it, and the keys move it afterward" {
  var viewer = Viewer(four_servers())
  expect selected_in(viewer.press("sj/web\r")) == "web-3"
  expect selected_in(viewer.press("\x1b[B")) == "web-2"
  expect selected_in(viewer.press("/nobody\r/can\r")) == "canary"
  expect selected_in(viewer.press("/\r/{esc}{home}")) == "web-1"
}

test "the help explains the list, fits 80 by 24, and closes to where it was opened" {
  var viewer = Viewer(four_servers())
  before = viewer.press(each("", "sj"))
  help = viewer.press("?x")
  expect help.heading().contains("Keys")
  expect help.above_hint().last()?.contains("requests have.") == true
  expect ["s, u ", "x, o ", "X, O ", "/, Tab ", "Share is", "Own is", "p99 is", "Lacks is"].all(
    part => help.contains(part)
  )
  expect viewer.press(esc) == before
}
