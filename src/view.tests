// The keys and the help, as someone at the keyboard sees them.
import ./demo
import ./helpers { Samples, counted, json_line, loaded, sampled, timeline_of }
import ./screen_helpers { four_minutes, screen_after }

test "a and End frame everything, and Esc drops the frame" {
  expect screen_after(four_minutes(), "a\x1b[F")
    .contains("2,121 requests (100%) in frame: any duration")
  expect screen_after(four_minutes(), "a\x1b").contains("1,000 requests (90.8%) in cell")
}

test "Home stretches an open frame, so framing everything begins with Esc" {
  expect screen_after(demo.day(), "n\x1b[Ha\x1b[F").contains("any duration, 2027-01-05 02:39–24:00")
  expect screen_after(demo.day(), "n\x1b\x1b[Ha\x1b[F")
    .contains("any duration, 2027-01-05 00:00–24:00")
}

test "space drops the frame that it started" {
  expect screen_after(four_minutes(), " l ") == screen_after(four_minutes(), "l")
}

test "Enter zooms to the frame, [ and ] change the rows, and 0 undoes every zoom" {
  histogram = counted([5, 10, 20, 40], [1, 1, 1, 1, 1])
  day = timeline_of(List.filled_by(1440, minute => (minute, Size(0), histogram)))
  expect screen_after(day, " llll\r").contains("2 min/column")
  expect ["", "[", "[]"].map(
    keys => screen_after(day, keys).lines.count(line => line.contains("ms│"))
  ) == [5, 3, 5]
  expect screen_after(day, "+++[0") == screen_after(day, "")
}

test "? lists the keys, and closing it leaves the frame alone" {
  help = screen_after(four_minutes(), "?")
  expect ["show everything", "? marks a minute", "Esc closes this."].all(
    part => help.contains(part)
  )
  expect screen_after(four_minutes(), " l?l\x1b") == screen_after(four_minutes(), " l")
}

test "each key does what its other spelling does" {
  (key, letter) = each(
    ("\x1b[D", "h"),
    ("\x1b[B", "j"),
    ("\x1b[A", "k"),
    ("\x1b[C", "l"),
    ("\x1b[5~", "H"),
    ("\x1b[6~", "L"),
    ("=", "+"),
  )

  histogram = counted([5, 10], [1, 5, 1])
  day = timeline_of(List.filled_by(100, minute => (minute, Size(0), histogram)))
  expect screen_after(day, "L" + key) == screen_after(day, "L" + letter)
  expect screen_after(day, "L" + key) != screen_after(day, "L")
}

type Width = Int where 1 <= it <= 90
type Height = Int where 1 <= it <= 30
type KeyChoice = Int where 0 <= it < 25

test "any keys can be drawn at any size" (
  samples: Samples,
  choices: List<KeyChoice>,
  width: Width,
  height: Height,
) {
  keys = choices.first_items(20).map(at => "{Char("hjklHL+-[]0 anp?\r\tsuxoXO/"[at])}").join("")
  expect screen_after(sampled(samples), keys, (width, height)).lines.size <= height
}

test "the extremes of time, duration and count can be drawn" {
  server = `\u001b[2J`
  timeline = loaded([
    json_line("0000-01-01T00:00:00Z", server, "0,9223372036854.775806", "1,0,1"),
    json_line("9999-12-31T23:59:59Z", server, "0", "9223372036854775804,1"),
  ])

  screen = screen_after(
    timeline,
    "a\x1b[F" + each("", "-----------[[", "++++++++++++++++++++++++++++++++++++"),
  )
  expect screen.contains("9,223,372,036,854,775,807 requests (100%)")
    and not screen.contains("\x1b")
}
