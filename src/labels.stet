// Durations, times and names as the screen writes them.
import time
import extra/tui
import ./histogram { Band, Edge, bottom, top }
import ./timeline { Span }

pub const minutes_per_day = 1440

type Seconds = Decimal(9)
type Milliseconds = Decimal(6)

// This never rounds, since a rounded bound might leave out the true value.
pub fn duration(nanos: Edge) -> Text {
  if nanos >= 1_000_000_000 {
    return "{Seconds.units(nanos).text().without_trailing_zeros()}s"
  }

  "{Milliseconds.units(nanos).text().without_trailing_zeros()}ms"
}

pub fn band(band: Band) -> Text {
  match (band.above == bottom, band.up_to == top) {
    (true, true) => "any duration"
    (true, false) => "≤{duration(band.up_to)}"
    (false, true) => ">{duration(band.above)}"
    (false, false) => "{duration(band.above)}–{duration(band.up_to)}"
  }
}

// Rounds a range outward until it fits in `width`, or is in whole seconds.
pub fn band_within(exact: Band, width: Int) -> Text {
  var text = band(exact), step = 1
  while text.char_count() > width and step < 1_000_000_000 {
    step *= 10
    text = band(exact.rounded_out(step))
  }

  text
}

// A row is named by its upper end, if it has one.
pub fn row(band: Band) -> Text {
  if band.up_to != top { return "≤{duration(band.up_to)}" }
  if band.above == bottom { "any" } else { ">{duration(band.above)}" }
}

fn date_of(minute: Int) -> time.Date {
  time.Date.from_day_number(minute.floor_div(minutes_per_day))
}

fn clock(since_midnight: Int) -> Text {
  "{(since_midnight / 60).zero_pad(2)}:{(since_midnight % 60).zero_pad(2)}"
}

// A mark on the time axis, which gives the date in place of midnight.
pub fn tick(minute: Int) -> Text {
  if minute.floor_mod(minutes_per_day) != 0 { return clock(minute.floor_mod(minutes_per_day)) }
  date = date_of(minute)
  "{time.month_names[date.month - 1].first_bytes(3)} {date.day}"
}

// A span that ends at midnight ends at 24:00 of the day before.
pub fn span(span: Span) -> Text { "{date_of(span.start)} {times(span)}" }

// A span without the date that it starts on.
pub fn times(span: Span) -> Text {
  last = span.end - 1
  from = clock(span.start.floor_mod(minutes_per_day))
  to = clock(last.floor_mod(minutes_per_day) + 1)
  if date_of(span.start) == date_of(last) { "{from}–{to}" } else { "{from}–{date_of(last)} {to}" }
}

pub fn step(minutes: Int) -> Text {
  if minutes % minutes_per_day == 0 { return (minutes / minutes_per_day).with_noun("day", "days") }
  if minutes % 60 == 0 { "{minutes / 60} h" } else { "{minutes} min" }
}

// Shortens a name that's wider than `width`. The names in a fleet are mostly alike, so it keeps its
// start, and as much as fits around each place where it first differs from another.
pub fn server(name: Str, fleet: [Text], width: Size) -> Text {
  if tui.display_width(name) <= width { return name }
  var forks = Set.of([0])
  for other in fleet {
    if other != name { forks.add(name.common_prefix(other).char_count()) }
  }

  for reach in reverse 0..width {
    short = kept_near(forks, reach, name)
    if tui.display_width(short) <= width { return short }
  }

  tui.truncate(name, width)
}

// Puts an ellipsis for each run of characters that are further than `reach` from all of `places`.
fn kept_near(places: Set<Int>, reach: Int, name: Str) -> Text {
  var short = ""
  for at, letter in name.char_list() {
    if places.any(place => (at - place).abs() <= reach) {
      short.push_char(letter)
    } else if not short.ends_with("…") {
      short.add("…")
    }
  }

  short
}

pub fn requests(count: Int) -> Text {
  if count == 1 { "1 request" } else { "{count.with_commas()} requests" }
}

// Two ends that read the same are written once.
pub fn range(low: Str, high: Str) -> Text {
  if low == high { low } else { "{low}–{high}" }
}

pub fn shown_servers(is_shown: [Bool]) -> Text {
  all = if is_shown.size == 1 { "1 server" } else { "{is_shown.size.with_commas()} servers" }
  if is_shown.has(false) { "{is_shown.count(it => it).with_commas()} of {all}" } else { all }
}

// Only nothing is 0%, and only everything is 100%.
pub fn share(part: Int, whole: Int) -> Text {
  if part == 0 { return "0%" }
  if part == whole { return "100%" }
  percent = 100.0 * F64(part) / F64(whole)
  if percent < 0.1 { "<0.1%" } else if percent > 99.9 { ">99.9%" } else { "{percent.to_fixed(1)}%" }
}

expect share(0, 0) == "0%" and share(1, 3) == "33.3%" and share(3, 3) == "100%"
expect share(1, 9999) == "<0.1%" and share(9998, 9999) == ">99.9%"
expect duration(0) == "0ms" and duration(1) == "0.000001ms" and duration(250_000_000) == "250ms"
expect duration(10_000_000_000) == "10s" and duration(1_000_000_001) == "1.000000001s"
expect band(Band { above: 5_000_000, up_to: 7_500_000 }) == "5ms–7.5ms"
expect band_within(Band { above: 1, up_to: 2 }, 21) == "0.000001ms–0.000002ms"
expect band_within(Band { above: 1, up_to: 2 }, 19) == "0ms–0.00001ms"

expect band(Band { above: bottom, up_to: 0 }) == "≤0ms"
  and band(Band { above: 0, up_to: top }) == ">0ms"

expect span(Span { start: -61, end: 0 }) == "1969-12-31 22:59–24:00"
expect span(Span { start: -1, end: 1 }) == "1969-12-31 23:59–1970-01-01 00:01"
expect tick(1440) == "Jan 2" and tick(1505) == "01:05"
expect step(20) == "20 min" and step(120) == "2 h" and step(2880) == "2 days"
expect shown_servers([true]) == "1 server" and shown_servers([false, true]) == "1 of 2 servers"
