// A true count or range is no use if it's written wrongly, so these read each label back.
import ./helpers { read_duration }

test "a duration is written exactly" (nanos: histogram.Nanos) {
  expect read_duration(duration(nanos)) == nanos
}

type CalendarMinute = Int where time.min_millis / 60_000 <= it < time.max_millis / 60_000

// The minute that a date and a time stand for, even if the time is 24:00.
fn read_minute(date: Str, time_of_day: Str) -> Int? {
  midnight = try time.parse("{date}T00:00:00Z")
  midnight.ms() / 60_000 + (try time_of_day[..2].to_int()) * 60 + (try time_of_day[3..].to_int())
}

test "a span is written with its own first and last minutes" (start: CalendarMinute, length: u16) {
  end = min(start + Int(length), time.max_millis / 60_000) + 1
  (from, some(to)) = span(Span { start, end }).cut_text("–") else panic("it has two ends")
  expect read_minute(from[..10], from[11..]) == start
  expect read_minute(if to.size > 5 { to[..10] } else { from[..10] }, to.last_bytes(5)) == end
}

test "a share is right to a tenth, and is only 0% or 100% when it's exactly that" (
  part: u32,
  rest: u32,
) {
  whole = Int(part) + rest
  match share(part, whole) {
    "0%" => expect part == 0
    "100%" => expect part > 0 and rest == 0
    "<0.1%" => expect 0 < 1000 * Int(part) < whole
    ">99.9%" => expect 0 < 1000 * Int(rest) < whole
    label => {
      tenths = label.replace(".", "").trim_suffix("%").to_int() else panic("it's {label}")
      expect 1 <= tenths <= 999 and 2 * (tenths * whole - 1000 * Int(part)).abs() <= whole
    }
  }
}

test "a name that doesn't fit keeps its start, and what tells it from the others" {
  fleet: List<Text> = ["web-1.eu-west.example.com", "web-1.us-east.example.com", "東京サーバー-1"]
  expect server(fleet[0], fleet, 25) == fleet[0]
  expect server(fleet[0], fleet, 14) == "web-1.eu-west…"
  expect server(fleet[1], fleet, 7) == "we….us…"
  expect server(fleet[2], fleet, 8) == "東京サ…"
}
