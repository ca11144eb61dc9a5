// The time within which a service promises to answer, as the command line gives it.
import ./histogram { Nanos }
import ./labels

pub data Target { nanos: Nanos }

pub Target is Shown {
  fn text(self) -> Text { labels.duration(@nanos) }
}

pub Target is FromText {
  misfit = "has to be a duration such as 250ms or 0.5s, in whole nanoseconds and under 292 years"

  fn read(text: Str) -> Target? {
    nanos = if text.strip_suffix("ms") is some(millis) {
      try scaled(millis, 6)
    } else {
      try scaled(try text.strip_suffix("s"), 9)
    }

    Target { nanos }
  }
}

// Reads plain digits, and moves the point this many places to the right. It never rounds, so it
// returns none if that leaves a fraction.
fn scaled(number: Str, places: Size) -> Nanos? {
  (whole, decimals) = number.cut('.')
  if whole.is_empty() or decimals == "" { return none }
  fraction = (decimals else "").trim_end_chars("0")
  if fraction.size > places { return none }
  "{whole}{fraction.pad_end(places, '0')}".parse_digits(10)
}
